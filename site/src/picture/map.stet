// Draws the country, from the ground up.
import browser
import graphics { Frame, Texture }
import shading { Camera2d, black }
import ./ground
import ./lens { Lens }

// The parts of the picture that never change. They live on the GPU, and go if that's lost.
pub type Backdrop { terrain: Texture }

pub fn Backdrop.new() -> Backdrop { Backdrop { terrain: ground.survey() } }

pub fn draw(canvas: HTMLCanvasElement, backdrop: Backdrop, camera: Camera2d, seconds: F32) {
  frame = Frame.new(canvas)
  lens = Lens { camera, pixel: camera.size.y / F32(frame.height), seconds }
  frame.render_to_screen(black, (edit pass) => {
    pass.camera = camera
    pass.fill(pixel => ground.color_at(pixel.position_2d(), backdrop.terrain, lens))
  })
}
