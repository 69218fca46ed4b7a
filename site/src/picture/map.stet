// Draws the country, from the ground up.
import browser
import gpu
import graphics { Frame, Texture }
import shading { Camera2d, black }
import ../rules/places { Place }
import ./buildings
import ./felt { Piece, Sketch }
import ./ground
import ./scenery
import ./lens { Lens }

// The parts of the picture that never change. They live on the GPU, and go if that's lost.
pub type Backdrop { terrain: Texture, scenery: gpu.Buffer<Piece> }

pub fn Backdrop.new() -> Backdrop {
  var sketch = Sketch {}
  scenery.add_all(edit sketch)
  Backdrop { terrain: ground.survey(), scenery: gpu.Buffer.of(sketch.pieces) }
}

pub fn draw(canvas: HTMLCanvasElement, backdrop: Backdrop, camera: Camera2d, seconds: F32) {
  frame = Frame.new(canvas)
  lens = Lens { camera, pixel: camera.size.y / F32(frame.height), seconds }
  var sketch = Sketch {}
  for place in Place.all {
    buildings.add_yard(edit sketch, place)
    buildings.add_building(edit sketch, place)
  }

  frame.render_to_screen(black, (edit pass) => {
    pass.camera = camera
    pass.fill(pixel => ground.color_at(pixel.position_2d(), backdrop.terrain, lens))
    felt.draw(edit pass, backdrop.scenery, lens)
    felt.draw(edit pass, gpu.Buffer.of(sketch.pieces), lens)
  })
}
