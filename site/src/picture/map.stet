// Draws the country, from the ground up.
import browser
import gpu
import graphics { Frame, Texture }
import shading { Camera2d, Vec2, black }
import ../aim { Nameplate }
import ../hand { Hand }
import ../world { World }
import ./air
import ./beads
import ./felt { Piece, Sketch }
import ./ground
import ./lens { Lens }
import ./marks
import ./scenery
import ./traffic

// The parts of the picture that never change. They live on the GPU, and go if that's lost.
pub type Backdrop { terrain: Texture, scenery: gpu.Buffer<Piece> }

pub fn Backdrop.new() -> Backdrop {
  var sketch = Sketch {}
  scenery.add_all(edit sketch)
  Backdrop { terrain: ground.survey(), scenery: gpu.Buffer.of(sketch.pieces) }
}

// How the country is being looked at. `needle` is where the top of the blanket lies, in kilometers.
pub data Viewpoint { camera: Camera2d, needle: Vec2, names: List<Nameplate>, seconds: F32 }

pub fn draw(
  canvas: HTMLCanvasElement,
  backdrop: Backdrop,
  world: World,
  hand: Hand,
  viewpoint: Viewpoint,
) {
  var frame = Frame.new(canvas)
  camera = viewpoint.camera
  lens = Lens { camera, pixel: camera.size.y / F32(frame.height), seconds: viewpoint.seconds }
  measured = air.measure(edit frame, world, lens)
  sun = air.sun_height(world.time())
  frame.render_to_screen(black, (edit pass) => {
    pass.camera = camera
    pass.fill(
      pixel => ground.color_at(air.shimmered(pixel, measured, lens), backdrop.terrain, lens)
    )
    felt.draw(edit pass, backdrop.scenery, lens)

    // Night falls only on the ground, so that a stripe is the same color at every hour.
    pass.fill_with_alpha(:multiply, pixel => air.light_at(pixel, measured, sun).opaque())
    pass.fill_with_alpha(
      :premultiplied,
      pixel => air.heat_wave_at(pixel.position_2d(), measured, lens),
    )
    felt.draw(edit pass, gpu.Buffer.of(foreground(world, hand, viewpoint).pieces), lens)
  })
}

fn foreground(world: World, hand: Hand, viewpoint: Viewpoint) -> Sketch {
  var sketch = Sketch {}
  traffic.add_works(edit sketch, world.trade)
  traffic.add_cargo(edit sketch, world.trade, world.stacking, world.fraction)
  for farewell in world.farewells { farewell.add(edit sketch, viewpoint.needle) }
  if world.study() is some(study) { beads.add(edit sketch, study.crate.stripes) }
  marks.add_pins(edit sketch, world)
  marks.add_preview(edit sketch, hand, world, viewpoint.names, viewpoint.seconds)
  if world.study() is some(study) and study.stripe is some(chosen) {
    beads.add_ringed(edit sketch, study.crate.stripes, chosen, viewpoint.seconds)
  }

  sketch
}
