// Which part of the country the map's canvas shows.
import shading { Camera2d, Vec2, vec2 }
import extra/gestures { Motion }
import extra/zoomable/zoom { Extent, Zoom }
import ../country/land
import ../picture/beads { ring_reach }
import ./rects { Rect }
import ./session

pub const closest = 4.0

// The zoom's buttons and the note on the keys take up this many pixels at the foot of the map.
pub const controls_height: F32 = 48

// The canvas's size, in the page's pixels.
pub var size = vec2(1000, 620)
pub var zoom = Zoom.new()

// The page's pixels to a kilometer, when all of the country is in view.
live fit = min(@size.x / land.size.x, @size.y / land.size.y)

live shown = @size / (@fit * F32(@zoom.scale))

live chosen_middle = vec2(F32(@zoom.x), F32(@zoom.y)) * land.size

// If a ring would be out of sight, the map moves to show it, but only while it's there.
live middle = match session.ringed {
  some(spot) if ((spot - @chosen_middle) / (@shown / 2 - ring_reach)).max_abs_component() > 1 =>
    @chosen_middle.max(spot - @shown / 4).min(spot + @shown / 4)
  else => @chosen_middle
}

pub live camera = Camera2d { top_left: @middle - @shown / 2, size: @shown }

// The part of the canvas that the ring takes up.
pub live ring = session.ringed.map(
  spot => Rect.around(on_canvas(spot - ring_reach), on_canvas(spot + ring_reach))
)

// Those controls make way for a ring that's this low.
pub live is_ring_low = @ring is some(box) and F32(box.bottom) > @size.y - controls_height

pub fn resize(width: Int, height: Int) {
  measured = vec2(F32(max(width, 1)), F32(max(height, 1)))
  if measured != @size { @size = measured }
}

pub fn follow(motion: Motion) {
  (frame, picture) = (@size.to_f64(), (land.size * @fit).to_f64())
  @zoom.follow(motion, Extent.new(frame.x, picture.x), Extent.new(frame.y, picture.y), closest)
}

// Zooms about the middle of the canvas.
pub fn zoom_by(scale: F64) {
  follow(Motion { x: F64(@size.x) / 2.0, y: F64(@size.y) / 2.0, scale })
}

// Moves the map just enough that this point is well inside the canvas, if it can be.
pub fn bring_into_view(point: Vec2) {
  pixel = on_canvas(point)
  shift = (pixel.max(@size * 0.15).min(@size * 0.85) - pixel).to_f64()
  follow(Motion { x: F64(@size.x) / 2.0, y: F64(@size.y) / 2.0, dx: shift.x, dy: shift.y })
}

// Where a point of the country is on the canvas, in the page's pixels.
pub fn on_canvas(point: Vec2) -> Vec2 { (point - @camera.top_left) / @camera.size * @size }

// The point of the country that's at this place on the canvas.
pub fn in_country(x: F64, y: F64) -> Vec2 {
  @camera.top_left + vec2(F32(x), F32(y)) / @size * @camera.size
}
