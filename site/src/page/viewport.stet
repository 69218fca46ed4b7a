// Which part of the country the map's canvas shows.
import shading { Camera2d, Vec2, vec2 }
import ../country/land

// The canvas's size, in the page's pixels.
var size = vec2(1000, 620)

pub live camera = fitted(@size)

pub fn resize(width: Int, height: Int) {
  measured = vec2(F32(max(width, 1)), F32(max(height, 1)))
  if measured != @size { @size = measured }
}

// Where a point of the country is on the canvas, in the page's pixels.
pub fn on_canvas(point: Vec2) -> Vec2 { (point - @camera.top_left) / @camera.size * @size }

// The point of the country that's at this place on the canvas.
pub fn in_country(x: F64, y: F64) -> Vec2 {
  @camera.top_left + vec2(F32(x), F32(y)) / @size * @camera.size
}

fn fitted(frame: Vec2) -> Camera2d {
  shown = frame * max(land.size.x / frame.x, land.size.y / frame.y)
  Camera2d { top_left: (land.size - shown) / 2, size: shown }
}
