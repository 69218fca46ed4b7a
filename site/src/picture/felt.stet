// All that stands on the map is cut from felt. One shader draws every piece, so a building or a
// truck is just a list of them, laid down from back to front.
import gpu
import graphics { RenderPass }
import shading { Quad, Rgb, Rgba, Vec2, direction, mix, rgba, saturate, smoothstep, vec2 }
import ./lens { Lens }

// A rounded rectangle, whose top is `taper` times as wide as its bottom. `axis` points along its
// width, and `lift` is how far it stands off the cloth, which gives it a shadow and a soft edge.
pub data Piece {
  center: Vec2,
  half: Vec2,
  axis: Vec2,
  rounding: F32,
  taper: F32,
  lift: F32,
  color: Rgba,
}

// Where a drawing goes on the map. A mirrored one faces left.
pub data Pose {
  at: Vec2 = Vec2.zero(),
  scale: F32 = 1,
  angle: F32 = 0,
  is_mirrored: Bool = false,
  opacity: F32 = 1,
}

pub fn Pose.on_map(self, point: Vec2) -> Vec2 {
  @at
    + vec2(if @is_mirrored { -point.x } else { point.x }, point.y).rotate(direction(@angle))
      * @scale
}

// Pieces are added in the coordinates of the current `pose`.
pub data Sketch { pose: Pose = Pose {}, pieces: List<Piece> = [] }

// Adds a rectangle, given its middle and its size.
pub fn Sketch.box(
  edit self,
  center: Vec2,
  size: Vec2,
  color: Rgb,
  rounding: F32 = 0.8,
  taper: F32 = 1,
  lift: F32 = 0,
  angle: F32 = 0,
) {
  @pieces.push(Piece {
    center: @pose.on_map(center),
    half: size * (@pose.scale / 2),
    axis: direction(@pose.angle + (if @pose.is_mirrored { -angle } else { angle })),
    rounding: min(rounding, min(size.x, size.y) / 2) * @pose.scale,
    taper,
    lift: lift * @pose.scale,
    color: color.with_alpha(@pose.opacity),
  })
}

pub fn Sketch.disc(edit self, center: Vec2, radius: F32, color: Rgb, lift: F32 = 0) {
  @box(center, vec2(radius, radius) * 2, color, rounding: radius, lift: lift)
}

// Adds a length of thread, with round ends.
pub fn Sketch.stitch(edit self, from: Vec2, to: Vec2, width: F32, color: Rgb, lift: F32 = 0) {
  span = to - from
  size = vec2(span.length() + width, width)
  @box((from + to) / 2, size, color, rounding: width, lift: lift, angle: span.y.atan2(span.x))
}

pub fn draw(edit pass: RenderPass, pieces: gpu.Buffer<Piece>, lens: Lens) {
  pass.draw_quads(
    pieces,
    :premultiplied,
    piece => piece.quad(lens),
    (pixel, piece) => piece.color_at(pixel.position_2d(), lens),
  )
}

fn Piece.quad(self, lens: Lens) -> Quad {
  reach = @half + (@lift * 2 + lens.pixel)
  Quad { center: @center, across: @axis * reach.x, down: @axis.perpendicular() * reach.y }
}

fn Piece.color_at(self, at: Vec2, lens: Lens) -> Rgba {
  distance = @distance_to(at)
  lift = max(@lift, 0.001)
  shadow =
    smoothstep(lift, -lift, @distance_to(at - vec2(0.4, 0.9) * lift)) * saturate(@lift) * 0.55
  edge = 1 - smoothstep(-lift, 0, distance) * saturate(@lift) * 0.16
  cloth = (@color.rgb() * (edge * lens.fuzz(at - @center))).opaque()
  rgba(0.01, 0.005, 0.02, 1)
      .times(rgba(shadow, shadow, shadow, shadow))
      .mix(cloth, lens.coverage(distance))
    * @color.a
}

fn Piece.distance_to(self, at: Vec2) -> F32 {
  local = (at - @center).rotate(vec2(@axis.x, -@axis.y))
  width = @half.x * mix(@taper, 1, saturate(local.y / @half.y / 2 + 0.5))
  slant = vec2(1, @half.x * (1 - @taper) / @half.y / 2).length()
  outside = vec2((local.x.abs() - width) / slant, local.y.abs() - @half.y) + @rounding
  outside.max(Vec2.zero()).length() + min(max(outside.x, outside.y), 0) - @rounding
}
