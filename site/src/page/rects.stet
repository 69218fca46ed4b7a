// Rectangles on the map's canvas, in whole pixels, by which words are kept off what has to be seen.
import shading { Vec2 }

pub data Rect { left: Int, top: Int, right: Int, bottom: Int }

// The smallest that holds both corners.
pub fn Rect.around(top_left: Vec2, bottom_right: Vec2) -> Rect {
  Rect {
    left: top_left.x.floor().to_int_clamped(),
    top: top_left.y.floor().to_int_clamped(),
    right: bottom_right.x.ceil().to_int_clamped(),
    bottom: bottom_right.y.ceil().to_int_clamped(),
  }
}

pub fn Rect.overlaps(self, other: Rect) -> Bool {
  @left < other.right and other.left < @right and @top < other.bottom and other.top < @bottom
}

// The shortest move down that takes it off all of these. A move up is negative.
pub fn Rect.way_off(self, obstacles: [Rect]) -> Int {
  claim every other in obstacles {
    @right <= other.left
      or other.right <= @left
      or @bottom + result <= other.top
      or other.bottom <= @top + result
  }

  moves =
    [0] + obstacles.map(other => other.top - @bottom) + obstacles.map(other => other.bottom - @top)
  clear = moves.filter(down => {
    moved = Rect { ..self, top: @top + down, bottom: @bottom + down }
    not obstacles.any(other => moved.overlaps(other))
  })

  clear.min_by(down => down.abs()) else panic("it's clear above the highest")
}
