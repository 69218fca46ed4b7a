// The part of the map that something is drawn over, by which a tool knows what it's aimed at.
import shading { Vec2 }

// Its corners are in kilometers.
pub data Area { top_left: Vec2, bottom_right: Vec2 }

pub fn Area.around(middle: Vec2, size: Vec2) -> Area {
  Area { top_left: middle - size / 2, bottom_right: middle + size / 2 }
}

pub fn Area.has(self, point: Vec2) -> Bool {
  @top_left.x <= point.x <= @bottom_right.x and @top_left.y <= point.y <= @bottom_right.y
}
