// Positions on the glass, in pixels from its top left corner.
import vectors { Vec2 }

pub type Point = Vec2<F64>

// This is far beyond any screen, and near enough that rounding stays well under a pixel.
pub type Coordinate = F64 where -1e9 <= it <= 1e9

// A thumb that's fewer pixels than this from a center is on it. Much nearer, the squares in its
// distance underflow, and dividing by that no longer gives a direction.
pub const least_distance = 1e-20

pub data Circle { center: Point, radius: F64 }

pub fn Circle.distance_from_center(self, point: Point) -> F64 { (point - @center).length() }

// Returns the point itself if it's inside the circle, or else the nearest point on the rim.
pub fn Circle.nearest_to(self, point: Point) -> Point {
  distance = @distance_from_center(point)
  if distance <= @radius { point } else { @center + (point - @center) / distance * @radius }
}

pub data Rectangle { left: F64, top: F64, right: F64, bottom: F64 }

// The edges count as inside.
pub fn Rectangle.contains(self, point: Point) -> Bool {
  @left <= point.x <= @right and @top <= point.y <= @bottom
}

pub spec fn is_zero(vector: Vec2<F64>) -> Bool { vector.x == 0.0 and vector.y == 0.0 }

pub spec fn is_inside(area: Rectangle, point: Point) -> Bool {
  area.left <= point.x and point.x <= area.right and area.top <= point.y and point.y <= area.bottom
}

pub spec fn is_possible(x: F64, y: F64) -> Bool { x.abs() <= 1e9 and y.abs() <= 1e9 }

// These bounds follow from the ranges of the sizes, and rule out a NaN or an infinity.
pub spec fn Circle.is_in_range(self) -> Bool {
  1e-7 <= @radius <= 1e9 and @center.x.abs() <= 1e10 and @center.y.abs() <= 1e10
}

pub proof fn no_axis_is_longer(offset: Vec2<F64>) {
  require offset.x.abs() <= 2e10, offset.y.abs() <= 2e10

  claim offset.x.abs() <= offset.length() + 1e-4 and offset.y.abs() <= offset.length() + 1e-4
}
