// Positions on the glass, in pixels from its top left corner.
import vectors { Vec2 }

pub type Point = Vec2<F64>

pub data Circle { center: Point, radius: F64 }

pub fn Circle.distance_from_center(self, point: Point) -> F64 { (point - @center).length() }
