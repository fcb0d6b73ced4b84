import thumbs { Place, Screen }
import vectors { Vec2 }

// 140 mm by 70 mm, with ten pixels to the millimeter so that positions are easy to work out.
pub const phone = Screen { width: 1400.0, height: 700.0, pixels_per_mm: 10.0 }

// The place that's at this pixel on the phone, for the right hand.
pub fn at(x: F64, y: F64) -> Place { Place { anchor: :top_left, x: x / 10.0, y: y / 10.0 } }

pub fn is_near(tilt: Vec2<F64>, x: F64, y: F64) -> Bool {
  tilt.x.is_near(x, 1e-9) and tilt.y.is_near(y, 1e-9)
}
