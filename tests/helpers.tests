// The screens, layouts and small checks that several test files share.
import random { Rng }
import thumbs { Button, Controls, Place, Screen, Shape, Zone }
import vectors { Vec2, vec2 }

// 140 mm by 70 mm, with ten pixels to the millimeter so that positions are easy to work out.
pub const phone = Screen { width: 1400.0, height: 700.0, pixels_per_mm: 10.0 }

// The place that's at this pixel on the phone, for the right hand.
pub fn at(x: F64, y: F64) -> Place { Place { anchor: :top_left, x: x / 10.0, y: y / 10.0 } }

// The same width at a real phone's density, where a default button's radius is 39 pixels.
pub const real_phone = Screen { width: 840.0, height: 390.0, pixels_per_mm: 6.0 }

// On these, a millimeter isn't a whole number of pixels, so positions get rounded.
pub const dense_phone = Screen { ..real_phone, pixels_per_mm: 6.3 }
pub const small_phone = Screen { ..dense_phone, width: 640.0, height: 360.0 }

// These are (420, 195) and (144, 270) on the real phone.
pub const center = Place { anchor: :center }
pub const lower_left = Place { anchor: :bottom_left, x: 24.0, y: 20.0 }

// The controls of a toy rover: a stick, and two buttons that a thumb can roll between. On the real
// phone, drive is at (144, 270), horn is at (666, 324) and lamp is at (756, 288).
pub const rover = [
  thumbs.stick("drive", lower_left),
  thumbs.button("horn", Place { anchor: :bottom_right, x: 29.0, y: 11.0 }, group: "actions"),
  thumbs.button("lamp", Place { anchor: :bottom_right, x: 14.0, y: 17.0 }, group: "actions"),
]

pub const horn = Button.button("horn")
pub const lamp = Button.button("lamp")

pub const left_half = Zone { right: 0.5 }
pub const right_half = Zone { left: 0.5 }

// The rover's controls, with the left half as drive's zone.
pub fn zoned_rover(screen: Screen = real_phone) -> Controls {
  var controls = Controls(rover, screen)
  controls.set_zones(Map.of_pairs([("drive", left_half)]))
  controls
}

// What a new finger gets if it lands here.
pub fn got_at(take controls: Controls, x: F64, y: F64) -> Text? {
  controls.touch(99, x, y)
  controls.owned_by(99)
}

// What a stick reads when it isn't pushed.
pub const zero = vec2(0.0, 0.0)

pub fn is_near(tilt: Vec2<F64>, x: F64, y: F64) -> Bool {
  tilt.x.is_near(x, 1e-9) and tilt.y.is_near(y, 1e-9)
}

pub data Circle { center: Vec2<F64>, radius: F64 }

pub fn circle_of(shape: Shape) -> Circle {
  :circle(middle, radius) = shape.outline else panic("only a pad's arrows aren't circles")
  Circle { center: middle, radius }
}

pub fn one_of<T: Copy>(edit rng: Rng, choices: [T]) -> T { choices[rng.below(choices.size)] }
