// A model of where controls lie, which counts whole pixels of the device and so never rounds.
// rounding.tests uses it to tell whether an inset or a change of hands really moves a control.
//
// model.tests can't tell that. It models all of the package, but in floats, and is only tried on
// round numbers. This shares only the public types with that model and with the package, and has
// to stay that way.
import thumbs { Anchor, Control, Density, Hand, Insets, Kind, Place, Screen }
import vectors { Vec2, vec2 }

// `unit` is how many of the device's pixels make one of the package's.
pub data Device { width: Int, height: Int, unit: F64, density: Density }

// The insets and the hand.
pub data Setting { left: Int, top: Int, right: Int, bottom: Int, hand: Hand }

// A control's place.
pub data Spot { anchor: Anchor, x: Int, y: Int, is_mirrored: Bool }

// One change of setting, under a thumb whose control is "a". Its group also has "b".
pub data Case { device: Device, before: Setting, after: Setting, a: Spot, b: Spot }

// Every control is this size.
pub const radius = 60

// A center in halves of the device's pixels.
fn Case.center(self, spot: Spot, setting: Setting) -> (Int, Int) {
  (left, right) = (setting.left, @device.width - setting.right)
  (top, bottom) = (setting.top, @device.height - setting.bottom)
  name = spot.anchor.name
  x = halves_along(left, right, name.contains("left"), name.contains("right"), spot.x)
  y = halves_along(top, bottom, name.contains("top"), name.contains("bottom"), spot.y)
  (if setting.hand == :left and spot.is_mirrored { 2 * (left + right) - x } else { x }, y)
}

fn halves_along(low: Int, high: Int, is_low: Bool, is_high: Bool, inward: Int) -> Int {
  if high - low < 2 * radius { return low + high }
  wanted = if is_low {
    2 * (low + inward)
  } else if is_high {
    2 * (high - inward)
  } else {
    low + high + 2 * inward
  }

  wanted.clamp(2 * (low + radius), 2 * (high - radius))
}

// Whether neither the new insets nor the new hand, which is set after them, moves this spot.
pub fn Case.stays(self, spot: Spot) -> Bool {
  between = Setting { ..@after, hand: @before.hand }
  @center(spot, @before) == @center(spot, between)
    and @center(spot, between) == @center(spot, @after)
}

// ## What the package is given
// Its lengths are in a larger or a smaller unit than the device's pixels, which rounds them.

pub fn Case.pixels(self, length: Int) -> F64 { F64(length) / @device.unit }

// No length can be over a million millimeters, so the largest screens are denser.
fn Case.density(self) -> Density {
  @device.density * if @device.unit < 1.0 { 100.0 } else { 1.0 }
}

pub fn Case.point(self, spot: Spot, setting: Setting) -> Vec2<F64> {
  (x, y) = @center(spot, setting)
  vec2(@pixels(x), @pixels(y)) / 2.0
}

pub fn Case.screen(self, setting: Setting) -> Screen {
  insets = Insets {
    left: @pixels(setting.left),
    top: @pixels(setting.top),
    right: @pixels(setting.right),
    bottom: @pixels(setting.bottom),
  }

  Screen {
    width: @pixels(@device.width),
    height: @pixels(@device.height),
    pixels_per_mm: @density(),
    insets,
  }
}

pub fn Case.control(self, name: Str, kind: Kind, spot: Spot) -> Control {
  (x, y) = (@pixels(spot.x) / @density(), @pixels(spot.y) / @density())
  place = Place { anchor: spot.anchor, x, y, is_mirrored: spot.is_mirrored }
  Control { name, kind, place, diameter: @pixels(2 * radius) / @density(), reach: 0.0 }
}
