import ./geometry { Point }

const phone = Screen { width: 1400.0, height: 700.0, pixels_per_mm: 10.0 }
const notched = Screen { ..phone, insets: Insets { left: 100.0, top: 20.0, bottom: 40.0 } }

fn button_at(place: Place, diameter: Diameter = 10.0) -> Control {
  Control { name: "a", kind: :button(none), place, diameter, reach: 3.0 }
}

fn center_of(place: Place, screen: Screen = phone, hand: Hand = :right) -> Point {
  place_on(screen, hand, button_at(place)).circle.center
}

test "each anchor measures from its own edges" {
  centers = Anchor.all.map(anchor => center_of(Place { anchor, x: 20.0, y: 10.0 }))
  expect centers.map(center => center.x) == [200, 900, 1200, 200, 900, 1200, 200, 900, 1200]
  expect centers.map(center => center.y) == [100, 100, 100, 450, 450, 450, 600, 600, 600]
}

test "a control is the same physical size on a denser screen" {
  dense = Screen { width: 2800.0, height: 1400.0, pixels_per_mm: 20.0 }
  placed = place_on(dense, :right, button_at(Place { anchor: :bottom_right, x: 20.0, y: 10.0 }))
  expect placed.circle == Circle { center: vec2(2400.0, 1200.0), radius: 100.0 }
  expect placed.reach == 60.0
}

test "the left hand gets the mirror image, unless a control opts out" {
  place = Place { anchor: :bottom_right, x: 20.0, y: 10.0 }
  expect center_of(place, hand: :left) == vec2(200.0, 600.0)
  expect center_of(Place { ..place, is_mirrored: false }, hand: :left) == vec2(1200.0, 600.0)
  expect center_of(Place { anchor: :top, x: 20.0, y: 10.0 }, hand: :left) == vec2(500.0, 100.0)
}

test "both hands keep clear of a notch" {
  place = Place { anchor: :bottom_right, x: 20.0, y: 10.0 }
  expect center_of(place, notched) == vec2(1200.0, 560.0)
  expect center_of(place, notched, :left) == vec2(300.0, 560.0)
  expect center_of(Place { anchor: :top_left, x: 20.0, y: 10.0 }, notched) == vec2(300.0, 120.0)
}

test "a control that would hang over an edge is moved in" {
  expect center_of(Place { anchor: :top_left }, notched) == vec2(150.0, 70.0)
  expect center_of(Place { anchor: :top_left, x: 500.0, y: 500.0 }) == vec2(1350.0, 650.0)
}

test "a control that can't fit is centered" {
  huge = button_at(Place { anchor: :top_left }, diameter: 100.0)
  expect place_on(phone, :right, huge).circle.center == vec2(500.0, 350.0)
  hidden = Screen { ..phone, width: 0.0, height: 0.0 }
  expect center_of(Place { anchor: :right }, hidden) == vec2(0.0, 0.0)
}

test "a control that fits is wholly on the glass" (control: Control, screen: Screen, hand: Hand) {
  circle = place_on(screen, hand, control).circle
  left = screen.insets.left
  right = screen.width - screen.insets.right
  rounding = 1e-6
  expect circle.center.is_finite()
  if 2.0 * circle.radius <= right - left {
    expect circle.center.x - circle.radius >= left - rounding
    expect circle.center.x + circle.radius <= right + rounding
  }
}
