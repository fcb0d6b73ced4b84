// Checks on random screens that an inset or a change of hands affects just the controls that it
// really moves, however their positions round. whole_pixels.tests says exactly which those are.
import random { Rng }
import thumbs { Anchor, Control, Controls, Hand, Kind, Pad, Stick, Zone }
import ./helpers { one_of, zero }
import ./whole_pixels { Case, Device, Setting, Spot, radius }

fn any_device(edit rng: Rng) -> Device {
  Device {
    width: 2 * (100 + rng.below(1400)),
    height: 2 * (100 + rng.below(1400)),
    // The last makes a screen nearly a billion pixels wide.
    unit: one_of(edit rng, [1.0, 2.625, 2.75, 3.0, 3.5, 99.0, 3.1e-6]),
    density: 6.0 + F64(rng.below(10)) / 10.0,
  }
}

// It often grows two opposite insets alike, or only one of them, or none.
fn any_change(edit rng: Rng, from: Setting) -> Setting {
  growths = [0, 0, 0, 1 + rng.below(150)]
  (left, top) = (one_of(edit rng, growths), one_of(edit rng, growths))
  Setting {
    left: from.left + left,
    top: from.top + top,
    right: from.right + one_of(edit rng, [left, growths[3], 0]),
    bottom: from.bottom + one_of(edit rng, [top, 0]),
    hand: one_of(edit rng, [from.hand, one_of(edit rng, Hand.all)]),
  }
}

fn any_spot(edit rng: Rng, device: Device) -> Spot {
  Spot {
    anchor: one_of(edit rng, Anchor.all),
    x: one_of(edit rng, [0, device.width / 2, rng.below(600)]),
    y: one_of(edit rng, [0, rng.below(600)]),
    is_mirrored: rng.below(4) != 0,
  }
}

fn any_case(edit rng: Rng) -> Case {
  device = any_device(edit rng)
  bare = Setting { left: 0, top: 0, right: 0, bottom: 0, hand: one_of(edit rng, Hand.all) }
  before = any_change(edit rng, bare)
  after = any_change(edit rng, before)
  Case { device, before, after, a: any_spot(edit rng, device), b: any_spot(edit rng, device) }
}

// Finger 1 is on "a", halfway from its center to its right rim.
fn holding(case: Case, layout: [Control], zones: Map<Text, Zone> = Map()) -> Controls {
  var controls = Controls(layout, case.screen(case.before), case.before.hand)
  controls.set_zones(zones)
  at = case.point(case.a, case.before)
  controls.touch(1, at.x + case.pixels(radius / 2), at.y)
  expect controls.owned_by(1) == "a"
  controls
}

fn change(case: Case, edit controls: Controls) {
  controls.set_screen(case.screen(case.after))
  controls.set_hand(case.after.hand)
}

test "an inset or a change of hands disturbs a control just if it moves it" (seed: u32) {
  var rng = random.new(seed)
  stick = Kind.stick(Stick { centering: :fixed, dead_zone: 0.1 })
  pad = Kind.pad(Pad { ways: :four, dead_zone: 0.1 })
  for _ in 0..30 {
    case = any_case(edit rng)
    kind = one_of(edit rng, [stick, pad, Kind.button(none)])
    var controls = holding(case, [case.control("a", kind, case.a)])
    tilt = controls.tilt("a")
    presses = controls.take_changes()
    expect tilt.x > 0.0 or presses.size == 1
    change(case, edit controls)
    if case.stays(case.a) {
      expect controls.owned_by(1) == "a" and controls.tilt("a") == tilt
      expect controls.take_changes().is_empty()
    } else {
      expect controls.tilt("a") == zero and controls.take_changes().size == presses.size
    }
  }
}

test "an inset or a change of hands ends a thumb's rolls just if it moves its group" (seed: u32) {
  var rng = random.new(seed)
  kind = Kind.button("face")
  for _ in 0..30 {
    case = any_case(edit rng)
    var controls = holding(case, [case.control("b", kind, case.b), case.control("a", kind, case.a)])
    change(case, edit controls)
    to = case.point(case.b, case.after)

    // Where they overlap, "a" is on top.
    if (to - case.point(case.a, case.after)).length() < case.pixels(radius + 1) { continue }
    controls.move(1, to.x, to.y)
    expect controls.is_down(:button("b")) == (case.stays(case.a) and case.stays(case.b))
  }
}

test "a change of hands ends a centered group's rolls just if its zone is off center" (seed: u32) {
  var rng = random.new(seed)
  kind = Kind.button("face")
  for _ in 0..30 {
    drawn = any_case(edit rng)
    case = Case {
      ..drawn,
      device: Device { ..drawn.device, width: max(drawn.device.width, 600), height: 1000 },
      a: Spot { anchor: :top, x: 0, y: 0, is_mirrored: true },
      b: Spot { anchor: :bottom, x: 0, y: 0, is_mirrored: true },
    }

    // The zone's edges are whole parts of the glass, from its left and from its right.
    parts = one_of(edit rng, [3, 7, 10, 100, 1000])
    left = rng.below(parts / 2)
    right = one_of(edit rng, [left, rng.below(parts / 2)])
    zone = Zone { left: F64(left) / F64(parts), right: F64(parts - right) / F64(parts) }
    layout = [case.control("a", kind, case.a), case.control("b", kind, case.b)]
    var controls = holding(case, layout, Map.of_pairs([(one_of(edit rng, layout).name, zone)]))
    controls.set_hand(if case.before.hand == :left { :right } else { :left })
    to = case.point(case.b, case.before)
    controls.move(1, to.x, to.y)
    expect controls.owned_by(1) == if left == right { "b" } else { "a" }
  }
}
