// Plays random sessions on random layouts, and compares all that a caller can see with the model.
import random { Rng }
import thumbs {
  Anchor, Button, Cause, Centering, Change, Control, Controls, Direction, Hand, Insets, Kind, Pad,
  Place, Rest, Screen, Stick, Ways, Zone, ZoneHint,
}
import vectors { Vec2, vec2 }
import ./helpers { circle_of, is_near, one_of }
import ./model { Model }

const names = ["a", "b", "c", "d", "e", "f"]

// They're small, so that the controls overlap. Every length is a round number, so that ties happen.
const screens = [
  Screen { width: 400.0, height: 200.0, pixels_per_mm: 8.0 },
  Screen { width: 200.0, height: 400.0, pixels_per_mm: 8.0 },
  Screen { width: 400.0, height: 200.0, pixels_per_mm: 4.0 },
  Screen {
    width: 400.0,
    height: 200.0,
    pixels_per_mm: 8.0,
    insets: Insets { left: 48.0, top: 16.0 },
  },
  Screen {
    width: 400.0,
    height: 200.0,
    pixels_per_mm: 8.0,
    insets: Insets { right: 32.0, bottom: 56.0 },
  },
  Screen { width: 480.0, height: 200.0, pixels_per_mm: 8.0 },
  Screen { width: 400.0, height: 240.0, pixels_per_mm: 8.0 },
  Screen { width: 400.0, height: 200.0, pixels_per_mm: 8.0, insets: Insets { top: 200.0 } },
]

const zones = [
  Zone {},
  Zone { right: 0.5 },
  Zone { left: 0.5 },
  Zone { left: 0.25, right: 0.75 },
  Zone { left: 0.125, top: 0.5, right: 0.5, bottom: 0.75 },
]

fn any_place(edit rng: Rng) -> Place {
  Place {
    anchor: one_of(edit rng, Anchor.all),
    x: one_of(edit rng, [-5.0, 0.0, 10.0, 15.0]),
    y: one_of(edit rng, [-5.0, 0.0, 10.0]),
    is_mirrored: rng.below(4) != 0,
  }
}

fn any_rest(edit rng: Rng) -> Rest {
  sizes = [5.0, 10.0, 30.0]
  Rest {
    place: any_place(edit rng),
    width: one_of(edit rng, sizes),
    height: one_of(edit rng, sizes),
  }
}

fn any_control(edit rng: Rng, name: Str) -> Control {
  dead_zone = one_of(edit rng, [0.0, 0.25, 0.5])
  kind: Kind = match rng.below(8) {
    0 | 1 => :stick(Stick { centering: one_of(edit rng, Centering.all), dead_zone })
    2 | 3 => :pad(Pad { ways: one_of(edit rng, Ways.all), dead_zone })
    4 => :button(none)
    5 => :button("camera")
    else => :button("face")
  }

  place = any_place(edit rng)
  diameter = one_of(edit rng, [5.0, 10.0, 10.0, 20.0])
  Control { name, kind, place, diameter, reach: one_of(edit rng, [0.0, 5.0, 15.0]) }
}

// Changes one thing about the layout, and mostly one field of one control.
fn edited(edit rng: Rng, layout: [Control]) -> List<Control> {
  var controls = copy layout
  name = one_of(edit rng, names)
  other = any_control(edit rng, name)
  at = controls.find_where(control => control.name == name) else return controls + [other]
  match rng.below(7) {
    0 => _ = controls.remove(at)
    1 => controls.reverse()
    2 => controls[at].place = other.place
    3 => controls[at].diameter = other.diameter
    4 => controls[at].reach = other.reach
    else => controls[at].kind = other.kind
  }

  controls
}

// Gives one name a zone, or takes its zone away.
fn rezoned(edit rng: Rng, before: Map<Text, Zone>) -> Map<Text, Zone> {
  var after = before
  name = one_of(edit rng, names)
  if rng.below(2) == 0 {
    after[name] = one_of(edit rng, zones)
  } else {
    _ = after.swap_remove(name)
  }

  after
}

// Takes one step in both, and compares the changes that it reports.
fn step(edit rng: Rng, edit controls: Controls, edit model: Model) {
  finger = rng.below(4)
  screen = model.screen
  point = vec2(F64(rng.below(45) - 2) * screen.width, F64(rng.below(45) - 2) * screen.height) / 40.0
  before = model.down()

  // What's down throughout the step. A finger that lands twice lets go before it presses again.
  var kept = model.down(), cause = Cause.layout_changed
  match rng.below(70) {
    0..=5 => {
      layout = edited(edit rng, model.layout)
      controls.set_layout(layout)
      model.rearrange(Model { ..model, layout })
    }
    6 => {
      next = one_of(edit rng, screens)
      controls.set_screen(next)
      model.rearrange(Model { ..model, screen: next })
    }
    7 | 8 => {
      hand = one_of(edit rng, Hand.all)
      controls.set_hand(hand)
      model.rearrange(Model { ..model, hand })
    }
    9 => {
      cause = :canceled
      controls.cancel_all()
      model.fingers.clear()
      model.resting.clear()
    }
    10 => {
      cause = :canceled
      controls.cancel(finger)
      model.let_go(finger)
    }
    11..=13 => {
      cause = :lifted
      controls.lift(finger)
      model.let_go(finger)
    }
    14..=27 => {
      cause = :canceled
      controls.touch(finger, point.x, point.y)
      model.let_go(finger)
      kept = model.down()
      model.touch(finger, point)
    }
    28..=31 => {
      next = rezoned(edit rng, model.zones)
      controls.set_zones(next)
      model.rearrange(Model { ..model, zones: next })
    }
    32 | 33 => {
      rests = List.filled_by(rng.below(4), _ => any_rest(edit rng))
      controls.set_rests(rests)
      model.rearrange(Model { ..model, rests })
    }
    34..=37 => {
      name = one_of(edit rng, names)
      trim = one_of(edit rng, [-0.25, -0.1, 0.0, 0.05, 0.25])
      controls.set_trim(name, trim)
      model.trims[name] = trim
    }
    else => {
      cause = :moved
      controls.move(finger, point.x, point.y)
      model.move(finger, point)
    }
  }

  kept = kept.intersection(model.down())
  releases = before.difference(kept).map(button => Change.released(button, cause))
  presses = model.down().difference(kept).map(button => Change.pressed(button))
  changes = controls.take_changes()
  expect changes.size == releases.size + presses.size
  expect Set.of(changes[..releases.size]) == Set.of(releases)
  expect Set.of(changes[releases.size..]) == Set.of(presses)
}

fn compare_readings(controls: Controls, model: Model) {
  expect controls.screen == model.screen and controls.hand == model.hand
  for finger in 0..4 {
    expect controls.owned_by(finger) == model.fingers.get(finger)?.name
    expect controls.is_resting(finger) == model.resting.has(finger)
  }

  down = model.down()
  for name in names {
    expect controls.trim(name) == (model.trims.get(name) else 0.0)
    tilt = model.tilt(name)
    expect is_near(controls.tilt(name), tilt.x, tilt.y)
    for button in [Button.button(name)] + Direction.all.map(way => Button.pad(name, way)) {
      expect controls.is_down(button) == down.has(button)
    }
  }
}

// Each control's own circle is drawn in the layout's order, and is lit while a finger owns it.
fn compare_circles(controls: Controls, model: Model) {
  bases = controls.shapes().filter(shape => shape.part is :stick_base | :pad_base | :button)
  expect bases.map(shape => shape.control) == model.layout.map(control => control.name)
  for at, control in model.layout {
    finger = model.finger_on(control.name)
    wanted = if control.kind is :stick(_) and finger is some(owner) {
      owner.center
    } else {
      model.home(control)
    }

    base = circle_of(bases[at])
    expect is_near(base.center, wanted.x, wanted.y) and base.radius == model.radius(control)
    expect bases[at].is_active == (finger is not none)
  }
}

fn compare_hints(controls: Controls, model: Model) {
  expect controls.rest_hints() == model.rests.map(rest => model.area_of(rest))
  expect controls.zone_hints() == model.layout.filter_map(control => {
    ZoneHint { control: control.name, area: try model.zone_of(control) }
  })
}

test "the package agrees with the model through any session" (seed: u32) {
  var rng = random.new(seed)
  var model = Model {
    layout: names.map(name => any_control(edit rng, name)),
    screen: one_of(edit rng, screens),
    hand: one_of(edit rng, Hand.all),
  }

  var controls = Controls(model.layout, model.screen, model.hand)
  for _ in 0..150 {
    step(edit rng, edit controls, edit model)
    compare_readings(controls, model)
    compare_circles(controls, model)
    compare_hints(controls, model)
  }
}
