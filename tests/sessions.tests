// Plays sessions of several fingers and layout changes, and checks the rules in NOTES.md after
// every step, from what a caller can see.
import random
import thumbs { Button, Control, Controls, Direction, Hand, Screen }
import vectors { vec2 }
import ./helpers { at, phone, zero }

type Finger = Int where 0 <= it <= 3
type Spot { column: Int where 0 <= it <= 28, row: Int where 0 <= it <= 6 }
type Layout = full | shifted | swapped | empty

type Step =
  | touch(Finger, Spot)
  | move(Finger, Spot)
  | lift(Finger)
  | cancel(Finger)
  | cancel_all
  | set_layout(Layout)
  | set_hand(Hand)
  | set_upright(Bool)

const names = ["dragged", "floating", "fixed", "pad", "a", "b", "c"]

// The controls are crowded along the line that the spots cover, so that most touches hit one.
fn controls_of(layout: Layout) -> List<Control> {
  if layout == :empty { return [] }
  y = if layout == :shifted { 300.0 } else { 350.0 }
  [
    thumbs.stick("dragged", at(150.0, y)),
    thumbs.stick("floating", at(400.0, 350.0), centering: :floating, dead_zone: 0.0),
    thumbs.stick(if layout == :swapped { "c" } else { "fixed" }, at(650.0, y), centering: :fixed),
    thumbs.pad("pad", at(900.0, y), ways: if layout == :swapped { :four } else { :eight }),
    thumbs.button("a", at(1100.0, y), group: "face"),
    thumbs.button("b", at(1220.0, 350.0), group: "face"),
    thumbs.button(if layout == :swapped { "fixed" } else { "c" }, at(1340.0, 350.0)),
  ]
}

fn Spot.x(self) -> F64 { F64(@column) * 50.0 }
fn Spot.y(self) -> F64 { F64(@row) * 50.0 + 200.0 }

// The controls, and what a game that only listens to their changes believes is down.
type Session { controls: Controls, layout: Layout = :full, believed_down: Set<Button> = Set() }

fn Session.new() -> Session { Session { controls: Controls(controls_of(:full), phone) } }

fn Session.has_stick(self, name: Str) -> Bool {
  controls_of(@layout).any(control => control.name == name and control.kind is :stick(_))
}

fn Session.owners(self, name: Str) -> List<Int> {
  [0, 1, 2, 3].filter(finger => @controls.owned_by(finger) == name)
}

fn Session.apply(edit self, step: Step) {
  match step {
    :touch(finger, spot) => @controls.touch(finger, spot.x(), spot.y())
    :move(finger, spot) => @controls.move(finger, spot.x(), spot.y())
    :lift(finger) => @controls.lift(finger)
    :cancel(finger) => @controls.cancel(finger)
    :cancel_all => @controls.cancel_all()
    :set_layout(layout) => {
      @layout = layout
      @controls.set_layout(controls_of(layout))
    }
    :set_hand(hand) => @controls.set_hand(hand)
    :set_upright(true) => @controls.set_screen(Screen { ..phone, width: 700.0, height: 1400.0 })
    :set_upright(false) => @controls.set_screen(phone)
  }
}

fn Step.ends_touch_of(self, finger: Int) -> Bool {
  match self {
    :touch(which, _) | :lift(which) | :cancel(which) => which == finger
    :cancel_all => true
    else => false
  }
}

fn Step.is_layout_change(self) -> Bool { self is :set_layout(_) | :set_hand(_) | :set_upright(_) }

fn Session.play(edit self, step: Step) {
  before = copy self
  @apply(step)
  @check_changes(step)
  for finger in 0..=3 {
    if step.ends_touch_of(finger) and step is not :touch(_, _) {
      expect @controls.owned_by(finger) is none
    }
  }

  for name in names {
    @check_stick(name, before, step)
    @check_buttons(name)
  }
}

fn Session.check_changes(edit self, step: Step) {
  for change in @controls.take_changes() {
    match change {
      :pressed(button) => {
        expect not @believed_down.has(button) and step is :touch(_, _) | :move(_, _)
        @believed_down.add(button)
      }
      :released(button, cause) => {
        expect @believed_down.has(button)
        expect (cause == :lifted) == (step is :lift(_))
        expect (cause == :moved) == (step is :move(_, _))
        expect (cause == :layout_changed) == step.is_layout_change()
        _ = @believed_down.swap_remove(button)
      }
    }
  }
}

fn Session.check_stick(self, name: Str, before: Session, step: Step) {
  tilt = @controls.tilt(name)
  expect tilt.length() <= 1.0
  if not @has_stick(name) or @owners(name).is_empty() {
    expect tilt == zero
  } else {
    expect @owners(name).size == 1
  }

  if not before.has_stick(name) or not @has_stick(name) { return }
  match before.owners(name).first() {
    some(owner) if not step.ends_touch_of(owner) => {
      expect @owners(name) == [owner]
      is_steered = step is :move(finger, _) and finger == owner
      is_reset = step.is_layout_change() and tilt == zero
      expect is_steered or is_reset or tilt == before.controls.tilt(name)
    }
    else => if name == "dragged" or name == "floating" { expect tilt == zero }
  }
}

fn Session.check_buttons(self, name: Str) {
  is_button =
    controls_of(@layout).any(control => control.name == name and control.kind is :button(_))
  is_owned = not @owners(name).is_empty()
  expect @controls.is_down(:button(name)) == (is_button and is_owned)
  expect @believed_down.has(:button(name)) == (is_button and is_owned)

  down = Direction.all.filter(direction => @controls.is_down(:pad(name, direction)))
  expect down == Direction.all.filter(direction => @believed_down.has(:pad(name, direction)))
  expect is_owned or down.is_empty()
  expect not (down.has(:up) and down.has(:down)) and not (down.has(:left) and down.has(:right))
}

fn Session.finish(edit self) {
  for finger in 0..=3 { @play(:lift(finger)) }
  expect @believed_down.is_empty()
}

test "the rules hold through any session" (steps: List<Step>) {
  var session = Session()
  for step in steps { session.play(step) }
  session.finish()
}

// Generated sessions are short, and keep interrupting their touches. This one is mostly moves.
test "the rules hold through a long, busy session" {
  var session = Session(), rng = random.new(2027), ever_down = Set<Button>()
  for _ in 0..5000 {
    finger = rng.below(4)
    spot = Spot { column: rng.below(29), row: rng.below(7) }
    session.play(match rng.below(40) {
      0 => :set_layout(Layout.all[rng.below(4)])
      1 => :set_hand(Hand.all[rng.below(2)])
      2 => :set_upright(rng.below(4) == 0)
      3 => :cancel(finger)
      4..=7 => :lift(finger)
      8..=17 => :touch(finger, spot)
      else => :move(finger, spot)
    })

    ever_down.add_all(session.believed_down)
  }

  session.finish()

  // It has pressed all four ways of the pad, and all four names that a button has.
  expect ever_down.size == 8
}
