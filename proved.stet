// The laws that span several calls, or that are stated in a caller's terms. Nothing imports this.
// They follow the headings and the order of "What's proved" in README.md. A rule about one call is
// a claim in thumbs.stet instead, and each heading says where to look for those.
import vectors { vec2 }
import ./src/layout { place_on }
import ./src/presses { ends_pressed, takes_turns }
import ./src/stick { a_trim_is_weaker_than_its_push }
import ./src/geometry { is_zero }
import ./thumbs {
  Button, Control, Controls, Hand, Rest, Screen, Zone, a_move_rolls_alike_after_a_change,
  what_is_down_is_owned, the_same_grip_has_barely_moved, the_same_fingers_read_the_same,
}

// ## Pressing and letting go
// See also Controls' `reports` and `starts_nothing`, and the claims of `take_changes`.

// In all the changes that a caller has taken or has yet to take, each button's presses and releases
// alternate, starting with a press. The last is a press only if the button is down.
pub proof fn presses_and_releases_alternate(controls: Controls, button: Button) {
  claim takes_turns(controls.history(), button)
  claim ends_pressed(controls.history(), button) == controls.is_down(button)
}

// Once no finger owns anything, every press has had its release, and every stick reads zero.
pub proof fn letting_go_stops_everything(controls: Controls, button: Button, name: Text) {
  require every finger: Int { controls.owned_by(finger) is none }

  claim not ends_pressed(controls.history(), button)
  claim controls.tilt(name).x == 0.0 and controls.tilt(name).y == 0.0

  what_is_down_is_owned(controls, button)  // This saves a long search.
}

// ## Which control a finger gets
// See also Controls' `keeps_sticks`, and the claims of `touch` and `move` on landings and rolls.

// Neither a landing nor a roll gets a control from outside both its zone and its face.
pub fn a_zoned_control_isnt_got_from_outside(
  edit controls: Controls,
  finger: Int,
  x: F64,
  y: F64,
  name: Text,
  is_landing: Bool,
) {
  require is_landing or controls.owned_by(finger) != name

  claim if succeeds and (old controls).is_outside_zone_and_face(name, vec2(x, y)) {
    controls.owned_by(finger) != name
  }

  if is_landing { controls.touch(finger, x, y) } else { controls.move(finger, x, y) }
}

// Returns the control that the finger landed on, which it still has after a move to the same spot.
pub fn a_finger_doesnt_roll_without_moving(
  edit controls: Controls,
  finger: Int,
  x: F64,
  y: F64,
) -> Text? {
  claim if succeeds { controls.owned_by(finger) == result }

  controls.touch(finger, x, y)
  landed_on: Text? = controls.owned_by(finger)
  controls.move(finger, x, y)
  landed_on
}

// Whatever one finger does, a stick that another finger owns reads just as it did.
pub fn another_finger_cant_steer(
  edit controls: Controls,
  finger: Int,
  act: Act,
  owner: Int,
  name: Text,
) {
  require finger != owner and controls.owned_by(owner) == name

  claim controls.owned_by(owner) == name
  claim identical(controls.tilt(name), (old controls).tilt(name))

  match act {
    :touch(x, y) => controls.touch(finger, x, y)
    :move(x, y) => controls.move(finger, x, y)
    :lift => controls.lift(finger)
    :cancel => controls.cancel(finger)
  }
}

// A heel that lands on a rest, and on no face, presses and steers nothing as it lands or moves.
// Controls claims that it then owns nothing until its touch ends.
pub fn a_heel_starts_nothing(edit controls: Controls, heel: Int, x: F64, y: F64, to: (F64, F64)) {
  require controls.owned_by(heel) is none

  spec rests = (old controls).is_a_resting_spot(vec2(x, y))

  claim if succeeds and rests { controls.is_resting(heel) }
  claim if rests {
    every finger: Int { controls.owned_by(finger) == (old controls).owned_by(finger) }
  }

  claim if rests {
    every button: Button { controls.is_down(button) == (old controls).is_down(button) }
  }

  claim if rests {
    every name: Text { identical(controls.tilt(name), (old controls).tilt(name)) }
  }

  controls.touch(heel, x, y)
  controls.move(heel, to.0, to.1)
}

// A thumb gets just what it would if a resting heel weren't there. This returns a twin whose heel
// had lifted.
pub fn a_heel_keeps_no_thumb_from_a_control(
  edit controls: Controls,
  heel: Int,
  thumb: Int,
  x: F64,
  y: F64,
  control: Control,
) -> Controls {
  require controls.is_resting(heel)

  claim if succeeds and controls.has(control) {
    (controls.owned_by(thumb) == control.name) == (result.owned_by(thumb) == control.name)
  }

  var twin = controls
  twin.lift(heel)
  twin.touch(thumb, x, y)
  controls.touch(thumb, x, y)
  twin
}

// ## Sticks and pads
// The rules about sticks are claims of `touch`, `move` and `tilt`. See `points_toward` and
// `respects_the_dead_zone`, which cover pads too.

pub proof fn a_pad_never_presses_opposite_ways(controls: Controls, name: Text) {
  claim not (controls.is_down(:pad(name, :left)) and controls.is_down(:pad(name, :right)))
  claim not (controls.is_down(:pad(name, :up)) and controls.is_down(:pad(name, :down)))
}

pub proof fn a_four_way_pad_presses_one_way(controls: Controls, control: Control) {
  require controls.has(control) and control.kind is :pad(settings) and settings.ways == :four

  spec name = control.name

  claim not ((controls.is_down(:pad(name, :left)) or controls.is_down(:pad(name, :right)))
    and (controls.is_down(:pad(name, :up)) or controls.is_down(:pad(name, :down))))
}

// ## Trims
// How much of a trim is added is a claim of `tilt`.

// A stick whose trim is 0 reads just what its thumb makes it, to the last bit.
pub proof fn a_trim_of_zero_changes_nothing(controls: Controls, name: Text) {
  require controls.trim(name) == 0.0

  claim identical(controls.tilt(name), controls.push(name))
}

// A push straight left or right never reads the other way, and the trim never outweighs a gentle
// push in any direction: it changes x by at most half the push.
pub proof fn a_trim_never_outweighs_the_push(controls: Controls, name: Text) {
  spec push = controls.push(name)
  spec tilt = controls.tilt(name)

  // The prover can't follow the rounding of much smaller numbers.
  claim if push.y == 0.0 and push.x <= -1e-30 { tilt.x < 0.0 }
  claim if push.y == 0.0 and push.x >= 1e-30 { tilt.x > 0.0 }
  claim if push.length() <= 0.5 { (tilt.x - push.x).abs() <= push.length() / 2.0 + 1e-12 }

  a_trim_is_weaker_than_its_push(tilt, push, controls.trim(name))
}

// No trim moves a rover that would have stood still, speeds one up or puts it into reverse.
pub proof fn a_trim_only_steers(controls: Controls, name: Text) {
  spec push = controls.push(name)
  spec tilt = controls.tilt(name)

  claim if is_zero(push) { is_zero(tilt) }
  claim min(push.y, 0.0) <= tilt.y <= max(push.y, 0.0)
}

// Setting a trim changes nothing that a finger has or that another stick reads, and reports
// nothing.
pub fn a_trim_disturbs_nothing(edit controls: Controls, name: Text, trim: F64) {
  claim every finger: Int { controls.owned_by(finger) == (old controls).owned_by(finger) }
  claim every button: Button { controls.is_down(button) == (old controls).is_down(button) }
  claim controls.history() == (old controls).history()
  claim every other: Text {
    other == name or identical(controls.tilt(other), (old controls).tilt(other))
  }

  controls.set_trim(name, trim)
}

// ## Layout changes
// Controls itself claims that what's set lasts, and which changes end a thumb's rolls.

// For the left hand, a control is as far from the usable glass's left edge as it was from its right
// edge, and nothing else about it changes. Controls claims that each one lies where this puts it,
// to within rounding.
pub proof fn the_left_hand_gets_the_mirror_image(screen: Screen, control: Control) {
  spec right = place_on(screen, :right, control)
  spec left = place_on(screen, :left, control)
  spec was_from_right = screen.width - screen.insets.right - right.circle.center.x
  spec is_from_left = left.circle.center.x - screen.insets.left

  claim if control.place.is_mirrored {
    (is_from_left - was_from_right).abs() <= 1e-4
  } else {
    left.circle.center.x == right.circle.center.x
  }

  claim left.circle.center.y == right.circle.center.y and left.circle.radius == right.circle.radius
  claim left.kind == right.kind and left.reach == right.reach
}

// After a layout change and a move, a finger has the control that it had, or the one that it would
// have rolled onto anyway. This returns a twin that got the move alone.
pub fn a_layout_change_causes_no_roll(
  edit controls: Controls,
  rearrangement: Rearrangement,
  finger: Int,
  x: F64,
  y: F64,
) -> Controls {
  claim if succeeds and controls.owned_by(finger) is some(name) {
    (old controls).owned_by(finger) == name or result.owned_by(finger) == name
  }

  var twin = controls
  twin.move(finger, x, y)
  rearrange(edit controls, rearrangement)
  spec changed = controls
  controls.move(finger, x, y)
  proof a_move_rolls_alike_after_a_change(old controls, twin, changed, controls, finger, vec2(x, y))
  twin
}

// A control that a layout change leaves as it was keeps its fingers, reads as it did, and is
// neither pressed nor released.
pub fn an_unchanged_control_isnt_disturbed(
  edit controls: Controls,
  rearrangement: Rearrangement,
  control: Control,
) {
  claim if controls.has_nearly_same_ignoring_zone(old controls, control) {
    every finger: Int {
      (controls.owned_by(finger) == control.name)
        == ((old controls).owned_by(finger) == control.name)
    }
  }

  claim if controls.has_nearly_same_ignoring_zone(old controls, control) {
    identical(controls.tilt(control.name), (old controls).tilt(control.name))
  }

  claim if controls.has_nearly_same_ignoring_zone(old controls, control) {
    every button: Button {
      if is_part_of(button, control) { controls.is_down(button) == (old controls).is_down(button) }
    }
  }

  claim if controls.has_nearly_same_ignoring_zone(old controls, control) {
    every at in (old controls).history().size..controls.history().size {
      controls.history()[at] is :released(button, :layout_changed)
        and not is_part_of(button, control)
    }
  }

  rearrange(edit controls, rearrangement)
  prove every at in (old controls).history().size..controls.history().size {
    controls.history()[at] is :released(button, :layout_changed)
      and (old controls).is_down(button)
      and not controls.is_down(button)
  }

  prove if controls.has_nearly_same_ignoring_zone(old controls, control) {
    controls.has_same_fingers_ignoring_zone(old controls, control.name)
  }

  proof the_same_fingers_read_the_same(controls, old controls, control.name)
}

// Changing only zones or rests changes nothing that a finger has, and reports nothing.
pub fn zones_and_rests_disturb_nothing(edit controls: Controls, rearrangement: Rearrangement) {
  require rearrangement is :zones(_) | :rests(_)

  claim every finger: Int { controls.owned_by(finger) == (old controls).owned_by(finger) }
  claim every name: Text { identical(controls.tilt(name), (old controls).tilt(name)) }
  claim every button: Button { controls.is_down(button) == (old controls).is_down(button) }
  claim controls.history() == (old controls).history()

  rearrange(edit controls, rearrangement)
  prove every name: Text { identical(controls.tilt(name), (old controls).tilt(name)) } by {
    the_same_fingers_read_the_same(controls, old controls, name)
  }
}

// A control whose place moves by a thousandth of a pixel, across or down, is disturbed.
pub fn a_moved_control_is_disturbed(
  edit controls: Controls,
  rearrangement: Rearrangement,
  control: Control,
  finger: Int,
) {
  claim if has_moved(controls, old controls, control) {
    controls.owned_by(finger) != control.name or controls.has_stopped_stick(finger)
  }

  rearrange(edit controls, rearrangement)
  proof the_same_grip_has_barely_moved(controls, old controls, control, finger)
}

// Controls claims that a layout change stops each held stick that it disturbs, and that nothing but
// a new touch starts it again.
pub proof fn a_stopped_stick_reads_zero(controls: Controls, finger: Int, name: Text) {
  require controls.has_stopped_stick(finger) and controls.owned_by(finger) == name

  claim controls.tilt(name).x == 0.0 and controls.tilt(name).y == 0.0
}

// ## What the laws are stated with

pub type Act = touch(F64, F64) | move(F64, F64) | lift | cancel

pub type Rearrangement =
  | layout(List<Control>)
  | screen(Screen)
  | hand(Hand)
  | zones(Map<Text, Zone>)
  | rests(List<Rest>)

fn rearrange(edit controls: Controls, rearrangement: Rearrangement) {
  match rearrangement {
    :layout(layout) => controls.set_layout(layout)
    :screen(screen) => controls.set_screen(screen)
    :hand(hand) => controls.set_hand(hand)
    :zones(zones) => controls.set_zones(zones)
    :rests(rests) => controls.set_rests(rests)
  }
}

spec fn has_moved(now: Controls, before: Controls, control: Control) -> Bool {
  shift = now.place_of(control).circle.center - before.place_of(control).circle.center
  now.has(control) and before.has(control) and (shift.x.abs() >= 1e-3 or shift.y.abs() >= 1e-3)
}

spec fn is_part_of(button: Button, control: Control) -> Bool {
  match button {
    :button(name) | :pad(name, _) => name == control.name
  }
}
