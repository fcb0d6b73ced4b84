// Makes sticks, direction pads and buttons out of bare glass.
//
// This file has all that a caller uses. List your controls with `stick`, `pad` and `button`, and
// make a `Controls` of them. Pass it each touch, and on each frame read it and draw its shapes.
//
// The `claim` lines are proved guarantees, which you can skip on a first reading. Their terms are
// defined in src/specs/thumbs.stet, and proved.stet has the laws that span several calls.

pub module

part src/controls, src/specs/thumbs, src/proofs/thumbs

import vectors { Vec2, vec2 }
import ./src/geometry { Coordinate, Point, is_inside, is_possible, is_zero }
import ./src/grip {
  Grip, covers, each_group_equals_itself, equal_groups_roll_alike, group_of, is_aimed_at,
  is_on_face, only_its_own_buttons_change_a_group, rolls_by_the_rule, target,
}
import ./src/layout { Placed, has_unique_names, is_nearly_same_spot, place_on, steadied }
import ./src/pad as pads
import ./src/presses { Presses, with_no_differences_nothing_is_reported }
import ./src/shapes { shapes_of }
import ./src/stick as sticks { is_within_full_tilt }

// ## Describing a layout

// The default reach is 25, so that a floating stick can be found without looking. For a fixed stick
// it's 6, since that tilts at once toward wherever it's touched.
pub fn stick(
  name: Str,
  place: Place,
  diameter: Diameter = 24.0,
  reach: Reach? = none,
  centering: Centering = :dragged,
  dead_zone: DeadZone = 0.1,
) -> Control {
  usual_reach: Reach = if centering == :fixed { 6.0 } else { 25.0 }
  kind = Kind.stick(Stick { centering, dead_zone })
  Control { name, kind, place, diameter, reach: reach else usual_reach }
}

pub fn pad(
  name: Str,
  place: Place,
  diameter: Diameter = 26.0,
  reach: Reach = 6.0,
  ways: Ways = :eight,
  dead_zone: DeadZone = 0.2,
) -> Control {
  Control { name, kind: :pad(Pad { ways, dead_zone }), place, diameter, reach }
}

// A thumb can roll between the buttons that are in the same group.
pub fn button(
  name: Str,
  place: Place,
  diameter: Diameter = 13.0,
  reach: Reach = 4.0,
  group: Str? = none,
) -> Control {
  Control { name, kind: :button(group), place, diameter, reach }
}

// ## The controls on the screen

// A layout, and the fingers that are on it. A finger is any number that stays the same from when
// it lands until it lifts, such as a browser's pointer id.
pub type Controls {
  controls: List<Control>,
  zones: Map<Text, Zone> = Map(),
  rests: List<Rest> = [],
  trims: Map<Text, Trim> = Map(),
  pub readonly screen: Screen,
  pub readonly hand: Hand,
  placed: List<Placed>,
  // A finger that owns nothing has no grip.
  grips: Map<Int, Grip> = Map(),
  resting: Set<Int> = Set(),
  presses: Presses = Presses(),
}
  // The layout is valid, and `placed` has its controls in the same order.
  claim has_unique_names(@controls) and @placed.size == @controls.size
  claim are_valid(@zones) and have_sizes(@rests)
  claim every i, control in @controls {
    @placed[i].name == control.name and identical(@placed[i].kind, control.kind)
  }
  // Each control and its zone lie where today's screen and hand put them, to within rounding.
  claim every i, control in @controls {
    @placed[i].is_nearly_same(place_on(@screen, @hand, control, @zones.get(control.name)))
  }
  claim every control in @placed { control.is_in_range() }
  // A button is down exactly while some finger holds it.
  claim every pressable: Button { @presses.down.has(pressable) == is_held(@grips, pressable) }
  // A finger never works a control by an earlier layout's size or settings.
  claim every _, held in @grips { held.fits(@placed) }
  claim only_buttons_are_shared(@grips)
  // A resting finger owns nothing, and rests until its own touch ends.
  claim every finger in @resting { not @grips.has(finger) }
  claim every pub method except [touch, lift, cancel, cancel_all] {
    identical(@resting, old @resting)
  }
  // Whatever is set lasts until it's set again.
  claim every pub method except [set_layout] { identical(@controls, old @controls) }
  claim every pub method except [set_zones] { identical(@zones, old @zones) }
  claim every pub method except [set_rests] { identical(@rests, old @rests) }
  claim every pub method except [set_trim] { identical(@trims, old @trims) }
  claim every pub method except [set_screen] { identical(@screen, old @screen) }
  claim every pub method except [set_hand] { @hand == old @hand }
  // A finger keeps its stick until its own touch ends, or the layout has no such stick.
  claim every pub method except [touch, lift, cancel, cancel_all] { @keeps_sticks(old self) }
  // A stick that a layout change has stopped stays so for as long as that touch has it.
  claim every pub method except [touch] { @keeps_sticks_stopped(old self) }
  // Only a finger that lands or moves can press a button or push a stick. A trim only steers one
  // that's pushed already, as `set_trim` and `tilt` claim.
  claim every pub method except [touch, move, set_trim] { @starts_nothing(old self) }
  // A layout change disturbs the controls that it changes, and no others.
  claim every pub method except [touch, move, lift, cancel, cancel_all] {
    @spares_the_unchanged(old self) and @lets_go_of_the_changed(old self)
  }
  // It ends a finger's rolls just when it changes that finger's group, and never gives them back.
  claim every pub method except [touch, move] { @ends_rolls_in_changed_groups(old self) }
  // Whatever happens, the changes that have been reported are only added to.
  claim every pub method { (old self).history().is_prefix_of(@history()) }
  // A change waits until the caller takes it.
  claim every pub method except [take_changes] { @presses.taken == old @presses.taken }

pub fn Controls.new(controls: [Control], screen: Screen, hand: Hand = :right) -> Controls
    fails DuplicateName {
  claim succeeds == has_unique_names(controls)
  claim if succeeds {
    identical(result.controls, controls)
      and identical(result.screen, screen)
      and result.hand == hand
  }

  claim if succeeds { result.grips.is_empty() and result.history().is_empty() }
  claim if succeeds {
    result.zones.is_empty() and result.rests.is_empty() and result.resting.is_empty()
  }

  claim if succeeds {
    every name: Text { result.trim(name) == 0.0 }
  }

  check_names(controls)
  placed = controls.map(control => place_on(screen, hand, control))
  prove every control in placed { control.is_nearly_same(control) }
  Controls { controls, screen, hand, placed }
}

// ## Passing on touches

// A finger lands. Ask `owned_by` whether it got a control. If it's already down, then its lift was
// lost, and the earlier touch is canceled first.
pub fn Controls.touch(edit self, finger: Int, x: F64, y: F64) fails BadPosition {
  claim fails == not is_possible(x, y)
  claim if fails { identical(self, old self) }
  claim @leaves_others_alone(old self, finger)
  claim if succeeds { @is_resting(finger) == @is_a_resting_spot(vec2(x, y)) }
  claim if succeeds { @gets_what_it_was_aimed_at(old self, finger, vec2(x, y)) }
  claim if succeeds { @gets_nothing_hidden(finger, vec2(x, y)) }
  claim if succeeds { @starts_afresh(finger, vec2(x, y)) }
  claim if succeeds { @points_toward(finger, vec2(x, y)) }
  claim if succeeds { @respects_the_dead_zone(old self, finger, vec2(x, y)) }

  // A floating stick reads zero at the moment that it's touched.
  claim every control in @controls {
    if succeeds
        and @owned_by(finger) == control.name
        and control.kind is :stick(settings)
        and settings.centering != :fixed {
      is_zero(@tilt(control.name))
    }
  }

  point = checked_point(x, y)
  @cancel(finger)
  if @is_on_rest(point) and not @placed.any(control => is_on_face(control, point)) {
    @resting.add(finger)
    return
  }

  control = target(@placed, point) else return

  // Only a button can be shared. The finger doesn't get the next nearest control in its place,
  // since that isn't what it was aimed at.
  if control.kind is not :button(_) and @grip_on(control.name) is not none { return }

  // With this step, the proof that only buttons are shared needs no long search.
  prove every _, rival in @grips {
    rival.control.name != control.name or (rival.hold is :button(_) and control.kind is :button(_))
  }

  @grips[finger] = Grip(control, point)

  // A new grip only presses, so this cause is never reported. All that a landing can release is its
  // finger's earlier touch, which was canceled above.
  @presses.settle(held_buttons(@grips), :canceled)
}

// A finger moves. One that owns nothing is ignored, so it's safe to pass on a hovering mouse.
pub fn Controls.move(edit self, finger: Int, x: F64, y: F64) fails BadPosition {
  claim fails == not is_possible(x, y)
  claim if fails { identical(self, old self) }
  claim @leaves_others_alone(old self, finger)
  claim @reports(old self, :moved)
  claim @has_stopped_stick(finger) == (old self).has_stopped_stick(finger)
  claim if succeeds and not (old self).has_stopped_stick(finger) {
    @points_toward(finger, vec2(x, y))
  }

  claim if succeeds { @respects_the_dead_zone(old self, finger, vec2(x, y)) }
  claim if succeeds { @center_follows(old self, finger, vec2(x, y)) }

  // A finger keeps its stick or its pad, or its lack of a control, and only leaves a button by a
  // roll.
  claim if (old @grips).get(finger) is some(was) and was.hold is :button(can_roll) {
    if succeeds {
      @grips.get(finger) is some(now)
        and now.hold == was.hold
        and if can_roll {
          rolls_by_the_rule(@placed, was.control, now.control, vec2(x, y))
        } else {
          identical(now, was)
        }
    }
  } else {
    @owned_by(finger) == (old self).owned_by(finger)
  }

  point = checked_point(x, y)
  edit held = @grips.get(finger) else return
  held.follow(@placed, point)
  @presses.settle(held_buttons(@grips), :moved)
}

pub fn Controls.lift(edit self, finger: Int) {
  claim @owned_by(finger) is none and @leaves_others_alone(old self, finger)
  claim not @is_resting(finger)
  claim @reports(old self, :lifted)

  @let_go(finger, :lifted)
  proof each_group_equals_itself(@placed)  // This saves a long search.
}

// The system took the touch away, as it does for one of its own gestures.
pub fn Controls.cancel(edit self, finger: Int) {
  claim @owned_by(finger) is none and @leaves_others_alone(old self, finger)
  claim not @is_resting(finger)
  claim @reports(old self, :canceled)

  @let_go(finger, :canceled)
  proof each_group_equals_itself(@placed)  // This saves a long search.
}

// Call this whenever the device turns, whatever the screen's size and insets, or a still thumb can
// seem to jump across the glass. Call it when the app loses the focus too, since it may never hear
// that the fingers lifted.
pub fn Controls.cancel_all(edit self) {
  claim every finger: Int { @owned_by(finger) is none and not @is_resting(finger) }
  claim @reports(old self, :canceled)

  @grips.clear()
  @resting.clear()
  @presses.settle([], :canceled)
}

// ## Reading the controls

// Returns how a stick is pushed, with x rightward, y upward and a length of at most 1. It's zero if
// no finger is on the stick, or the layout has no such stick. Its trim is added to x: all of it at
// half tilt or more, and in proportion to the push below that.
pub fn Controls.tilt(self, name: Str) -> Vec2<F64> {
  claim is_within_full_tilt(result)
  claim sticks.is_trimmed(result, @push(name), @trim(name))
  claim is_zero(result)
    or any _, held in @grips { held.control.name == name and held.hold is :stick(_) }
  claim every _, held in @grips {
    if held.control.name == name and held.hold is :stick(lever) {
      identical(result, lever.tilt(@trim(name)))
    }
  }

  // A thumb in the dead zone gives zero, even if the trim has been set since it last moved.
  claim every _, held in @grips {
    if held.control.name == name and held.hold is :stick(lever) and lever.thumb is some(at) {
      not lever.is_in_dead_zone(at) or is_zero(result)
    }
  }

  if @grip_on(name) is some(held) and held.hold is :stick(lever) {
    lever.tilt(@trim(name))
  } else {
    Vec2.zero()
  }
}

// Returns the presses and releases since the last call, oldest first. They're kept until they're
// taken, so even a tap that begins and ends between two frames is reported.
pub fn Controls.take_changes(edit self) -> List<Change> {
  claim (old self).history() == old @presses.taken + result and @presses.pending.is_empty()
  claim @history() == (old self).history()

  @presses.take_changes()
}

pub fn Controls.is_down(self, pressable: Button) -> Bool { @presses.down.has(pressable) }

// Returns the name of the control that a finger owns. If there's none, the app is free to use that
// finger for something else, unless it's resting.
pub fn Controls.owned_by(self, finger: Int) -> Str? { (try @grips.get(finger)).control.name }

// Whether a finger landed on a rest, and on no control's face. That lasts until its touch ends.
pub fn Controls.is_resting(self, finger: Int) -> Bool { @resting.has(finger) }

// ## Drawing

// Returns what to draw, from back to front, with the controls in the layout's order.
pub fn Controls.shapes(self) -> List<Shape> {
  @placed.flat_map(control => shapes_of(control, @grip_on(control.name)?.hold, @presses.down))
}

// Returns where the zones lie, in the layout's order. There are none if the insets leave no glass.
pub fn Controls.zone_hints(self) -> List<ZoneHint> {
  @placed.filter_map(control => ZoneHint {
    control: control.name,
    area: try (try control.zone).area,
  })
}

// Returns where the rests lie, in the order that they were given.
pub fn Controls.rest_hints(self) -> List<Rectangle> {
  @rests.map(rest => rest.area_on(@screen, @hand))
}

// ## Changing the layout

// These three can be called at any time, even on every frame. A control that stays just as it was,
// on a screen of the same width and height, isn't disturbed. Any other button or pad is released,
// and its finger then owns nothing. Any other stick stays with its finger, and reads zero until
// that touch ends. A finger whose group of buttons has changed in any way rolls no more. A move of
// less than 0.001 pixels can go unnoticed.
pub fn Controls.set_layout(edit self, controls: [Control]) fails DuplicateName {
  claim succeeds == has_unique_names(controls)
  claim if succeeds { identical(@controls, controls) } else { identical(self, old self) }
  claim @reports(old self, :layout_changed)

  check_names(controls)
  @rearrange(controls, @zones, @screen, @hand)
}

pub fn Controls.set_screen(edit self, screen: Screen) {
  claim identical(@screen, screen)
  claim @reports(old self, :layout_changed)
  claim @spares_nearly_same_groups(old self)

  @rearrange(@controls, @zones, screen, @hand)
  proof nearly_same_groups_are_spared(self, old self)
}

pub fn Controls.set_hand(edit self, hand: Hand) {
  claim @hand == hand
  claim @reports(old self, :layout_changed)
  claim @spares_nearly_same_groups(old self)

  @rearrange(@controls, @zones, @screen, hand)
  proof nearly_same_groups_are_spared(self, old self)
}

// Replaces all the zones, which are keyed by their controls' names. One whose name isn't in the
// layout does nothing until it is. This disturbs no control, but a finger rolls no more if it
// changes the zone of a button in that finger's group.
pub fn Controls.set_zones(edit self, zones: Map<Text, Zone>) fails BadZone {
  claim succeeds == are_valid(zones)
  claim if succeeds { identical(@zones, zones) } else { identical(self, old self) }
  claim every name: Text { @has_same_fingers_ignoring_zone(old self, name) }
  claim every pressable: Button { @is_down(pressable) == (old self).is_down(pressable) }
  claim @history() == (old self).history()

  for name, zone in zones {
    if not zone.is_valid() { fail BadZone { name } }
  }

  @rearrange(@controls, zones, @screen, @hand)
  prove every i in 0..@placed.size { @placed[i].is_same_ignoring_zone((old @placed)[i]) }
  proof the_same_fingers_press_the_same(self, old self)
  proof with_no_differences_nothing_is_reported(@presses, old @presses, :layout_changed)
}

// Replaces all the rests. They only matter to a finger as it lands, so this changes nothing for one
// that's down.
pub fn Controls.set_rests(edit self, rests: [Rest]) fails BadRest {
  claim succeeds == have_sizes(rests)
  claim if succeeds { identical(@rests, rests) } else { identical(self, old self) }
  claim identical(@grips, old @grips) and identical(@presses, old @presses)

  for index, rest in rests {
    if not (rest.width > 0.0 and rest.height > 0.0) { fail BadRest { index } }
  }

  @rests = rests
}

// ## Trimming a stick

// Replaces the trim of whichever stick has this name, now or in a later layout. A positive one
// steers to the right, for either hand. It shows in `tilt` at once, and isn't a layout change.
pub fn Controls.set_trim(edit self, name: Str, trim: F64) fails BadTrim {
  claim succeeds == (-0.25 <= trim <= 0.25)
  claim if succeeds { identical(@trim(name), trim) } else { identical(self, old self) }
  claim every other: Text {
    other == name or identical(@trim(other), (old self).trim(other))
  }

  claim identical(@grips, old @grips) and identical(@presses, old @presses)
  claim every other: Text {
    other == name or identical(@tilt(other), (old self).tilt(other))
  }

  claim identical(@push(name), (old self).push(name))

  @trims[name] = Trim.of(trim) else fail BadTrim { name, trim }
}

// Returns the trim that was last set for this name, or 0 if none was.
pub fn Controls.trim(self, name: Str) -> Trim { @trims.get(name) else 0.0 }

// ## Failures

// Two controls in a layout have the same name.
pub data DuplicateName { name: Text }

DuplicateName is Shown {
  fn text(self) -> Text { "the layout has two controls named {@name}" }
}

// The zone for the control of this name has an edge outside 0 to 1, or no width or height.
pub data BadZone { name: Text }

BadZone is Shown {
  fn text(self) -> Text {
    "the zone of {@name} needs edges from 0 to 1, and a positive width and height"
  }
}

// The rest at this index has no positive width and height.
pub data BadRest { index: Int }

BadRest is Shown {
  fn text(self) -> Text {
    "the rest at index {@index} needs a positive width and height"
  }
}

// A trim is outside -0.25 to 0.25, or is NaN.
pub data BadTrim { name: Text, trim: F64 }

BadTrim is Shown {
  fn text(self) -> Text {
    "the trim of {@name} has to be from -0.25 to 0.25, not {@trim}"
  }
}

// A touch's position is infinite, NaN or over a billion pixels away.
pub data BadPosition { x: F64, y: F64 }

BadPosition is Shown {
  fn text(self) -> Text {
    "the touch at ({@x}, {@y}) isn't within a billion pixels of the screen"
  }
}

// ## Types, which are described where they're defined

pub type Control = layout.Control
pub type Kind = layout.Kind
pub type Stick = sticks.Stick
pub type Centering = sticks.Centering
pub type Pad = pads.Pad
pub type Ways = pads.Ways

pub type Place = layout.Place
pub type Anchor = layout.Anchor
pub type Zone = layout.Zone
pub type Rest = layout.Rest
pub type Screen = layout.Screen
pub type Insets = layout.Insets
pub type Hand = layout.Hand

pub type Change = presses.Change
pub type Button = presses.Button
pub type Direction = presses.Direction
pub type Cause = presses.Cause

pub type Shape = shapes.Shape
pub type Part = shapes.Part
pub type Outline = shapes.Outline
pub type ZoneHint = shapes.ZoneHint
pub type Rectangle = geometry.Rectangle

pub type Millimeters = layout.Millimeters
pub type Diameter = layout.Diameter
pub type Reach = layout.Reach
pub type Pixels = layout.Pixels
pub type Density = layout.Density
pub type DeadZone = sticks.DeadZone
pub type Trim = sticks.Trim
