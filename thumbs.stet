// Makes sticks, direction pads and buttons out of bare glass.

pub module

import vectors { Vec2, vec2 }
import ./src/geometry {
  Coordinate, Point, is_inside, is_possible, is_same_spot, is_zero, near_one_spot_is_near,
}
import ./src/grip {
  Grip, covers, each_group_equals_itself, group_of, is_aimed_at, is_on_face,
  only_its_own_buttons_change_a_group, rolls_by_the_rule, target,
}
import ./src/layout { Placed, has_unique_names, place_on, steadied }
import ./src/pad as pads
import ./src/presses { Presses, with_no_differences_nothing_is_reported }
import ./src/shapes { shapes_of }
import ./src/stick as sticks { is_within_full_tilt }

pub type Millimeters = layout.Millimeters
pub type Diameter = layout.Diameter
pub type Reach = layout.Reach
pub type Pixels = layout.Pixels
pub type Density = layout.Density
pub type Insets = layout.Insets
pub type Screen = layout.Screen
pub type Hand = layout.Hand
pub type Anchor = layout.Anchor
pub type Place = layout.Place
pub type Kind = layout.Kind
pub type Control = layout.Control
pub type Zone = layout.Zone
pub type Rest = layout.Rest
pub type Stick = sticks.Stick
pub type Centering = sticks.Centering
pub type DeadZone = sticks.DeadZone
pub type Trim = sticks.Trim
pub type Pad = pads.Pad
pub type Ways = pads.Ways
pub type Direction = presses.Direction
pub type Button = presses.Button
pub type Cause = presses.Cause
pub type Change = presses.Change
pub type Outline = shapes.Outline
pub type Part = shapes.Part
pub type Shape = shapes.Shape
pub type ZoneHint = shapes.ZoneHint
pub type Rectangle = geometry.Rectangle

// Two controls in a layout have the same name.
pub data DuplicateName { name: Text }

DuplicateName is Shown {
  fn text(self) -> Text { "the layout has two controls named {@name}" }
}

// The zone for the control of this name has an edge outside 0 to 1, or no width or height.
pub data BadZone { name: Text }

BadZone is Shown {
  fn text(self) -> Text {
    "the zone of {@name} needs edges from 0 to 1, and a positive width and height"
  }
}

// The rest at this index has no positive width and height.
pub data BadRest { index: Int }

BadRest is Shown {
  fn text(self) -> Text {
    "the rest at index {@index} needs a positive width and height"
  }
}

// A trim is outside -0.25 to 0.25, or is NaN.
pub data BadTrim { name: Text, trim: F64 }

BadTrim is Shown {
  fn text(self) -> Text {
    "the trim of {@name} has to be from -0.25 to 0.25, not {@trim}"
  }
}

// A touch's position is infinite, NaN or over a billion pixels away.
pub data BadPosition { x: F64, y: F64 }

BadPosition is Shown {
  fn text(self) -> Text {
    "the touch at ({@x}, {@y}) isn't within a billion pixels of the screen"
  }
}

// The default reach is 25, so that a floating stick can be found without looking. For a fixed stick
// it's 6, since that tilts at once toward wherever it's touched.
pub fn stick(
  name: Str,
  place: Place,
  diameter: Diameter = 24.0,
  reach: Reach? = none,
  centering: Centering = :dragged,
  dead_zone: DeadZone = 0.1,
) -> Control {
  usual_reach: Reach = if centering == :fixed { 6.0 } else { 25.0 }
  kind = Kind.stick(Stick { centering, dead_zone })
  Control { name, kind, place, diameter, reach: reach else usual_reach }
}

pub fn pad(
  name: Str,
  place: Place,
  diameter: Diameter = 26.0,
  reach: Reach = 6.0,
  ways: Ways = :eight,
  dead_zone: DeadZone = 0.2,
) -> Control {
  Control { name, kind: :pad(Pad { ways, dead_zone }), place, diameter, reach }
}

// A thumb can roll between the buttons that are in the same group.
pub fn button(
  name: Str,
  place: Place,
  diameter: Diameter = 13.0,
  reach: Reach = 4.0,
  group: Str? = none,
) -> Control {
  Control { name, kind: :button(group), place, diameter, reach }
}

// A layout, and the fingers that are on it. A finger is any number that stays the same from when
// it lands until it lifts, such as a browser's pointer id.
pub type Controls {
  controls: List<Control>,
  zones: Map<Text, Zone> = Map(),
  rests: List<Rest> = [],
  trims: Map<Text, Trim> = Map(),
  pub readonly screen: Screen,
  pub readonly hand: Hand,
  placed: List<Placed>,
  // A finger that owns nothing has no grip.
  grips: Map<Int, Grip> = Map(),
  resting: Set<Int> = Set(),
  presses: Presses = Presses(),
}
  // A button is down exactly while some finger holds it.
  claim every pressable: Button { @presses.down.has(pressable) == is_held(@grips, pressable) }
  claim has_unique_names(@controls) and @placed.size == @controls.size
  claim every i, control in @controls {
    @placed[i].name == control.name and identical(@placed[i].kind, control.kind)
  }
  claim are_valid(@zones) and have_sizes(@rests)
  // Each control and its zone lie where today's screen and hand put them, to within rounding.
  claim every i, control in @controls {
    @placed[i].lies_at(place_on(@screen, @hand, control, @zones.get(control.name)))
  }
  claim every control in @placed { control.is_in_range() }
  // A finger never works a control by an earlier layout's size or settings.
  claim every _, held in @grips { held.fits(@placed) }
  claim only_buttons_are_shared(@grips)
  // A resting finger owns nothing, and rests until its own touch ends.
  claim every finger in @resting { not @grips.has(finger) }
  claim every pub method except [touch, lift, cancel, cancel_all] {
    identical(@resting, old @resting)
  }
  // Whatever is set lasts until it's set again.
  claim every pub method except [set_layout] { identical(@controls, old @controls) }
  claim every pub method except [set_zones] { identical(@zones, old @zones) }
  claim every pub method except [set_rests] { identical(@rests, old @rests) }
  claim every pub method except [set_trim] { identical(@trims, old @trims) }
  claim every pub method except [set_screen] { identical(@screen, old @screen) }
  claim every pub method except [set_hand] { @hand == old @hand }
  // A finger keeps its stick until its own touch ends, or the layout has no such stick.
  claim every pub method except [touch, lift, cancel, cancel_all] { @keeps_sticks(old self) }
  // A stick that a layout change has stopped stays so for as long as that touch has it.
  claim every pub method except [touch] { @keeps_sticks_stopped(old self) }
  // Only a finger that lands or moves can press a button or push a stick. A trim only steers one
  // that's pushed already, as `set_trim` and `tilt` claim.
  claim every pub method except [touch, move, set_trim] { @starts_nothing(old self) }
  // A layout change disturbs the controls that it changes, and no others.
  claim every pub method except [touch, move, lift, cancel, cancel_all] {
    @spares_the_unchanged(old self) and @lets_go_of_the_changed(old self)
  }
  // It ends a finger's rolls just when it changes that finger's group, and never gives them back.
  claim every pub method except [touch, move] { @ends_rolls_in_changed_groups(old self) }
  // Whatever happens, the changes that have been reported are only added to.
  claim every pub method { (old self).history().is_prefix_of(@history()) }
  // A change waits until the caller takes it.
  claim every pub method except [take_changes] { @presses.taken == old @presses.taken }

pub fn Controls.new(controls: [Control], screen: Screen, hand: Hand = :right) -> Controls
    fails DuplicateName {
  claim succeeds == has_unique_names(controls)
  claim if succeeds {
    identical(result.controls, controls)
      and identical(result.screen, screen)
      and result.hand == hand
  }

  claim if succeeds { result.grips.is_empty() and result.history().is_empty() }
  claim if succeeds {
    result.zones.is_empty() and result.rests.is_empty() and result.resting.is_empty()
  }

  claim if succeeds {
    every name: Text { result.trim(name) == 0.0 }
  }

  check_names(controls)
  placed = controls.map(control => place_on(screen, hand, control))
  prove every control in placed { control.lies_at(control) }
  Controls { controls, screen, hand, placed }
}

// These three can be called at any time, even on every frame. A control that stays just as it was,
// on a screen of the same width and height, isn't disturbed. Any other button or pad is released,
// and its finger then owns nothing. Any other stick stays with its finger, and reads zero until
// that touch ends. A finger whose group of buttons has changed in any way rolls no more. A move of
// less than 0.001 pixels can go unnoticed.
pub fn Controls.set_layout(edit self, controls: [Control]) fails DuplicateName {
  claim succeeds == has_unique_names(controls)
  claim if succeeds { identical(@controls, controls) } else { identical(self, old self) }
  claim @reports(old self, :layout_changed)

  check_names(controls)
  @rearrange(controls, @zones, @screen, @hand)
}

pub fn Controls.set_screen(edit self, screen: Screen) {
  claim identical(@screen, screen)
  claim @reports(old self, :layout_changed)
  claim @spares_unmoved_groups(old self)

  @rearrange(@controls, @zones, screen, @hand)
  proof unmoved_groups_are_spared(self, old self)
}

pub fn Controls.set_hand(edit self, hand: Hand) {
  claim @hand == hand
  claim @reports(old self, :layout_changed)
  claim @spares_unmoved_groups(old self)

  @rearrange(@controls, @zones, @screen, hand)
  proof unmoved_groups_are_spared(self, old self)
}

// Replaces all the zones, which are keyed by their controls' names. One whose name isn't in the
// layout does nothing until it is. This disturbs no control, but a finger rolls no more if it
// changes the zone of a button in that finger's group.
pub fn Controls.set_zones(edit self, zones: Map<Text, Zone>) fails BadZone {
  claim succeeds == are_valid(zones)
  claim if succeeds { identical(@zones, zones) } else { identical(self, old self) }
  claim @has_same_grips(old self)
  claim every pressable: Button { @is_down(pressable) == (old self).is_down(pressable) }
  claim @history() == (old self).history()

  for name, zone in zones {
    if not zone.is_valid() { fail BadZone { name } }
  }

  @rearrange(@controls, zones, @screen, @hand)
  prove every i in 0..@placed.size { @placed[i].is_like((old @placed)[i]) }
  proof the_same_grips_press_the_same(self, old self)
  proof with_no_differences_nothing_is_reported(@presses, old @presses, :layout_changed)
}

// Replaces all the rests. They only matter to a finger as it lands, so this changes nothing for one
// that's down.
pub fn Controls.set_rests(edit self, rests: [Rest]) fails BadRest {
  claim succeeds == have_sizes(rests)
  claim if succeeds { identical(@rests, rests) } else { identical(self, old self) }
  claim identical(@grips, old @grips) and identical(@presses, old @presses)

  for index, rest in rests {
    if not (rest.width > 0.0 and rest.height > 0.0) { fail BadRest { index } }
  }

  @rests = rests
}

// Replaces the trim of whichever stick has this name, now or in a later layout. A positive one
// steers to the right, for either hand. It shows in `tilt` at once, and isn't a layout change.
pub fn Controls.set_trim(edit self, name: Str, trim: F64) fails BadTrim {
  claim succeeds == (-0.25 <= trim <= 0.25)
  claim if succeeds { identical(@trim(name), trim) } else { identical(self, old self) }
  claim every other: Text {
    other == name or identical(@trim(other), (old self).trim(other))
  }

  claim identical(@grips, old @grips) and identical(@presses, old @presses)
  claim every other: Text {
    other == name or identical(@tilt(other), (old self).tilt(other))
  }

  claim identical(@untrimmed_tilt(name), (old self).untrimmed_tilt(name))

  @trims[name] = Trim.of(trim) else fail BadTrim { name, trim }
}

// Returns the trim that was last set for this name, or 0 if none was.
pub fn Controls.trim(self, name: Str) -> Trim { @trims.get(name) else 0.0 }

fn Controls.rearrange(
  edit self,
  controls: [Control],
  zones: Map<Text, Zone>,
  screen: Screen,
  hand: Hand,
) {
  proved require has_unique_names(controls), are_valid(zones)

  claim @spares_the_unchanged(old self)

  is_same_glass = screen.width == @screen.width and screen.height == @screen.height
  placed = List.filled_by(controls.size, at => {
    steadied(place_on(screen, hand, controls[at], zones.get(controls[at].name)), @placed, at)
  })

  prove every i, control in controls {
    every was in @placed {
      if was.is_left_by(place_on(screen, hand, control, zones.get(control.name))) {
        placed[i].is_like(was)
      }
    }
  }

  prove every _, held in @grips {
    every was in @placed { was.name != held.control.name or was == held.control }
  }

  @grips = carried_over(@grips, @placed, placed, is_same_glass)
  @placed = placed
  @controls = controls
  @zones = zones
  @screen = screen
  @hand = hand
  @presses.settle(held_buttons(@grips), :layout_changed)
}

// A finger lands. Ask `owned_by` whether it got a control. If it's already down, then its lift was
// lost, and the earlier touch is canceled first.
pub fn Controls.touch(edit self, finger: Int, x: F64, y: F64) fails BadPosition {
  claim fails == not is_possible(x, y)
  claim if fails { identical(self, old self) }
  claim @leaves_others_alone(old self, finger)

  claim if succeeds { @is_resting(finger) == @is_a_resting_spot(vec2(x, y)) }

  // Unless it rests, the finger gets the control that it was aimed at, if that isn't another
  // finger's stick or pad.
  claim every at, control in @placed {
    if succeeds {
      (@owned_by(finger) == control.name)
        == (not @is_resting(finger)
          and is_aimed_at(@placed, at, vec2(x, y))
          and (old self).is_open_to(finger, control))
    }
  }

  // It never gets a control that's drawn under one that it landed on.
  claim every at, control in @placed {
    if succeeds and covers(control, vec2(x, y)) {
      every under in 0..at { @owned_by(finger) != @placed[under].name }
    }
  }

  claim if succeeds { @points_toward(finger, vec2(x, y)) }
  claim if succeeds { @respects_the_dead_zone(old self, finger, vec2(x, y)) }
  claim if succeeds and @grips.get(finger) is some(held) and held.hold is :stick(lever) {
    lever.base.center
      == if lever.stick.centering == :fixed { held.control.circle.center } else { vec2(x, y) }
  }

  // A new touch starts afresh, whatever a layout change did to the last one.
  claim if succeeds { not @has_stopped_stick(finger) }
  claim if succeeds and @grips.get(finger) is some(held) and held.hold is :button(can_roll) {
    can_roll
  }

  // A floating stick reads zero at the moment that it's touched.
  claim every control in @controls {
    if succeeds
        and @owned_by(finger) == control.name
        and control.kind is :stick(settings)
        and settings.centering != :fixed {
      is_zero(@tilt(control.name))
    }
  }

  point = checked_point(x, y)
  @cancel(finger)
  if @is_on_rest(point) and not @placed.any(control => is_on_face(control, point)) {
    @resting.add(finger)
    return
  }

  control = target(@placed, point) else return

  // Only a button can be shared. The finger doesn't get the next nearest control in its place,
  // since that isn't what it was aimed at.
  if control.kind is not :button(_) and @grip_on(control.name) is not none { return }

  // With this step, the proof that only buttons are shared needs no long search.
  prove every _, rival in @grips {
    rival.control.name != control.name or (rival.hold is :button(_) and control.kind is :button(_))
  }

  @grips[finger] = Grip(control, point)
  @presses.settle(held_buttons(@grips), :lifted)
}

fn Controls.is_on_rest(self, point: Point) -> Bool {
  @rests.any(rest => rest.area_on(@screen, @hand).contains(point))
}

// A finger moves. One that owns nothing is ignored, so it's safe to pass on a hovering mouse.
pub fn Controls.move(edit self, finger: Int, x: F64, y: F64) fails BadPosition {
  claim fails == not is_possible(x, y)
  claim if fails { identical(self, old self) }
  claim @leaves_others_alone(old self, finger)
  claim @reports(old self, :moved)
  claim @has_stopped_stick(finger) == (old self).has_stopped_stick(finger)
  claim if succeeds and not (old self).has_stopped_stick(finger) {
    @points_toward(finger, vec2(x, y))
  }

  claim if succeeds { @respects_the_dead_zone(old self, finger, vec2(x, y)) }

  // A stick's center follows by the rule.
  claim if succeeds and (old @grips).get(finger) is some(was) and was.hold is :stick(before) {
    @grips.get(finger) is some(now)
      and now.hold is :stick(lever)
      and lever.has_followed(before, vec2(x, y))
  }

  // A finger keeps its stick or its pad, or its lack of a control, and only leaves a button by a
  // roll.
  claim if (old @grips).get(finger) is some(was) and was.hold is :button(can_roll) {
    if succeeds {
      @grips.get(finger) is some(now)
        and now.hold == was.hold
        and if can_roll {
          rolls_by_the_rule(@placed, was.control, now.control, vec2(x, y))
        } else {
          identical(now, was)
        }
    }
  } else {
    @owned_by(finger) == (old self).owned_by(finger)
  }

  point = checked_point(x, y)
  edit held = @grips.get(finger) else return
  held.follow(@placed, point)
  @presses.settle(held_buttons(@grips), :moved)
}

pub fn Controls.lift(edit self, finger: Int) {
  claim @owned_by(finger) is none and @leaves_others_alone(old self, finger)
  claim not @is_resting(finger)
  claim @reports(old self, :lifted)

  @let_go(finger, :lifted)
  proof each_group_equals_itself(@placed)  // This saves a long search.
}

// The system took the touch away, as it does for one of its own gestures.
pub fn Controls.cancel(edit self, finger: Int) {
  claim @owned_by(finger) is none and @leaves_others_alone(old self, finger)
  claim not @is_resting(finger)
  claim @reports(old self, :canceled)

  @let_go(finger, :canceled)
  proof each_group_equals_itself(@placed)  // This saves a long search.
}

// Call this whenever the device turns, whatever the screen's size and insets, or a still thumb can
// seem to jump across the glass. Call it when the app loses the focus too, since it may never hear
// that the fingers lifted.
pub fn Controls.cancel_all(edit self) {
  claim every finger: Int { @owned_by(finger) is none and not @is_resting(finger) }
  claim @reports(old self, :canceled)

  @grips.clear()
  @resting.clear()
  @presses.settle([], :canceled)
}

fn Controls.let_go(edit self, finger: Int, cause: Cause) {
  _ = @grips.swap_remove(finger)
  _ = @resting.swap_remove(finger)
  @presses.settle(held_buttons(@grips), cause)
}

// Returns the presses and releases since the last call, oldest first. They're kept until they're
// taken, so even a tap that begins and ends between two frames is reported.
pub fn Controls.take_changes(edit self) -> List<Change> {
  claim (old self).history() == old @presses.taken + result and @presses.pending.is_empty()
  claim @history() == (old self).history()

  @presses.take_changes()
}

pub fn Controls.is_down(self, pressable: Button) -> Bool { @presses.down.has(pressable) }

// Returns how a stick is pushed, with x rightward, y upward and a length of at most 1. It's zero if
// no finger is on the stick, or the layout has no such stick. Its trim is added to x: all of it at
// half tilt or more, and in proportion to the push below that.
pub fn Controls.tilt(self, name: Str) -> Vec2<F64> {
  claim is_within_full_tilt(result)
  claim sticks.is_trimmed(result, @untrimmed_tilt(name), @trim(name))
  claim is_zero(result)
    or any _, held in @grips { held.control.name == name and held.hold is :stick(_) }
  claim every _, held in @grips {
    if held.control.name == name and held.hold is :stick(lever) {
      identical(result, lever.reading(@trim(name)))
    }
  }

  // A thumb in the dead zone gives zero, even if the trim has been set since it last moved.
  claim every _, held in @grips {
    if held.control.name == name and held.hold is :stick(lever) and lever.thumb is some(at) {
      not lever.is_in_dead_zone(at) or is_zero(result)
    }
  }

  if @grip_on(name) is some(held) and held.hold is :stick(lever) {
    lever.reading(@trim(name))
  } else {
    Vec2.zero()
  }
}

// Returns the name of the control that a finger owns. If there's none, the app is free to use that
// finger for something else, unless it's resting.
pub fn Controls.owned_by(self, finger: Int) -> Str? { (try @grips.get(finger)).control.name }

// Whether a finger landed on a rest, and on no control's face. That lasts until its touch ends.
pub fn Controls.is_resting(self, finger: Int) -> Bool { @resting.has(finger) }

// Returns what to draw, from back to front, with the controls in the layout's order.
pub fn Controls.shapes(self) -> List<Shape> {
  @placed.flat_map(control => shapes_of(control, @grip_on(control.name)?.hold, @presses.down))
}

// Returns where the zones lie, in the layout's order. There are none if the insets leave no glass.
pub fn Controls.zone_hints(self) -> List<ZoneHint> {
  @placed.filter_map(control => ZoneHint {
    control: control.name,
    area: try (try control.zone).area,
  })
}

// Returns where the rests lie, in the order that they were given.
pub fn Controls.rest_hints(self) -> List<Rectangle> {
  @rests.map(rest => rest.area_on(@screen, @hand))
}

fn Controls.grip_on(self, name: Str) -> read Grip? {
  claim (result is not none) == any finger: Int { @owned_by(finger) == name }
  claim if result is some(found) {
    found.control.name == name and any _, held in @grips { identical(held, found) }
  }

  for _, held in @grips {
    if held.control.name == name { return held }
  }

  none
}

fn held_buttons(grips: Map<Int, Grip>) -> List<Button> {
  claim every pressable: Button { result.has(pressable) == is_held(grips, pressable) }

  grips.values().flat_map(held => held.buttons())
}

fn carried_over(
  grips: Map<Int, Grip>,
  before: [Placed],
  placed: [Placed],
  is_same_glass: Bool,
) -> Map<Int, Grip> {
  proved require every _, held in grips { held.hold.suits(held.control) }
  proved require every control in placed { control.is_in_range() }

  claim every finger: Int {
    identical(
      result.get(finger),
      if grips.get(finger) is some(held) {
        held.carried_over(before, placed, is_same_glass)
      } else {
        none
      },
    )
  }

  var kept = Map<Int, Grip>()
  for finger, held in grips {
    if held.carried_over(before, placed, is_same_glass) is some(carried) { kept[finger] = carried }
  }

  kept
}

fn check_names(controls: [Control]) {
  claim succeeds == has_unique_names(controls)

  for at, control in controls {
    if controls[..at].any(earlier => earlier.name == control.name) {
      fail DuplicateName { name: control.name }
    }
  }
}

fn checked_point(x: F64, y: F64) -> Point {
  if Coordinate.of(x) is none or Coordinate.of(y) is none { fail BadPosition { x, y } }
  vec2(x, y)
}

// Every change that has been taken, and then those that are waiting to be.
internal spec fn Controls.history(self) -> [Change] { @presses.taken + @presses.pending }

// What the thumb alone makes a stick read.
internal spec fn Controls.untrimmed_tilt(self, name: Str) -> Vec2<F64> {
  if @grip_on(name) is some(held) and held.hold is :stick(lever) {
    lever.tilt()
  } else {
    Vec2.zero()
  }
}

spec fn Controls.has_stick(self, name: Str) -> Bool {
  any control in @controls { control.name == name and control.kind is :stick(_) }
}

internal spec fn Controls.is_a_resting_spot(self, point: Point) -> Bool {
  (any rest in @rests { is_inside(rest.area_on(@screen, @hand), point) })
    and every control in @placed { not covers(control, point) }
}

// Whether a control of this name has a zone, and the point is outside both that and its face.
internal spec fn Controls.is_outside_zone_and_face(self, name: Str, point: Point) -> Bool {
  @zones.has(name) and every control in @placed {
    control.name != name
      or not (covers(control, point)
        or (control.zone is some(zone) and zone.area is some(area) and is_inside(area, point)))
  }
}

spec fn Controls.is_open_to(self, finger: Int, control: Placed) -> Bool {
  control.kind is :button(_)
    or every other: Int { other == finger or @owned_by(other) != control.name }
}

spec fn Controls.keeps_sticks(self, before: Controls) -> Bool {
  every finger: Int {
    if before.owned_by(finger) is some(name) and before.has_stick(name) and @has_stick(name) {
      @owned_by(finger) == name
    }
  }
}

// Whether the finger owns a stick that a layout change has stopped.
internal spec fn Controls.has_stopped_stick(self, finger: Int) -> Bool {
  @grips.get(finger) is some(held) and held.hold is :stick(lever) and lever.thumb is none
}

spec fn Controls.keeps_sticks_stopped(self, before: Controls) -> Bool {
  every finger: Int {
    if before.has_stopped_stick(finger) { @has_stopped_stick(finger) or @owned_by(finger) is none }
  }
}

// Whether the layout is the same, and every other finger has the same grip on the same control,
// and rests just if it did.
spec fn Controls.leaves_others_alone(self, before: Controls, finger: Int) -> Bool {
  identical(@controls, before.controls) and every other: Int {
    other == finger
      or (identical(@grips.get(other), before.grips.get(other))
        and @is_resting(other) == before.is_resting(other))
  }
}

spec fn Controls.starts_nothing(self, before: Controls) -> Bool {
  (every pressable: Button {
    if @is_down(pressable) { before.is_down(pressable) }
  })
    and every name: Text {
      is_zero(@tilt(name)) or identical(@tilt(name), before.tilt(name))
    }
}

// Where today's screen, hand and zones would put a control that was placed afresh.
internal spec fn Controls.place_of(self, control: Control) -> Placed {
  place_on(@screen, @hand, control, @zones.get(control.name))
}

// Whether the control is in both layouts, on glass of the same size, and its place is now where it
// lay, to within rounding.
internal spec fn Controls.has_unchanged(self, before: Controls, control: Control) -> Bool {
  @has(control)
    and before.has(control)
    and @has_same_glass(before)
    and any was in before.placed { was.is_left_by(@place_of(control)) }
}

spec fn Controls.has_same_glass(self, before: Controls) -> Bool {
  @screen.width == before.screen.width and @screen.height == before.screen.height
}

internal spec fn Controls.has(self, control: Control) -> Bool {
  any laid_out in @controls { identical(laid_out, control) }
}

spec fn Controls.spares_the_unchanged(self, before: Controls) -> Bool {
  every finger: Int {
    every control in @controls {
      if before.owned_by(finger) == control.name and @has_unchanged(before, control) {
        @has_same_grip(before, finger)
      }
    }
  }
}

// Whether the finger holds just what it did. Only its control's zone and whether it can roll may
// differ.
spec fn Controls.has_same_grip(self, before: Controls, finger: Int) -> Bool {
  was = before.grips.get(finger) else return false
  now = @grips.get(finger) else return false
  identical(now.control, Placed { ..was.control, zone: now.control.zone })
    and (identical(now.hold, was.hold) or (now.hold is :button(_) and was.hold is :button(_)))
}

spec fn Controls.has_same_grips(self, before: Controls) -> Bool {
  every finger: Int {
    if @grips.has(finger) or before.grips.has(finger) { @has_same_grip(before, finger) }
  }
}

proof fn the_same_grips_press_the_same(now: Controls, before: Controls) {
  require now.has_same_grips(before)

  claim every pressable: Button {
    now.presses.down.has(pressable) == before.presses.down.has(pressable)
  }
}

internal proof fn what_is_down_is_owned(controls: Controls, pressable: Button) {
  claim if controls.is_down(pressable) {
    any finger: Int { controls.owned_by(finger) is not none }
  }

  prove every finger, _ in controls.grips { controls.owned_by(finger) is not none }
}

// Whether the same fingers own the control of this name, and hold it just as they did.
internal spec fn Controls.holds_alike(self, before: Controls, name: Str) -> Bool {
  every finger: Int {
    (@owned_by(finger) == name) == (before.owned_by(finger) == name)
      and (@owned_by(finger) != name or @has_same_grip(before, finger))
  }
}

internal proof fn what_is_held_alike_reads_alike(now: Controls, before: Controls, name: Text) {
  spec is_alike = now.holds_alike(before, name)

  claim if is_alike and identical(now.trim(name), before.trim(name)) {
    identical(now.tilt(name), before.tilt(name))
  }

  claim if is_alike { now.is_down(:button(name)) == before.is_down(:button(name)) }
  claim if is_alike {
    every way: Direction {
      now.is_down(:pad(name, way)) == before.is_down(:pad(name, way))
    }
  }
}

internal proof fn what_is_held_alike_has_barely_moved(
  now: Controls,
  before: Controls,
  control: Control,
  finger: Int,
) {
  spec is_alike = now.has(control)
    and before.has(control)
    and now.owned_by(finger) == control.name
    and now.has_same_grip(before, finger)
  spec to = now.place_of(control).circle.center
  spec from = before.place_of(control).circle.center

  claim if is_alike { (to - from).x.abs() < 1e-3 and (to - from).y.abs() < 1e-3 }

  if is_alike and now.grips.get(finger) is some(held) {
    spec at = held.control.circle.center
    prove is_same_spot(at, to)
    prove is_same_spot(at, from)
    near_one_spot_is_near(at, to, from)
  }
}

spec fn Controls.ends_rolls_in_changed_groups(self, before: Controls) -> Bool {
  every finger, held in @grips {
    if held.hold is :button(can_roll) {
      can_roll
        == (before.grips.get(finger) is some(was)
          and was.hold is :button(true)
          and group_of(@placed, held.control) == group_of(before.placed, held.control))
    }
  }
}

// Whether each thumb that could roll still can, if a new screen or hand has left the buttons of its
// group where they lay, and their zones too.
spec fn Controls.spares_unmoved_groups(self, before: Controls) -> Bool {
  every finger, was in before.grips {
    if was.hold is :button(true) and @has_unmoved(before, was.control.kind) {
      @grips.get(finger) is some(now) and now.hold is :button(true)
    }
  }
}

spec fn Controls.has_unmoved(self, before: Controls, kind: Kind) -> Bool {
  @has_same_glass(before) and every i, control in before.controls {
    fresh = @place_of(control)
    control.kind != kind
      or (before.placed[i].is_left_by(fresh) and before.placed[i].has_zone_of(fresh))
  }
}

proof fn unmoved_groups_are_spared(now: Controls, before: Controls) {
  require identical(now.controls, before.controls)
  require now.spares_the_unchanged(before), now.ends_rolls_in_changed_groups(before)
  require every i, control in now.controls {
    if before.placed[i].is_left_by(now.place_of(control)) {
      now.placed[i].is_like(before.placed[i])
    }
  }

  require every i, control in now.controls {
    if before.placed[i].has_zone_of(now.place_of(control)) {
      now.placed[i].zone == before.placed[i].zone
    }
  }

  claim now.spares_unmoved_groups(before)

  prove every finger, was in before.grips {
    if was.hold is :button(true) and now.has_unmoved(before, was.control.kind) {
      now.has_same_grip(before, finger)
    }
  }

  prove every _, held in now.grips {
    if now.has_unmoved(before, held.control.kind) {
      group_of(now.placed, held.control) == group_of(before.placed, held.control)
    }
  } by {
    if now.has_unmoved(before, held.control.kind) {
      only_its_own_buttons_change_a_group(now.placed, before.placed, held.control)
    }
  }
}

// Whether each finger that owns a control had it before, and either it lies as it did on the same
// glass, or it's a stick that has been stopped.
spec fn Controls.lets_go_of_the_changed(self, before: Controls) -> Bool {
  every finger, held in @grips {
    before.owned_by(finger) == held.control.name
      and ((@has_same_glass(before) and @has_same_grip(before, finger))
        or @has_stopped_stick(finger))
  }
}

// Whether a finger's stick or pad reads the way that the finger is from its center. The hand plays
// no part in this.
spec fn Controls.points_toward(self, finger: Int, thumb: Point) -> Bool {
  held = @grips.get(finger) else return true
  name = held.control.name
  match held.hold {
    :stick(lever) => lever.points_toward(thumb, @tilt(name), @trim(name))
    :pad(rocker) => rocker.points_toward(thumb) and every direction: Direction {
      @is_down(:pad(name, direction)) == rocker.presses(direction)
    }
    :button(_) => true
  }
}

// Whether a finger that's in its control's dead zone has left a stick at zero, and has pressed no
// direction of a pad that wasn't down already.
spec fn Controls.respects_the_dead_zone(self, before: Controls, finger: Int, thumb: Point) -> Bool {
  held = @grips.get(finger) else return true
  name = held.control.name
  match held.hold {
    :stick(lever) => not lever.is_in_dead_zone(thumb) or is_zero(@tilt(name))
    :pad(rocker) => not rocker.is_in_dead_zone(thumb) or every direction: Direction {
      if @is_down(:pad(name, direction)) { before.is_down(:pad(name, direction)) }
    }
    :button(_) => true
  }
}

spec fn Controls.reports(self, before: Controls, cause: Cause) -> Bool {
  @presses.reports_only_differences(before.presses, cause)
}

spec fn are_valid(zones: Map<Text, Zone>) -> Bool {
  every _, zone in zones {
    0.0 <= zone.left < zone.right <= 1.0 and 0.0 <= zone.top < zone.bottom <= 1.0
  }
}

spec fn have_sizes(rests: [Rest]) -> Bool {
  every rest in rests { rest.width > 0.0 and rest.height > 0.0 }
}

spec fn is_held(grips: Map<Int, Grip>, pressable: Button) -> Bool {
  any _, held in grips { held.presses(pressable) }
}

spec fn only_buttons_are_shared(grips: Map<Int, Grip>) -> Bool {
  every finger, held in grips {
    every other, rival in grips {
      finger == other or held.control.name != rival.control.name or held.hold is :button(_)
    }
  }
}
