// What one finger owns, and how it gets it.

part proofs/grip

import ./geometry { Point, is_inside, is_possible }
import ./layout { Kind, Placed }
import ./pad { Rocker, allows }
import ./presses { Button }
import ./stick { Lever }

pub data Grip { control: Placed, hold: Hold }

// A thumb can roll until a layout change touches its group. After that, a button may be nearer than
// its own though the thumb never moved toward it.
pub type Hold = stick(Lever) | pad(Rocker) | button(can_roll: Bool)

// A thumb only rolls once the next button is clearly nearer, so that one that rests between two
// doesn't chatter. For buttons of the usual size, that's about half a millimeter past halfway.
const roll_share = 0.85

// Returns the control that a finger landing here was aimed at. That's the topmost that it's on, or
// else the nearest in reach, or else the latest whose zone it's in.
pub fn target(controls: [Placed], point: Point) -> Placed? {
  proved require is_possible(point.x, point.y), every control in controls { control.is_in_range() }

  claim (result is none) == every control in controls { not reaches(control, point) }
  claim if result is some(found) {
    any at, control in controls {
      identical(control, found) and is_aimed_at(controls, at, point)
    }
  }

  prove every control in controls { 0.0 <= radii(control, point) <= 1e20 }

  prove every control in controls {
    if covers(control, point) { reaches(control, point) }
  }

  if controls.last_where(control => is_on_face(control, point)) is some(top) { return top }
  in_reach = controls.filter(control => is_in_reach(control, point))
  nearest = in_reach.min_by(control => radii_away(control, point))
    else return controls.last_where(control => is_in_zone(control, point))

  // A tie goes to the later.
  controls.last_where(control => {
    is_in_reach(control, point) and radii_away(control, point) == radii_away(nearest, point)
  })
}

// Distances are measured in each control's own radii. So a thumb that's inside a large button never
// rolls onto a small one that it's outside.
fn radii_away(control: Placed, point: Point) -> F64 {
  control.circle.distance_from_center(point) / control.circle.radius
}

pub fn is_on_face(control: Placed, point: Point) -> Bool {
  control.circle.distance_from_center(point) <= control.circle.radius
}

// A zone replaces the reach.
fn is_in_reach(control: Placed, point: Point) -> Bool {
  control.zone is none
    and control.circle.distance_from_center(point) <= control.circle.radius + control.reach
}

fn is_in_zone(control: Placed, point: Point) -> Bool {
  control.zone is some(zone) and zone.area is some(area) and area.contains(point)
}

pub fn Grip.new(control: Placed, point: Point) -> Grip {
  proved require control.is_in_range(), is_possible(point.x, point.y)

  hold: Hold = match control.kind {
    :stick(stick) => :stick(Lever(stick, control.circle, point))
    :pad(pad) => :pad(Rocker(pad, control.circle, point))
    :button(_) => :button(true)
  }

  Grip { control, hold }
}

pub fn Grip.follow(edit self, controls: [Placed], point: Point) {
  proved require @fits(controls), every control in controls { control.is_in_range() }
  proved require is_possible(point.x, point.y)

  claim @fits(controls)
  claim (@hold is :stick(_)) == (old @hold is :stick(_))
    and (@hold is :button(_)) == (old @hold is :button(_))
  claim @hold is :button(_) or @control.name == old @control.name
  claim if @hold is :button(true) { rolls_by_the_rule(controls, old @control, @control, point) }

  match edit @hold {
    :stick(lever) => lever.follow(point)
    :pad(rocker) => rocker.follow(point)
    :button(can_roll) => if can_roll and rolled_onto(controls, @control, point) is some(next) {
      @control = next
    }
  }
}

// Returns the button that a thumb has rolled onto, or none if it keeps the one that it holds.
fn rolled_onto(controls: [Placed], held: Placed, point: Point) -> Placed? {
  proved require is_possible(point.x, point.y), every control in controls { control.is_in_range() }

  proved require held.is_in_range()

  claim rolls_by_the_rule(controls, held, result else held, point)

  prove every control in controls { 0.0 <= radii(control, point) <= 1e20 }
  next = try target(buttons_grouped_with(held, controls), point)
  if radii_away(next, point) < radii_away(held, point) * roll_share { next } else { none }
}

fn buttons_grouped_with(held: Placed, controls: [Placed]) -> List<Placed> {
  if held.kind is not :button(some(_)) { return [] }
  controls.filter(control => control.kind == held.kind)
}

fn has_group_changed(held: Placed, before: [Placed], controls: [Placed]) -> Bool {
  claim result == (group_of(controls, held) != group_of(before, held))

  prove if controls == before { group_of(controls, held) == group_of(before, held) } by {
    only_its_own_buttons_change_a_group(controls, before, held)
  }

  // The first test saves copying the groups when an app sets the same layout on every frame.
  controls != before and buttons_grouped_with(held, controls) != buttons_grouped_with(held, before)
}

// Returns what's left of the grip in a new layout. Glass of a new size disturbs every control,
// since a rotation changes the numbers that a finger's position is given in.
pub fn Grip.carried_over(self, before: [Placed], controls: [Placed], is_same_glass: Bool) -> Grip? {
  proved require @hold.suits(@control), every control in controls { control.is_in_range() }

  claim if result is some(kept) {
    kept.control.name == @control.name
      and (kept.hold is :button(_)) == (@hold is :button(_))
      and kept.fits(controls)
  }

  control = try controls.first_where(control => control.name == @control.name)
  if is_same_glass and control.is_same_ignoring_zone(@control) {
    loses_rolls = @hold is :button(true) and has_group_changed(@control, before, controls)
    return Grip {
      control: Placed { ..@control, zone: control.zone },
      hold: if loses_rolls { :button(false) } else { @hold },
    }
  }

  if @hold is not :stick(_) { return none }
  :stick(stick) = control.kind else return none
  Grip { control, hold: :stick(Lever { stick, base: control.circle, thumb: none }) }
}

pub fn Grip.buttons(self) -> List<Button> {
  claim every button: Button { result.has(button) == @presses(button) }

  match @hold {
    :stick(_) => []
    :pad(rocker) => rocker.directions().map(direction => Button.pad(@control.name, direction))
    :button(_) => [:button(@control.name)]
  }
}

pub spec fn Grip.presses(self, button: Button) -> Bool {
  match button {
    :button(name) => name == @control.name and @hold is :button(_)
    :pad(name, direction) =>
      name == @control.name and @hold is :pad(rocker) and rocker.presses(direction)
  }
}

// Whether the layout has the grip's control just as the grip does.
pub spec fn Grip.fits(self, controls: [Placed]) -> Bool {
  @hold.suits(@control) and any control in controls { control == @control }
}

// Whether this has the control's kind, settings and size. Only a stick's center may be elsewhere.
pub spec fn Hold.suits(self, control: Placed) -> Bool {
  match self {
    :stick(lever) => control.kind is :stick(stick)
      and lever.stick == stick
      and lever.is_in_range()
      and lever.base.radius == control.circle.radius
    :pad(rocker) => control.kind is :pad(pad)
      and rocker.pad == pad
      and allows(pad.ways, rocker.heading)
      and rocker.base == control.circle
    :button(_) => control.kind is :button(_)
  }
}

// Whether the control at this index reaches a finger here, and comes before every other.
pub spec fn is_aimed_at(controls: [Placed], at: Int, point: Point) -> Bool {
  0 <= at < controls.size and reaches(controls[at], point) and every other, rival in controls {
    other == at or beats(controls[at], rival, at > other, point)
  }
}

// A face beats a reach, and a reach beats a zone. The later in the layout is on top. It wins
// between two faces, between two zones, and between two reaches that are tied.
spec fn beats(control: Placed, rival: Placed, is_on_top: Bool, point: Point) -> Bool {
  if covers(rival, point) {
    covers(control, point) and is_on_top
  } else if covers(control, point) or not reaches(rival, point) {
    true
  } else if control.zone is not none {
    rival.zone is not none and is_on_top
  } else {
    rival.zone is not none
      or radii(control, point) < radii(rival, point)
      or (radii(control, point) == radii(rival, point) and is_on_top)
  }
}

// Whether a thumb that held one button, and has moved to the point, is right to have the other now.
pub spec fn rolls_by_the_rule(controls: [Placed], held: Placed, now: Placed, point: Point) -> Bool {
  group = group_of(controls, held)
  if any at in 0..group.size { is_rolled_onto(group, at, held, point) } {
    any at, next in group {
      is_rolled_onto(group, at, held, point) and identical(next, now)
    }
  } else {
    identical(now, held)
  }
}

spec fn is_rolled_onto(group: [Placed], at: Int, held: Placed, point: Point) -> Bool {
  is_aimed_at(group, at, point) and radii(group[at], point) < radii(held, point) * 0.85
}

pub spec fn group_of(controls: [Placed], held: Placed) -> [Placed] {
  if held.kind is :button(some(_)) { controls.filter(other => other.kind == held.kind) } else { [] }
}

// The claims measure for themselves, so that a slip in the code's measures can't change them too.
spec fn reaches(control: Placed, point: Point) -> Bool {
  if control.zone is some(zone) {
    covers(control, point) or (zone.area is some(area) and is_inside(area, point))
  } else {
    (point - control.circle.center).length() <= control.circle.radius + control.reach
  }
}

pub spec fn covers(control: Placed, point: Point) -> Bool {
  (point - control.circle.center).length() <= control.circle.radius
}

spec fn radii(control: Placed, point: Point) -> F64 {
  (point - control.circle.center).length() / control.circle.radius
}
