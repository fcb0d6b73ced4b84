// The terms that the claims in thumbs.stet and proved.stet are written in. None of this is built.
// Where a term looks like some of the code, it's kept apart so that one slip can't change both.
part of thumbs

// ## What a Controls holds

internal spec fn Controls.has(self, control: Control) -> Bool {
  any laid_out in @controls { identical(laid_out, control) }
}

spec fn Controls.has_stick(self, name: Str) -> Bool {
  any control in @controls { control.name == name and control.kind is :stick(_) }
}

// Where today's screen, hand and zones would put a control that was placed afresh.
internal spec fn Controls.place_of(self, control: Control) -> Placed {
  place_on(@screen, @hand, control, @zones.get(control.name))
}

// Whether the finger owns a stick that a layout change has stopped.
internal spec fn Controls.has_stopped_stick(self, finger: Int) -> Bool {
  @grips.get(finger) is some(held) and held.hold is :stick(lever) and lever.thumb is none
}

// What the thumb alone makes a stick read, which is its tilt before the trim is added.
internal spec fn Controls.push(self, name: Str) -> Vec2<F64> {
  if @grip_on(name) is some(held) and held.hold is :stick(lever) {
    lever.push()
  } else {
    Vec2.zero()
  }
}

// Every change that has been taken, and then those that are waiting to be.
internal spec fn Controls.history(self) -> [Change] { @presses.taken + @presses.pending }

spec fn are_valid(zones: Map<Text, Zone>) -> Bool {
  every _, zone in zones {
    0.0 <= zone.left < zone.right <= 1.0 and 0.0 <= zone.top < zone.bottom <= 1.0
  }
}

spec fn have_sizes(rests: [Rest]) -> Bool {
  every rest in rests { rest.width > 0.0 and rest.height > 0.0 }
}

spec fn is_held(grips: Map<Int, Grip>, pressable: Button) -> Bool {
  any _, held in grips { held.presses(pressable) }
}

spec fn only_buttons_are_shared(grips: Map<Int, Grip>) -> Bool {
  every finger, held in grips {
    every other, rival in grips {
      finger == other or held.control.name != rival.control.name or held.hold is :button(_)
    }
  }
}

// ## What many calls guarantee

spec fn Controls.reports(self, before: Controls, cause: Cause) -> Bool {
  @presses.reports_only_differences(before.presses, cause)
}

spec fn Controls.starts_nothing(self, before: Controls) -> Bool {
  (every pressable: Button {
    if @is_down(pressable) { before.is_down(pressable) }
  })
    and every name: Text {
      is_zero(@tilt(name)) or identical(@tilt(name), before.tilt(name))
    }
}

spec fn Controls.keeps_sticks(self, before: Controls) -> Bool {
  every finger: Int {
    if before.owned_by(finger) is some(name) and before.has_stick(name) and @has_stick(name) {
      @owned_by(finger) == name
    }
  }
}

spec fn Controls.keeps_sticks_stopped(self, before: Controls) -> Bool {
  every finger: Int {
    if before.has_stopped_stick(finger) { @has_stopped_stick(finger) or @owned_by(finger) is none }
  }
}

// ## What a finger does as it lands or moves

// Whether the layout is the same, and every other finger has the same grip on the same control,
// and rests just if it did.
spec fn Controls.leaves_others_alone(self, before: Controls, finger: Int) -> Bool {
  identical(@controls, before.controls) and every other: Int {
    other == finger
      or (identical(@grips.get(other), before.grips.get(other))
        and @is_resting(other) == before.is_resting(other))
  }
}

internal spec fn Controls.is_a_resting_spot(self, point: Point) -> Bool {
  (any rest in @rests { is_inside(rest.area_on(@screen, @hand), point) })
    and every control in @placed { not covers(control, point) }
}

// Whether a control of this name has a zone, and the point is outside both that and its face.
internal spec fn Controls.is_outside_zone_and_face(self, name: Str, point: Point) -> Bool {
  @zones.has(name) and every control in @placed {
    control.name != name
      or not (covers(control, point)
        or (control.zone is some(zone) and zone.area is some(area) and is_inside(area, point)))
  }
}

// Whether a finger that has landed, unless it rests, has the control that it was aimed at, if that
// isn't another finger's stick or pad.
spec fn Controls.gets_what_it_was_aimed_at(
  self,
  before: Controls,
  finger: Int,
  point: Point,
) -> Bool {
  every at, control in @placed {
    (@owned_by(finger) == control.name)
      == (not @is_resting(finger)
        and is_aimed_at(@placed, at, point)
        and before.is_open_to(finger, control))
  }
}

spec fn Controls.is_open_to(self, finger: Int, control: Placed) -> Bool {
  control.kind is :button(_)
    or every other: Int { other == finger or @owned_by(other) != control.name }
}

// Whether the finger has no control that's drawn under one that it landed on.
spec fn Controls.gets_nothing_hidden(self, finger: Int, point: Point) -> Bool {
  every at, control in @placed {
    if covers(control, point) {
      every under in 0..at { @owned_by(finger) != @placed[under].name }
    }
  }
}

// Whether a new touch is free of what a layout change did to the last one, and has its stick
// centered where it landed, unless that's fixed.
spec fn Controls.starts_afresh(self, finger: Int, point: Point) -> Bool {
  held = @grips.get(finger) else return true
  not @has_stopped_stick(finger) and match held.hold {
    :stick(lever) => lever.base.center
      == if lever.stick.centering == :fixed { held.control.circle.center } else { point }
    :pad(_) => true
    :button(can_roll) => can_roll
  }
}

// Whether a finger that had a stick still has one, whose center has followed by the rule.
spec fn Controls.center_follows(self, before: Controls, finger: Int, thumb: Point) -> Bool {
  if before.grips.get(finger) is some(was) and was.hold is :stick(earlier) {
    @grips.get(finger) is some(now)
      and now.hold is :stick(lever)
      and lever.has_followed(earlier, thumb)
  }
}

// Whether a finger's stick or pad reads the way that the finger is from its center. The hand plays
// no part in this.
spec fn Controls.points_toward(self, finger: Int, thumb: Point) -> Bool {
  held = @grips.get(finger) else return true
  name = held.control.name
  match held.hold {
    :stick(lever) => lever.points_toward(thumb, @tilt(name), @trim(name))
    :pad(rocker) => rocker.points_toward(thumb) and every direction: Direction {
      @is_down(:pad(name, direction)) == rocker.presses(direction)
    }
    :button(_) => true
  }
}

// Whether a finger that's in its control's dead zone has left a stick at zero, and has pressed no
// direction of a pad that wasn't down already.
spec fn Controls.respects_the_dead_zone(self, before: Controls, finger: Int, thumb: Point) -> Bool {
  held = @grips.get(finger) else return true
  name = held.control.name
  match held.hold {
    :stick(lever) => not lever.is_in_dead_zone(thumb) or is_zero(@tilt(name))
    :pad(rocker) => not rocker.is_in_dead_zone(thumb) or every direction: Direction {
      if @is_down(:pad(name, direction)) { before.is_down(:pad(name, direction)) }
    }
    :button(_) => true
  }
}

// ## What a layout change does

spec fn Controls.spares_the_unchanged(self, before: Controls) -> Bool {
  every finger: Int {
    every control in @controls {
      if before.owned_by(finger) == control.name
          and @has_nearly_same_ignoring_zone(before, control) {
        @has_same_grip_ignoring_zone(before, finger)
      }
    }
  }
}

// Whether each finger that owns a control had it before, and either it lies as it did on the same
// glass, or it's a stick that has been stopped.
spec fn Controls.lets_go_of_the_changed(self, before: Controls) -> Bool {
  every finger, held in @grips {
    before.owned_by(finger) == held.control.name
      and ((@has_same_glass(before) and @has_same_grip_ignoring_zone(before, finger))
        or @has_stopped_stick(finger))
  }
}

spec fn Controls.ends_rolls_in_changed_groups(self, before: Controls) -> Bool {
  every finger, held in @grips {
    if held.hold is :button(can_roll) {
      can_roll
        == (before.grips.get(finger) is some(was)
          and was.hold is :button(true)
          and group_of(@placed, held.control) == group_of(before.placed, held.control))
    }
  }
}

// Whether each thumb that could roll still can, if a new screen or hand has left the buttons of its
// group where they lay, and their zones too.
spec fn Controls.spares_nearly_same_groups(self, before: Controls) -> Bool {
  every finger, was in before.grips {
    if was.hold is :button(true) and @has_nearly_same_group(before, was.control.kind) {
      @grips.get(finger) is some(now) and now.hold is :button(true)
    }
  }
}

// ## What counts as unchanged
// src/steadying.stet explains `same`, `nearly_same` and `ignoring_zone`.

spec fn Controls.has_same_glass(self, before: Controls) -> Bool {
  @screen.width == before.screen.width and @screen.height == before.screen.height
}

// Whether the control is in both layouts, on glass of the same size, and its place is now where it
// lay, to within rounding.
internal spec fn Controls.has_nearly_same_ignoring_zone(
  self,
  before: Controls,
  control: Control,
) -> Bool {
  @has(control)
    and before.has(control)
    and @has_same_glass(before)
    and any was in before.placed { was.is_nearly_same_ignoring_zone(@place_of(control)) }
}

// Whether the glass is the same size, and every control of this kind is still where it lay, with
// its zone, to within rounding. A button's kind includes its group.
spec fn Controls.has_nearly_same_group(self, before: Controls, kind: Kind) -> Bool {
  @has_same_glass(before) and every i, control in before.controls {
    fresh = @place_of(control)
    control.kind != kind
      or (before.placed[i].is_nearly_same_ignoring_zone(fresh)
        and before.placed[i].has_nearly_same_zone(fresh))
  }
}

// Whether the finger holds just what it did. Only its control's zone and whether it can roll may
// differ.
spec fn Controls.has_same_grip_ignoring_zone(self, before: Controls, finger: Int) -> Bool {
  was = before.grips.get(finger) else return false
  now = @grips.get(finger) else return false
  identical(now.control, Placed { ..was.control, zone: now.control.zone })
    and (identical(now.hold, was.hold) or (now.hold is :button(_) and was.hold is :button(_)))
}

// Whether the same fingers own the control of this name, and hold it just as they did.
internal spec fn Controls.has_same_fingers_ignoring_zone(
  self,
  before: Controls,
  name: Str,
) -> Bool {
  every finger: Int {
    (@owned_by(finger) == name) == (before.owned_by(finger) == name)
      and (@owned_by(finger) != name or @has_same_grip_ignoring_zone(before, finger))
  }
}
