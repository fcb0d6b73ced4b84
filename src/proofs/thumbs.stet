// The lemmas about Controls, which need its private fields.
part of thumbs

internal proof fn what_is_down_is_owned(controls: Controls, pressable: Button) {
  claim if controls.is_down(pressable) {
    any finger: Int { controls.owned_by(finger) is not none }
  }

  prove every finger, _ in controls.grips { controls.owned_by(finger) is not none }
}

internal proof fn the_same_fingers_read_the_same(now: Controls, before: Controls, name: Text) {
  spec is_same = now.has_same_fingers_ignoring_zone(before, name)

  claim if is_same and identical(now.trim(name), before.trim(name)) {
    identical(now.tilt(name), before.tilt(name))
  }

  claim if is_same { now.is_down(:button(name)) == before.is_down(:button(name)) }
  claim if is_same {
    every way: Direction {
      now.is_down(:pad(name, way)) == before.is_down(:pad(name, way))
    }
  }
}

proof fn the_same_fingers_press_the_same(now: Controls, before: Controls) {
  require every name: Text { now.has_same_fingers_ignoring_zone(before, name) }

  claim every pressable: Button {
    now.presses.down.has(pressable) == before.presses.down.has(pressable)
  } by {
    match pressable {
      :button(name) | :pad(name, _) => the_same_fingers_read_the_same(now, before, name)
    }
  }
}

internal proof fn the_same_grip_has_barely_moved(
  now: Controls,
  before: Controls,
  control: Control,
  finger: Int,
) {
  spec is_same = now.has(control)
    and before.has(control)
    and now.owned_by(finger) == control.name
    and now.has_same_grip_ignoring_zone(before, finger)
  spec to = now.place_of(control).circle.center
  spec from = before.place_of(control).circle.center

  claim if is_same { (to - from).x.abs() < 1e-3 and (to - from).y.abs() < 1e-3 }

  if is_same and now.grips.get(finger) is some(held) {
    spec at = held.control.circle.center
    prove is_nearly_same_spot(at, to)
    prove is_nearly_same_spot(at, from)
    near_one_spot_is_near(at, to, from)
  }
}

proof fn near_one_spot_is_near(spot: Point, a: Point, b: Point) {
  require spot.x.abs() <= 1e10, spot.y.abs() <= 1e10
  require is_nearly_same_spot(spot, a), is_nearly_same_spot(spot, b)

  claim (a - b).x.abs() < 1e-3 and (a - b).y.abs() < 1e-3
}

proof fn nearly_same_groups_are_spared(now: Controls, before: Controls) {
  require identical(now.controls, before.controls)
  require now.spares_the_unchanged(before), now.ends_rolls_in_changed_groups(before)
  require every i, control in now.controls {
    if before.placed[i].is_nearly_same_ignoring_zone(now.place_of(control)) {
      now.placed[i].is_same_ignoring_zone(before.placed[i])
    }
  }

  require every i, control in now.controls {
    if before.placed[i].has_nearly_same_zone(now.place_of(control)) {
      now.placed[i].zone == before.placed[i].zone
    }
  }

  claim now.spares_nearly_same_groups(before)

  prove every finger, was in before.grips {
    if was.hold is :button(true) and now.has_nearly_same_group(before, was.control.kind) {
      now.has_same_grip_ignoring_zone(before, finger)
    }
  }

  prove every _, held in now.grips {
    if now.has_nearly_same_group(before, held.control.kind) {
      group_of(now.placed, held.control) == group_of(before.placed, held.control)
    }
  } by {
    if now.has_nearly_same_group(before, held.control.kind) {
      only_its_own_buttons_change_a_group(now.placed, before.placed, held.control)
    }
  }
}

// `twin` is `start` after a move. `end` is `start` after a layout change, which made `changed`, and
// then the same move.
internal proof fn a_move_rolls_alike_after_a_change(
  start: Controls,
  twin: Controls,
  changed: Controls,
  end: Controls,
  finger: Int,
  thumb: Point,
) {
  require is_possible(thumb.x, thumb.y)
  require twin.rolls_or_stays(start, finger, thumb)
  require changed.lets_go_of_the_changed(start), changed.ends_rolls_in_changed_groups(start)
  require end.rolls_or_stays(changed, finger, thumb)

  claim if end.owned_by(finger) is some(name) {
    start.owned_by(finger) == name or twin.owned_by(finger) == name
  }

  if changed.grips.get(finger) is some(kept)
      and kept.hold is :button(true)
      and start.grips.get(finger) is some(held)
      and twin.grips.get(finger) is some(a)
      and end.grips.get(finger) is some(b) {
    equal_groups_roll_alike(
      start.placed, changed.placed, held.control, kept.control, a.control, b.control, thumb,
    )
  }
}

// As much of `move`'s claim about rolls as that lemma needs.
spec fn Controls.rolls_or_stays(self, before: Controls, finger: Int, thumb: Point) -> Bool {
  if before.grips.get(finger) is some(was) and was.hold is :button(true) {
    @grips.get(finger) is some(now)
      and rolls_by_the_rule(before.placed, was.control, now.control, thumb)
  } else {
    @owned_by(finger) == before.owned_by(finger)
  }
}
