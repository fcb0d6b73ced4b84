// The lemmas about Controls, which need its private fields.
part of thumbs

internal proof fn what_is_down_is_owned(controls: Controls, pressable: Button) {
  claim if controls.is_down(pressable) {
    any finger: Int { controls.owned_by(finger) is not none }
  }

  prove every finger, _ in controls.grips { controls.owned_by(finger) is not none }
}

proof fn the_same_grips_press_the_same(now: Controls, before: Controls) {
  require now.has_same_grips(before)

  claim every pressable: Button {
    now.presses.down.has(pressable) == before.presses.down.has(pressable)
  }
}

internal proof fn what_is_held_alike_reads_alike(now: Controls, before: Controls, name: Text) {
  spec is_alike = now.holds_alike(before, name)

  claim if is_alike and identical(now.trim(name), before.trim(name)) {
    identical(now.tilt(name), before.tilt(name))
  }

  claim if is_alike { now.is_down(:button(name)) == before.is_down(:button(name)) }
  claim if is_alike {
    every way: Direction {
      now.is_down(:pad(name, way)) == before.is_down(:pad(name, way))
    }
  }
}

internal proof fn what_is_held_alike_has_barely_moved(
  now: Controls,
  before: Controls,
  control: Control,
  finger: Int,
) {
  spec is_alike = now.has(control)
    and before.has(control)
    and now.owned_by(finger) == control.name
    and now.has_same_grip(before, finger)
  spec to = now.place_of(control).circle.center
  spec from = before.place_of(control).circle.center

  claim if is_alike { (to - from).x.abs() < 1e-3 and (to - from).y.abs() < 1e-3 }

  if is_alike and now.grips.get(finger) is some(held) {
    spec at = held.control.circle.center
    prove is_same_spot(at, to)
    prove is_same_spot(at, from)
    near_one_spot_is_near(at, to, from)
  }
}

proof fn unmoved_groups_are_spared(now: Controls, before: Controls) {
  require identical(now.controls, before.controls)
  require now.spares_the_unchanged(before), now.ends_rolls_in_changed_groups(before)
  require every i, control in now.controls {
    if before.placed[i].is_left_by(now.place_of(control)) {
      now.placed[i].is_like(before.placed[i])
    }
  }

  require every i, control in now.controls {
    if before.placed[i].has_zone_of(now.place_of(control)) {
      now.placed[i].zone == before.placed[i].zone
    }
  }

  claim now.spares_unmoved_groups(before)

  prove every finger, was in before.grips {
    if was.hold is :button(true) and now.has_unmoved(before, was.control.kind) {
      now.has_same_grip(before, finger)
    }
  }

  prove every _, held in now.grips {
    if now.has_unmoved(before, held.control.kind) {
      group_of(now.placed, held.control) == group_of(before.placed, held.control)
    }
  } by {
    if now.has_unmoved(before, held.control.kind) {
      only_its_own_buttons_change_a_group(now.placed, before.placed, held.control)
    }
  }
}
