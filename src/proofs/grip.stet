// Why a layout change that leaves a group as it was leaves its rolls alone too.
part of grip

pub proof fn only_its_own_buttons_change_a_group(one: [Placed], other: [Placed], held: Placed) {
  require one.size == other.size
  require every i, control in one {
    control == other[i] or (control.kind != held.kind and other[i].kind != held.kind)
  }

  claim group_of(one, held) == group_of(other, held)

  if one.size > 0 {
    only_its_own_buttons_change_a_group(one[..one.size - 1], other[..other.size - 1], held)
  }
}

// This needs a proof, since a NaN isn't equal to itself.
pub proof fn each_group_equals_itself(controls: [Placed]) {
  require controls == controls

  claim every held: Placed { group_of(controls, held) == group_of(controls, held) }
}

// A roll depends on nothing but the thumb and its group.
pub proof fn equal_groups_roll_alike(
  one: [Placed],
  other: [Placed],
  held: Placed,
  kept: Placed,
  a: Placed,
  b: Placed,
  point: Point,
) {
  about rolls_by_the_rule(one, held, a, point), rolls_by_the_rule(other, kept, b, point)

  require rolls_by_the_rule(one, held, a, point), rolls_by_the_rule(other, kept, b, point)
  require identical(kept, Placed { ..held, zone: kept.zone })
  require group_of(one, kept) == group_of(other, kept)
  require is_possible(point.x, point.y), every control in one { control.is_in_range() }

  claim a.name == b.name

  spec group = group_of(one, held)
  spec twin = group_of(other, kept)
  prove identical(group, group_of(one, kept))
  prove every at in 0..group.size { measures_alike(group[at], twin[at], point) } by {
    equal_controls_measure_alike(group[at], twin[at], point)
  }

  prove every at in 0..group.size {
    is_aimed_at(group, at, point) == is_aimed_at(twin, at, point)
  }

  prove every i in 0..group.size {
    every j in 0..group.size {
      if is_aimed_at(group, i, point) and is_aimed_at(group, j, point) { i == j }
    }
  }
}

spec fn measures_alike(a: Placed, b: Placed, point: Point) -> Bool {
  covers(a, point) == covers(b, point)
    and reaches(a, point) == reaches(b, point)
    and (a.zone is none) == (b.zone is none)
    and identical(radii(a, point), radii(b, point))
}

// Equal floats needn't be identical, since 0 equals -0.
proof fn equal_controls_measure_alike(a: Placed, b: Placed, point: Point) {
  require a == b, a.is_in_range(), is_possible(point.x, point.y)

  claim measures_alike(a, b, point)

  prove identical((point - a.circle.center).length(), (point - b.circle.center).length())
}
