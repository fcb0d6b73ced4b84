// Which controls a new layout leaves as they were, though their positions may round differently.
//
// Here and in specs/thumbs.stet, each name for "it hasn't changed" says how it compares:
// - `same` is exact.
// - `nearly_same` lets positions differ by rounding, and everything else is exact.
// - `ignoring_zone` leaves the control's zone out, since a new zone disturbs no control.
part of layout

// Two ways of working out one position can round differently, by about a millionth of a pixel on
// the largest screen. This isn't a round number, so that a real move won't end just at the limit.
// The claims have a separate copy of it, in `is_nearly_same_spot`.
const unnoticed_pixels = 3.3e-4

// Leaves a control or its zone just where it lay if its new place is all but the same, so that the
// rest of the package can compare positions exactly. Since it then hasn't budged, tiny moves add
// up.
pub fn steadied(take fresh: Placed, before: [Placed], likely_at: Int) -> Placed {
  proved require fresh.is_in_range(), every was in before { was.is_in_range() }
  proved require every i in 0..before.size {
    every j in 0..i { before[i].name != before[j].name }
  }

  claim result.is_nearly_same(fresh) and result.is_in_range()
  claim every was in before {
    if was.is_nearly_same_ignoring_zone(fresh) { result.is_same_ignoring_zone(was) }
  }

  claim every was in before {
    if was.name == fresh.name and was.has_nearly_same_zone(fresh) { result.zone == was.zone }
  }

  was = namesake(before, fresh.name, likely_at) else return fresh
  if is_nearly_same_point(was.circle.center, fresh.circle.center) {
    fresh.circle.center = was.circle.center
  }

  if was.zone is some(earlier) and edit fresh.zone is some(zone) and zone.is_nearly_same(earlier) {
    zone.area = earlier.area
  }

  fresh
}

// The order seldom changes, so looking at the same index first saves a search.
fn namesake(controls: [Placed], name: Str, likely_at: Int) -> read Placed? {
  if controls.get(likely_at) is some(likely) and likely.name == name { return likely }
  controls.first_where(control => control.name == name)
}

fn is_nearly_same_point(was: Point, now: Point) -> Bool {
  (was.x - now.x).abs() <= unnoticed_pixels and (was.y - now.y).abs() <= unnoticed_pixels
}

fn PlacedZone.is_nearly_same(self, earlier: PlacedZone) -> Bool {
  was = earlier.area else return false
  now = @area else return false
  @shares == earlier.shares
    and is_nearly_same_point(vec2(was.left, was.top), vec2(now.left, now.top))
    and is_nearly_same_point(vec2(was.right, was.bottom), vec2(now.right, now.bottom))
}

pub fn Placed.is_same_ignoring_zone(self, other: Placed) -> Bool {
  @name == other.name and @kind == other.kind and @circle == other.circle and @reach == other.reach
}

// ## Terms for the claims

// In these, `fresh` is a control that has just been placed, and hasn't been steadied.
pub spec fn Placed.is_nearly_same(self, fresh: Placed) -> Bool {
  circle = Circle { ..fresh.circle, center: @circle.center }
  identical(self, Placed { ..fresh, circle, zone: @zone })
    and is_nearly_same_spot(@circle.center, fresh.circle.center)
    and @has_nearly_same_zone(fresh)
}

pub spec fn Placed.is_nearly_same_ignoring_zone(self, fresh: Placed) -> Bool {
  @name == fresh.name
    and @kind == fresh.kind
    and @circle.radius == fresh.circle.radius
    and @reach == fresh.reach
    and is_nearly_same_spot(@circle.center, fresh.circle.center)
}

pub spec fn Placed.has_nearly_same_zone(self, fresh: Placed) -> Bool {
  zone = @zone else return fresh.zone is none
  other = fresh.zone else return false
  zone == other
    or (zone.shares == other.shares
      and zone.area is some(a)
      and other.area is some(b)
      and is_nearly_same_spot(vec2(a.left, a.top), vec2(b.left, b.top))
      and is_nearly_same_spot(vec2(a.right, a.bottom), vec2(b.right, b.bottom)))
}

// The claims' own version of `is_nearly_same_point`. It spells out the limit on purpose: if it used
// `unnoticed_pixels`, a slip in that would loosen the claims too, and they'd still be proved.
pub spec fn is_nearly_same_spot(a: Point, b: Point) -> Bool {
  (a.x - b.x).abs() <= 3.3e-4 and (a.y - b.y).abs() <= 3.3e-4
}
