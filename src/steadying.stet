// Which controls a new layout leaves as they were, though their positions may round differently.
part of layout

// Two ways of working out one position can round differently, by about a millionth of a pixel on
// the largest screen. This isn't a round number, so that a real move won't end just at the limit.
const unnoticed_pixels = 3.3e-4

// Leaves a control or its zone just where it lay if its new place is all but the same, so that the
// rest of the package can compare positions exactly. Since it then hasn't budged, tiny moves add
// up.
pub fn steadied(take fresh: Placed, before: [Placed], likely_at: Int) -> Placed {
  proved require fresh.is_in_range(), every was in before { was.is_in_range() }
  proved require every i in 0..before.size {
    every j in 0..i { before[i].name != before[j].name }
  }

  claim result.lies_at(fresh) and result.is_in_range()
  claim every was in before {
    if was.is_left_by(fresh) { result.is_like(was) }
  }

  claim every was in before {
    if was.name == fresh.name and was.has_zone_of(fresh) { result.zone == was.zone }
  }

  was = namesake(before, fresh.name, likely_at) else return fresh
  if is_unmoved(was.circle.center, fresh.circle.center) { fresh.circle.center = was.circle.center }
  if was.zone is some(earlier) and edit fresh.zone is some(zone) and zone.is_unmoved_from(earlier) {
    zone.area = earlier.area
  }

  fresh
}

// The order seldom changes, so looking at the same index first saves a search.
fn namesake(controls: [Placed], name: Str, likely_at: Int) -> read Placed? {
  if controls.get(likely_at) is some(likely) and likely.name == name { return likely }
  controls.first_where(control => control.name == name)
}

fn is_unmoved(was: Point, now: Point) -> Bool {
  (was.x - now.x).abs() <= unnoticed_pixels and (was.y - now.y).abs() <= unnoticed_pixels
}

fn PlacedZone.is_unmoved_from(self, earlier: PlacedZone) -> Bool {
  was = earlier.area else return false
  now = @area else return false
  @shares == earlier.shares
    and is_unmoved(vec2(was.left, was.top), vec2(now.left, now.top))
    and is_unmoved(vec2(was.right, was.bottom), vec2(now.right, now.bottom))
}

// Whether the two are the same, apart from their zones.
pub fn Placed.is_like(self, other: Placed) -> Bool {
  @name == other.name and @kind == other.kind and @circle == other.circle and @reach == other.reach
}

// ## Terms for the claims

// Whether this is the control that's placed afresh, apart from rounding in its center and zone.
pub spec fn Placed.lies_at(self, fresh: Placed) -> Bool {
  circle = Circle { ..fresh.circle, center: @circle.center }
  identical(self, Placed { ..fresh, circle, zone: @zone })
    and is_same_spot(@circle.center, fresh.circle.center)
    and @has_zone_of(fresh)
}

// Whether a control that's placed afresh is just as it lay, apart from rounding and its zone.
pub spec fn Placed.is_left_by(self, fresh: Placed) -> Bool {
  @name == fresh.name
    and @kind == fresh.kind
    and @circle.radius == fresh.circle.radius
    and @reach == fresh.reach
    and is_same_spot(@circle.center, fresh.circle.center)
}

// Whether this has the zone of a control that's placed afresh, apart from rounding in its edges.
pub spec fn Placed.has_zone_of(self, fresh: Placed) -> Bool {
  zone = @zone else return fresh.zone is none
  other = fresh.zone else return false
  zone == other
    or (zone.shares == other.shares
      and zone.area is some(a)
      and other.area is some(b)
      and is_same_spot(vec2(a.left, a.top), vec2(b.left, b.top))
      and is_same_spot(vec2(a.right, a.bottom), vec2(b.right, b.bottom)))
}

// Whether two positions are the same, to within far more than rounding and far less than is seen.
pub spec fn is_same_spot(a: Point, b: Point) -> Bool {
  (a.x - b.x).abs() <= 3.3e-4 and (a.y - b.y).abs() <= 3.3e-4
}

pub proof fn near_one_spot_is_near(spot: Point, a: Point, b: Point) {
  require spot.x.abs() <= 1e10, spot.y.abs() <= 1e10, is_same_spot(spot, a), is_same_spot(spot, b)

  claim (a - b).x.abs() < 1e-3 and (a - b).y.abs() < 1e-3
}
