// How a stick follows the thumb that's on it.
//
// The `push` is what the thumb alone makes a stick read, and the `tilt` is what the app gets, with
// the trim. The `trim` is what the user set, and `added` is as much of it as this push takes.

part proofs/stick

import vectors { Vec2, vec2 }
import ./geometry { Circle, Point, is_possible, is_zero, least_distance, no_axis_is_longer }

pub type Centering =
  // The center stays where it was laid out.
  | fixed
  // The center is wherever the thumb lands.
  | floating
  // It floats, and is also pulled along by a thumb that goes past the rim. To turn back then takes
  // the same short move however far the thumb has overshot.
  | dragged

// The part of the radius, around the center, in which a stick reads zero.
pub type DeadZone = F64 where 0.0 <= it <= 0.99

// What's added to a stick's sideways reading, for a rover that pulls to one side.
pub type Trim = F64 where -0.25 <= it <= 0.25

// A gentler push than this takes only its share of a trim, so that the trim never outweighs it.
const full_trim_push = 0.5

// Rounding adds at most 4e-15 to the square of a full tilt's length, and this takes off more.
const just_under_one = 1.0 - 1e-14

pub data Stick { centering: Centering, dead_zone: DeadZone }

// A stick with a thumb on it. `thumb` is none once a layout change has stopped the stick. It stays
// so, since the driver can't feel where rest now is, and any center might read as a push.
pub data Lever { stick: Stick, base: Circle, thumb: Point? }

pub fn Lever.new(stick: Stick, home: Circle, thumb: Point) -> Lever {
  proved require home.is_in_range(), is_possible(thumb.x, thumb.y)

  claim result.is_in_range()
  claim if stick.centering != :fixed { is_zero(result.push()) }

  center = if stick.centering == :fixed { home.center } else { thumb }
  Lever { stick, base: Circle { ..home, center }, thumb }
}

pub fn Lever.follow(edit self, thumb: Point) {
  proved require @is_in_range(), is_possible(thumb.x, thumb.y)

  claim @is_in_range() and @has_followed(old self, thumb)
  claim if old @thumb is none { @thumb is none } else { identical(@thumb, some(thumb)) }

  if @thumb is none { return }
  @thumb = thumb
  if @stick.centering == :dragged {
    @base.center = Circle { ..@base, center: thumb }.nearest_to(@base.center)
  }
}

// x is rightward and y is upward. The length grows from 0 at the edge of the dead zone to 1 at the
// rim, so there's no jump on leaving the dead zone, and a diagonal is no faster than straight on.
pub fn Lever.push(self) -> Vec2<F64> {
  claim if @is_in_range() { is_within_full_tilt(result) }
  claim if @is_in_range() and @thumb is some(at) { @pushes_toward(at, result) }
  claim if @thumb is some(at) and @is_in_dead_zone(at) { is_zero(result) }

  thumb = @thumb else return Vec2.zero()
  offset = vec2(thumb.x - @base.center.x, @base.center.y - thumb.y)
  push_at(offset, @base.radius * @stick.dead_zone, @base.radius)
}

// The ranges are a condition of the claims and not a `proved require`, since Controls' claims call
// this from spec functions, and need to know that it returns.
fn push_at(offset: Vec2<F64>, dead: F64, radius: F64) -> Vec2<F64> {
  claim if are_in_range(offset, dead, radius) { is_within_full_tilt(result) }
  claim if are_in_range(offset, dead, radius) {
    clearly_agrees(result.x, offset.x, dead) and clearly_agrees(result.y, offset.y, dead)
  }

  claim if is_zero(offset) or offset.length() <= dead { is_zero(result) }

  proof an_offset_gives_a_direction_and_a_share(offset, dead, radius)
  distance = offset.length()
  if distance <= dead or distance < least_distance { return Vec2.zero() }
  direction = offset / distance
  share = min((distance - dead) / (radius - dead), 1.0)
  scaled(direction, share)
}

pub fn Lever.tilt(self, trim: Trim) -> Vec2<F64> {
  claim if @is_in_range() {
    is_within_full_tilt(result) and is_trimmed(result, @push(), trim)
  }

  claim if @is_in_range() and @thumb is some(at) { @points_toward(at, result, trim) }
  claim if trim == 0.0 or is_zero(@push()) { identical(result, @push()) }

  push = @push()
  added = added_share(trim, push)
  proof adding_keeps_the_order(push, added)
  added_to_x(push, added)
}

// How much of the trim is added to this push.
fn added_share(trim: Trim, push: Vec2<F64>) -> F64 {
  claim min(trim, 0.0) <= result <= max(trim, 0.0)

  strength = push.length()
  if strength < full_trim_push { trim * (strength / full_trim_push) } else { trim }
}

// A stick that isn't pushed takes no trim, or a parked rover would turn. Past full tilt both axes
// shrink alike, since cutting only x would lose the trim at full speed.
fn added_to_x(push: Vec2<F64>, added: Trim) -> Vec2<F64> {
  claim if added == 0.0 or is_zero(push) { identical(result, push) }
  claim if is_within_full_tilt(push) {
    is_within_full_tilt(result) and has_added(result, push, added)
  }

  claim if is_within_full_tilt(push) and not is_zero(push) {
    shrinks(result.x, push.x + added, least_push) and shrinks(result.y, push.y, least_push)
  }

  if added == 0.0 or push == Vec2.zero() { return push }
  sum = vec2(push.x + added, push.y)
  if sum.length_squared() <= 1.0 { return sum }
  proof a_long_sum_gives_a_direction(sum)
  scaled(sum / sum.length(), 1.0)
}

// Rounding can take a full tilt a hair past 1, so this takes it back.
fn scaled(direction: Vec2<F64>, share: F64) -> Vec2<F64> {
  claim if is_scalable(direction, share) { is_within_full_tilt(result) }
  claim if is_scalable(direction, share) {
    is_scaled(result.x, direction.x, share) and is_scaled(result.y, direction.y, share)
  }

  proof scaling_only_shrinks(direction, share)
  product = direction * share
  if product.length_squared() > 1.0 { product * just_under_one } else { product }
}

// ## Terms for the claims
// These give the limits that README.md states: 0.001 pixels past the dead zone, and 1e-12 of a full
// tilt. The terms and bounds that only the proofs need are in proofs/stick.stet.

pub spec fn is_within_full_tilt(vector: Vec2<F64>) -> Bool {
  vector.length() <= 1.0
    and vector.length_squared() <= 1.0
    and vector.x.abs() <= 1.0
    and vector.y.abs() <= 1.0
}

// Whether a tilt has all of the trim at half tilt or more, and below that in proportion.
pub spec fn is_trimmed(tilt: Vec2<F64>, push: Vec2<F64>, trim: F64) -> Bool {
  has_added(tilt, push, if push.length() >= 0.5 { trim } else { trim * (push.length() / 0.5) })
}

// Whether a tilt is the push with this much added to x, or full tilt in that same direction if the
// sum is too long. A stick that isn't pushed takes no trim.
spec fn has_added(tilt: Vec2<F64>, push: Vec2<F64>, added: F64) -> Bool {
  sum = vec2(push.x + added, push.y)
  if added == 0.0 or is_zero(push) {
    identical(tilt, push)
  } else if sum.length_squared() <= 1.0 {
    identical(tilt, sum)
  } else {
    (tilt.x - sum.x / sum.length()).abs() <= 1e-12
      and (tilt.y - sum.y / sum.length()).abs() <= 1e-12
  }
}

// Whether the tilt is toward the thumb, with y upward, apart from the trim.
pub spec fn Lever.points_toward(self, thumb: Point, tilt: Vec2<F64>, trim: F64) -> Bool {
  dead = @base.radius * @stick.dead_zone
  agrees(tilt.x, thumb.x - @base.center.x, dead, trim)
    and agrees(tilt.y, @base.center.y - thumb.y, dead, 0.0)
}

// Whether one axis never reads against the thumb by more than a trim that's against it. With no
// such trim, it reads with the thumb once that's clear of the dead zone.
spec fn agrees(tilt: F64, offset: F64, dead: F64, trim: F64) -> Bool {
  (if offset <= 0.0 { tilt <= max(trim, 0.0) })
    and (if offset >= 0.0 { tilt >= min(trim, 0.0) })
    and (if offset < -dead - 1e-3 and trim <= 0.0 { tilt < 0.0 })
    and (if offset > dead + 1e-3 and trim >= 0.0 { tilt > 0.0 })
}

pub spec fn Lever.is_in_dead_zone(self, thumb: Point) -> Bool {
  offset = vec2(thumb.x - @base.center.x, @base.center.y - thumb.y)
  offset.length() <= @base.radius * @stick.dead_zone
}

// Whether the center is where it should be, now that the thumb has moved. Only an overshoot
// moves it, never past the thumb, and not once the stick has been stopped.
pub spec fn Lever.has_followed(self, before: Lever, thumb: Point) -> Bool {
  was = before.base.center
  now = @base.center
  if before.thumb is not none
      and @stick.centering == :dragged
      and (was - thumb).length() > @base.radius {
    is_on_same_side(now.x, was.x, thumb.x) and is_on_same_side(now.y, was.y, thumb.y)
  } else {
    identical(now, was)
  }
}

spec fn is_on_same_side(now: F64, was: F64, line: F64) -> Bool {
  (if was <= line { now <= line }) and (if was >= line { now >= line })
}

pub spec fn Lever.is_in_range(self) -> Bool {
  @base.is_in_range() and if @thumb is some(thumb) { is_possible(thumb.x, thumb.y) }
}
