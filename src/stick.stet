// How a stick follows the thumb that's on it.
import vectors { Vec2, vec2 }
import ./geometry { Circle, Point, is_possible, is_zero }

pub type Centering =
  // The center stays where it was laid out.
  | fixed
  // The center is wherever the thumb lands.
  | floating
  // It floats, and is also pulled along by a thumb that goes past the rim. To turn back then takes
  // the same short move however far the thumb has overshot.
  | dragged

// The part of the radius, around the center, in which a stick reads zero.
pub type DeadZone = F64 where 0.0 <= it <= 0.99

pub data Stick { centering: Centering, dead_zone: DeadZone }

// A thumb that's fewer pixels than this from the center reads zero. Much nearer, the squares in its
// distance underflow, and dividing by that no longer gives a direction.
const least_distance = 1e-20

// A stick with a thumb on it. `thumb` is none if the layout has shifted under the thumb since it
// was last heard from.
pub data Lever { stick: Stick, base: Circle, thumb: Point? }

pub fn Lever.new(stick: Stick, home: Circle, thumb: Point) -> Lever {
  claim if stick.centering != :fixed and thumb.is_finite() and 0.0 <= home.radius <= 1e9 {
    is_zero(result.tilt())
  }

  center = if stick.centering == :fixed { home.center } else { thumb }
  Lever { stick, base: Circle { ..home, center }, thumb }
}

pub fn Lever.follow(edit self, thumb: Point) {
  proved require @is_in_range(), is_possible(thumb.x, thumb.y)

  claim @is_in_range()

  // Even a fixed stick comes to the thumb here. Its new home may be across the screen, and would
  // read as a full tilt that nobody asked for.
  if @thumb is none { @base.center = thumb }
  @thumb = thumb
  if @stick.centering == :dragged {
    @base.center = Circle { ..@base, center: thumb }.nearest_to(@base.center)
  }
}

// x is rightward and y is upward. The length grows from 0 at the edge of the dead zone to 1 at the
// rim, so there's no jump on leaving the dead zone, and a diagonal is no faster than straight on.
pub fn Lever.tilt(self) -> Vec2<F64> {
  claim if @is_in_range() { is_within_full_tilt(result) }

  thumb = @thumb else return Vec2.zero()
  offset = vec2(thumb.x - @base.center.x, @base.center.y - thumb.y)
  distance = offset.length()
  dead = @base.radius * @stick.dead_zone
  if distance <= dead or distance < least_distance { return Vec2.zero() }
  direction = offset / distance
  share = min((distance - dead) / (@base.radius - dead), 1.0)
  prove if @is_in_range() { 0.0 <= share <= 1.0 }
  prove if @is_in_range() { direction.length_squared() <= 1.0 + 2e-15 }
  tilt = direction * share
  prove if @is_in_range() { tilt.length_squared() <= 1.0 + 4e-15 }

  // Rounding can take a full tilt a hair past 1.
  if tilt.length_squared() > 1.0 { tilt * (1.0 - 1e-14) } else { tilt }
}

pub spec fn is_within_full_tilt(tilt: Vec2<F64>) -> Bool {
  tilt.length() <= 1.0
    and tilt.length_squared() <= 1.0
    and tilt.x.abs() <= 1.0
    and tilt.y.abs() <= 1.0
}

pub spec fn Lever.is_in_range(self) -> Bool {
  @base.is_in_range() and if @thumb is some(thumb) { is_possible(thumb.x, thumb.y) }
}
