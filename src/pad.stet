// Which way a thumb is pressing a direction pad.

part proofs/pad

import vectors { Vec2 }
import ./geometry { Circle, Point, is_possible, least_distance, no_axis_is_longer }
import ./presses { Direction }
import ./stick { DeadZone }

// On an eight-way pad, a diagonal presses two directions.
pub type Ways = four | eight

pub data Pad { ways: Ways, dead_zone: DeadZone }

// A resting thumb trembles. So that it doesn't chatter at a boundary, a heading that's held lasts
// this many degrees into the next one, and until the thumb is this far into the dead zone.
const overlap_degrees = 7.0
const held_dead_zone_share = 0.75

// A held heading lasts while the cosine of the thumb's angle from it is at least this.
const four_way_hold = (45.0 + overlap_degrees).to_radians().cos()
const eight_way_hold = (22.5 + overlap_degrees).to_radians().cos()

const slant = 0.5.sqrt()

// x and y make a unit vector, with y downward as it is on a screen.
pub table Heading | x: F64 | y: F64 | horizontal: Direction? | vertical: Direction? {
  right           | 1.0    | 0.0    | :right                 | none
  down_right      | slant  | slant  | :right                 | :down
  down            | 0.0    | 1.0    | none                   | :down
  down_left       | -slant | slant  | :left                  | :down
  left            | -1.0   | 0.0    | :left                  | none
  up_left         | -slant | -slant | :left                  | :up
  up              | 0.0    | -1.0   | none                   | :up
  up_right        | slant  | -slant | :right                 | :up
}

// A pad with a thumb on it.
pub data Rocker { pad: Pad, base: Circle, heading: Heading? }

pub fn Rocker.new(pad: Pad, base: Circle, thumb: Point) -> Rocker {
  proved require base.is_in_range(), is_possible(thumb.x, thumb.y)

  var rocker = Rocker { pad, base, heading: none }
  rocker.follow(thumb)
  rocker
}

pub fn Rocker.follow(edit self, thumb: Point) {
  proved require @base.is_in_range(), is_possible(thumb.x, thumb.y), allows(@pad.ways, @heading)

  claim @points_toward(thumb) and allows(@pad.ways, @heading)
  claim if @is_in_dead_zone(thumb) {
    every direction: Direction {
      if @presses(direction) { (old self).presses(direction) }
    }
  }

  offset = thumb - @base.center
  distance = offset.length()
  dead = @base.radius * @pad.dead_zone
  proof no_axis_is_longer(offset)
  if distance <= dead * held_dead_zone_share or distance < least_distance {
    @heading = none
    return
  }

  toward = offset / distance
  proof dividing_keeps_the_direction(offset)
  if @heading is some(held) and held.lasts(toward, @pad.ways) { return }
  @heading = if distance <= dead { none } else { nearest_heading(toward, @pad.ways) }
}

fn Heading.lasts(self, toward: Vec2<F64>, ways: Ways) -> Bool {
  proved require is_unit(toward), allows(ways, self)

  claim if result { @is_fair(toward) } by {
    unit_bounds(toward)
    cases self
  }

  @cosine_to(toward) >= if ways == :four { four_way_hold } else { eight_way_hold }
}

fn nearest_heading(toward: Vec2<F64>, ways: Ways) -> Heading? {
  proved require is_unit(toward)

  claim allows(ways, result)
  claim result is some(heading) and heading.is_fair(toward)

  proof unit_bounds(toward)
  choices = Heading.all.filter(heading => ways == :eight or not heading.is_diagonal())
  prove choices.has(:left) and choices.has(:right) and choices.has(:up) and choices.has(:down)
  prove every heading: Heading { heading.cosine_to(toward).abs() <= 3.0 }
  nearest = try choices.max_by(heading => heading.cosine_to(toward))
  prove every heading in choices { nearest.cosine_to(toward) >= heading.cosine_to(toward) }
  proof nearest_is_fair(nearest, toward)
  nearest
}

pub fn Rocker.directions(self) -> List<Direction> {
  claim every direction: Direction { result.has(direction) == @presses(direction) }

  heading = @heading else return []
  [heading.horizontal, heading.vertical].filter_map(direction => direction)
}

pub spec fn Rocker.presses(self, direction: Direction) -> Bool {
  @heading is some(heading) and (heading.horizontal == direction or heading.vertical == direction)
}

fn Heading.is_diagonal(self) -> Bool { @horizontal is not none and @vertical is not none }

fn Heading.cosine_to(self, toward: Vec2<F64>) -> F64 { @x * toward.x + @y * toward.y }

// Whether each direction is pressed only by a thumb that's on that side of the center, and is
// pressed by one that's clear of the dead zone and mostly that way.
pub spec fn Rocker.points_toward(self, thumb: Point) -> Bool {
  offset = thumb - @base.center
  dead = @base.radius * @pad.dead_zone
  agrees(@presses(:left), -offset.x, offset.y, dead)
    and agrees(@presses(:right), offset.x, offset.y, dead)
    and agrees(@presses(:up), -offset.y, offset.x, dead)
    and agrees(@presses(:down), offset.y, offset.x, dead)
}

spec fn agrees(is_pressed: Bool, along: F64, across: F64, dead: F64) -> Bool {
  if is_pressed { along > 0.0 } else { along <= dead + 1e-3 or along < 2.0 * across.abs() }
}

pub spec fn Rocker.is_in_dead_zone(self, thumb: Point) -> Bool {
  (thumb - @base.center).length() <= @base.radius * @pad.dead_zone
}

// A four-way pad has no diagonals.
pub spec fn allows(ways: Ways, heading: Heading?) -> Bool {
  ways == :eight or heading is not some(:down_right | :down_left | :up_left | :up_right)
}
