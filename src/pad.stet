// Which way a thumb is pressing a direction pad.
import ./geometry { Circle, Point }
import ./presses { Direction }
import ./stick { DeadZone }

// On an eight-way pad, a diagonal presses two directions.
pub type Ways = four | eight

pub data Pad { ways: Ways, dead_zone: DeadZone }

// A resting thumb trembles. So that it doesn't chatter at a boundary, a heading that's held lasts
// this many degrees into the next one, and until the thumb is this far into the dead zone.
const overlap_degrees = 7.0
const held_dead_zone_share = 0.75

// The angles go clockwise from the right, as they do on a screen.
pub table Heading | degrees: F64 | horizontal: Direction? | vertical: Direction? {
  right           | 0.0          | :right                 | none
  down_right      | 45.0         | :right                 | :down
  down            | 90.0         | none                   | :down
  down_left       | 135.0        | :left                  | :down
  left            | 180.0        | :left                  | none
  up_left         | 225.0        | :left                  | :up
  up              | 270.0        | none                   | :up
  up_right        | 315.0        | :right                 | :up
}

// A pad with a thumb on it.
pub data Rocker { pad: Pad, base: Circle, heading: Heading? }

pub fn Rocker.new(pad: Pad, base: Circle, thumb: Point) -> Rocker {
  var rocker = Rocker { pad, base, heading: none }
  rocker.follow(thumb)
  rocker
}

pub fn Rocker.follow(edit self, thumb: Point) {
  share = if @heading is none { 1.0 } else { held_dead_zone_share }
  if @base.distance_from_center(thumb) <= @base.radius * @pad.dead_zone * share {
    @heading = none
    return
  }

  offset = thumb - @base.center
  degrees = offset.y.atan2(offset.x).to_degrees()
  half_sector = match @pad.ways {
    :four => 45.0
    :eight => 22.5
  }

  if @heading is some(held) and held.degrees_from(degrees) <= half_sector + overlap_degrees {
    return
  }

  @heading = Heading.all
    .filter(heading => @pad.ways == :eight or not heading.is_diagonal())
    .min_by(heading => heading.degrees_from(degrees))
}

pub fn Rocker.directions(self) -> List<Direction> {
  claim every direction: Direction { result.has(direction) == @presses(direction) }

  heading = @heading else return []
  [heading.horizontal, heading.vertical].filter_map(direction => direction)
}

pub spec fn Rocker.presses(self, direction: Direction) -> Bool {
  @heading is some(heading) and (heading.horizontal == direction or heading.vertical == direction)
}

fn Heading.is_diagonal(self) -> Bool { @horizontal is not none and @vertical is not none }

// The angle between the two, the short way round.
fn Heading.degrees_from(self, degrees: F64) -> F64 {
  ((degrees - @degrees + 180.0).floor_mod(360.0) - 180.0).abs()
}
