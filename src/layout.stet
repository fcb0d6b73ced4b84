// What the developer lays out in millimeters, and where that falls on a screen in pixels.

part steadying

import vectors { vec2 }
import ./geometry { Circle, Point, Rectangle }
import ./pad { Pad }
import ./stick { Stick }

// These ranges are far beyond any screen. They keep infinities and NaNs out of the arithmetic.
pub type Millimeters = F64 where -1e6 <= it <= 1e6
pub type Diameter = F64 where 1e-3 <= it <= 1e6
pub type Reach = F64 where 0.0 <= it <= 1e6
pub type Pixels = F64 where 0.0 <= it <= 1e9
pub type Density = F64 where 1e-3 <= it <= 1e3

// How much of each edge is lost to a notch, a rounded corner or the system's own gestures.
pub data Insets { left: Pixels = 0.0, top: Pixels = 0.0, right: Pixels = 0.0, bottom: Pixels = 0.0 }

// A pixel is whatever unit the touches come in, so it may be a point or a CSS pixel.
pub data Screen {
  width: Pixels,
  height: Pixels,
  pixels_per_mm: Density,
  insets: Insets = Insets {},
}

// A layout is written for the right hand, and mirrored for the left.
pub type Hand = right | left

type Alignment = start | middle | end

pub table Anchor | horizontal: Alignment | vertical: Alignment {
  top_left       | :start                | :start
  top            | :middle               | :start
  top_right      | :end                  | :start
  left           | :start                | :middle
  center         | :middle               | :middle
  right          | :end                  | :middle
  bottom_left    | :start                | :end
  bottom         | :middle               | :end
  bottom_right   | :end                  | :end
}

// Where a center is. x and y are measured inward from the anchor's edges. On an axis
// where the anchor is in the middle, they're measured rightward or downward from there.
pub data Place {
  anchor: Anchor,
  x: Millimeters = 0.0,
  y: Millimeters = 0.0,
  // If this is false, it's in the same place for either hand.
  is_mirrored: Bool = true,
}

// A thumb can roll between the buttons that are in the same group.
pub type Kind = stick(Stick) | pad(Pad) | button(group: Text?)

pub data Control {
  name: Text,
  kind: Kind,
  place: Place,
  diameter: Diameter,
  // How far outside the rim a finger can land and still get the control, unless it has a zone.
  reach: Reach,
}

// Where a finger can land to get a control, in place of its reach. Each edge is a share of the
// usable glass, from its left or its top. This isn't a field of Control, since a new field would
// break any program with a pattern that lists them all.
pub data Zone { left: F64 = 0.0, top: F64 = 0.0, right: F64 = 1.0, bottom: F64 = 1.0 }

pub fn Zone.is_valid(self) -> Bool {
  0.0 <= @left < @right <= 1.0 and 0.0 <= @top < @bottom <= 1.0
}

// A rectangle for the heel of a hand, whose width and height are in millimeters.
pub data Rest { place: Place, width: F64, height: F64 }

// A control as it lies on one screen, for one hand. Its lengths are in pixels. The box keeps this
// small, since each move of a thumb on a button copies its group.
pub data Placed { name: Text, kind: Kind, circle: Circle, reach: F64, zone: Box<PlacedZone>? }

// `area` is none if the insets leave no glass. The shares are kept so that a change shows even
// then.
pub data PlacedZone { shares: Zone, area: Rectangle? }

pub fn place_on(screen: Screen, hand: Hand, control: Control, zone: Zone? = none) -> Placed {
  claim result.name == control.name and identical(result.kind, control.kind)
  claim if zone is some(shares) {
    not shares.is_valid() or result.is_in_range()
  } else {
    result.is_in_range()
  }

  Control { name, kind, place, diameter, reach } = control
  scale = screen.pixels_per_mm
  radius = diameter / 2.0 * scale
  x = screen.across().position(place.anchor.horizontal, place.x * scale, radius)
  y = screen.down().position(place.anchor.vertical, place.y * scale, radius)
  is_flipped = place.is_flipped_for(hand)
  center = vec2(if is_flipped { screen.across().mirrored(x) } else { x }, y)
  Placed {
    name,
    kind,
    circle: Circle { center, radius },
    reach: reach * scale,
    zone: zone.map(shares => Box.of(PlacedZone {
      shares,
      area: shares.area_on(screen, is_flipped),
    })),
  }
}

// Unlike a control, a rest is never moved in from an edge.
pub fn Rest.area_on(self, screen: Screen, hand: Hand) -> Rectangle {
  scale = screen.pixels_per_mm
  unmirrored = screen.across().anchored(@place.anchor.horizontal, @place.x * scale)
  x = if @place.is_flipped_for(hand) { screen.across().mirrored(unmirrored) } else { unmirrored }
  y = screen.down().anchored(@place.anchor.vertical, @place.y * scale)
  half = vec2(@width, @height) / 2.0 * scale
  Rectangle { left: x - half.x, top: y - half.y, right: x + half.x, bottom: y + half.y }
}

fn Place.is_flipped_for(self, hand: Hand) -> Bool { hand == :left and @is_mirrored }

fn Zone.area_on(self, screen: Screen, is_flipped: Bool) -> Rectangle? {
  across = screen.across()
  down = screen.down()
  if across.end <= across.start or down.end <= down.start { return none }

  // Measuring from the other side keeps an edge on the glass's own, which `mirrored` could round.
  backward = Span { start: across.end, end: across.start }
  Rectangle {
    left: if is_flipped { backward.at(@right) } else { across.at(@left) },
    top: down.at(@top),
    right: if is_flipped { backward.at(@left) } else { across.at(@right) },
    bottom: down.at(@bottom),
  }
}

// The usable part of one of the screen's axes.
data Span { start: F64, end: F64 }

fn Screen.across(self) -> Span { Span { start: @insets.left, end: @width - @insets.right } }
fn Screen.down(self) -> Span { Span { start: @insets.top, end: @height - @insets.bottom } }

// A share of 1 is the end itself, which the sum could miss by rounding.
fn Span.at(self, share: F64) -> F64 {
  if share == 1.0 { @end } else { @start + (@end - @start) * share }
}

fn Span.middle(self) -> F64 { (@start + @end) / 2.0 }

fn Span.anchored(self, alignment: Alignment, offset: F64) -> F64 {
  match alignment {
    :start => @start + offset
    :middle => @middle() + offset
    :end => @end - offset
  }
}

// A control that would hang over an edge is moved in, and not shrunk, since thumbs stay the same
// size. One that's too large to fit is centered.
fn Span.position(self, alignment: Alignment, offset: F64, radius: F64) -> F64 {
  lowest = @start + radius
  highest = @end - radius
  if lowest <= highest { @anchored(alignment, offset).clamp(lowest, highest) } else { @middle() }
}

// The mirror is in the middle of the usable glass, since a notch doesn't change sides.
fn Span.mirrored(self, position: F64) -> F64 { @start + @end - position }

pub spec fn has_unique_names(controls: [Control]) -> Bool {
  every i in 0..controls.size {
    every j in 0..i { controls[i].name != controls[j].name }
  }
}

// A zone equals itself unless it holds a NaN.
pub spec fn Placed.is_in_range(self) -> Bool {
  @circle.is_in_range() and 0.0 <= @reach <= 2e9 and @zone == @zone
}
