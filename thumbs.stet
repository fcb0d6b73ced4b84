// Makes sticks, direction pads and buttons out of bare glass.

pub module

import ./src/layout

pub type Millimeters = layout.Millimeters
pub type Diameter = layout.Diameter
pub type Reach = layout.Reach
pub type Pixels = layout.Pixels
pub type Density = layout.Density
pub type Insets = layout.Insets
pub type Screen = layout.Screen
pub type Hand = layout.Hand
pub type Anchor = layout.Anchor
pub type Place = layout.Place
pub type Kind = layout.Kind
pub type Control = layout.Control

pub fn button(name: Str, place: Place, diameter: Diameter = 13.0, reach: Reach = 4.0) -> Control {
  Control { name, kind: :button, place, diameter, reach }
}
