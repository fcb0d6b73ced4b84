// The shapes that a control is drawn with, in pixels. Colors and labels are left to the app.
import vectors { Vec2, vec2 }
import ./geometry { Circle, Rectangle }
import ./grip { Hold }
import ./layout { Placed }
import ./presses { Button, Direction }
import ./stick { Lever }

pub type Outline =
  | circle(center: Vec2<F64>, radius: F64)
  | triangle(Vec2<F64>, Vec2<F64>, Vec2<F64>)

pub type Part = stick_base | knob | pad_base | arrow(Direction) | button

// A button or an arrow is active while it's down, and any other part while a finger owns it.
pub data Shape { control: Text, part: Part, outline: Outline, is_active: Bool }

// Where a control's zone lies.
pub data ZoneHint { control: Text, area: Rectangle }

// These are in radii of the control.
const knob_radius = 0.45
const arrow_tip = 0.85
const arrow_foot = 0.45
const arrow_half_width = 0.28

// `hold` is that of a finger that owns the control, if any does.
pub fn shapes_of(control: Placed, hold: Hold?, down: Set<Button>) -> List<Shape> {
  name = control.name
  match control.kind {
    :stick(_) => if hold is some(:stick(lever)) {
      stick_shapes(name, lever.base, knob_center(lever), true)
    } else {
      stick_shapes(name, control.circle, control.circle.center, false)
    }
    :pad(_) => [disc(name, :pad_base, control.circle, hold is not none)] + arrows(control, down)
    :button(_) => [disc(name, :button, control.circle, down.has(:button(name)))]
  }
}

fn stick_shapes(name: Str, base: Circle, center: Vec2<F64>, is_active: Bool) -> List<Shape> {
  knob = Circle { center, radius: base.radius * knob_radius }
  [disc(name, :stick_base, base, is_active), disc(name, :knob, knob, is_active)]
}

fn knob_center(lever: Lever) -> Vec2<F64> {
  lever.base.nearest_to(lever.thumb else lever.base.center)
}

fn arrows(pad: Placed, down: Set<Button>) -> List<Shape> {
  Direction.all.map(direction => {
    outward = unit_vector(direction) * pad.circle.radius
    foot = pad.circle.center + outward * arrow_foot
    side = outward.perpendicular() * arrow_half_width
    Shape {
      control: pad.name,
      part: :arrow(direction),
      outline: :triangle(pad.circle.center + outward * arrow_tip, foot + side, foot - side),
      is_active: down.has(:pad(pad.name, direction)),
    }
  })
}

table unit_vector(direction: Direction) -> Vec2<F64> {
  :up    => vec2(0.0, -1.0)
  :down  => vec2(0.0, 1.0)
  :left  => vec2(-1.0, 0.0)
  :right => vec2(1.0, 0.0)
}

fn disc(name: Str, part: Part, circle: Circle, is_active: Bool) -> Shape {
  Shape { control: name, part, outline: :circle(circle.center, circle.radius), is_active }
}
