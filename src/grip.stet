// What one finger owns, and how it gets it.
import ./geometry { Point }
import ./layout { Placed }
import ./pad { Rocker }
import ./presses { Button }
import ./stick { Lever }

pub data Grip { control: Placed, hold: Hold }

pub type Hold = stick(Lever) | pad(Rocker) | button

// Returns the control that a finger landing here was aimed at. Distances are measured in
// each control's own radii, so a finger inside one control is never given to another that it's
// outside, and a small control can lie on top of a large one.
pub fn target(controls: [Placed], point: Point) -> Placed? {
  controls
    .filter(control => is_in_reach(control, point))
    .min_by(control => control.circle.distance_from_center(point) / control.circle.radius)
}

fn is_in_reach(control: Placed, point: Point) -> Bool {
  control.circle.distance_from_center(point) <= control.circle.radius + control.reach
}

pub fn Grip.new(control: Placed, point: Point) -> Grip {
  hold: Hold = match control.kind {
    :stick(stick) => :stick(Lever(stick, control.circle, point))
    :pad(pad) => :pad(Rocker(pad, control.circle, point))
    :button => :button
  }

  Grip { control, hold }
}

pub fn Grip.follow(edit self, point: Point) {
  match edit @hold {
    :stick(lever) => lever.follow(point)
    :pad(rocker) => rocker.follow(point)
    :button => {}
  }
}

pub fn Grip.buttons(self) -> List<Button> {
  match @hold {
    :stick(_) => []
    :pad(rocker) => rocker.directions().map(direction => Button.pad(@control.name, direction))
    :button => [:button(@control.name)]
  }
}
