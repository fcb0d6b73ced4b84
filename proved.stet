// The laws that span several calls, or that are stated in a caller's terms. Nothing imports this.
import ./src/presses { ends_pressed, takes_turns }
import ./thumbs { Button, Controls }

// In all the changes that a caller has taken or has yet to take, each button's presses and releases
// alternate, starting with a press. The last is a press only if the button is down.
pub proof fn presses_and_releases_alternate(controls: Controls, button: Button) {
  claim takes_turns(controls.history(), button)
  claim ends_pressed(controls.history(), button) == controls.is_down(button)
}

// Once no finger owns anything, every press has had its release, and every stick reads zero.
pub proof fn letting_go_stops_everything(controls: Controls, button: Button, name: Text) {
  require every finger: Int { controls.owned_by(finger) is none }

  claim not ends_pressed(controls.history(), button)
  claim controls.tilt(name).x == 0.0 and controls.tilt(name).y == 0.0
}

pub proof fn a_pad_never_presses_opposite_ways(controls: Controls, name: Text) {
  claim not (controls.is_down(:pad(name, :left)) and controls.is_down(:pad(name, :right)))
  claim not (controls.is_down(:pad(name, :up)) and controls.is_down(:pad(name, :down)))
}

pub type Act = touch(F64, F64) | move(F64, F64) | lift | cancel

// Whatever one finger does, a stick that another finger owns reads just as it did.
pub fn another_finger_cant_steer(
  edit controls: Controls,
  finger: Int,
  act: Act,
  owner: Int,
  name: Text,
) {
  require finger != owner and controls.owned_by(owner) == name

  claim controls.owned_by(owner) == name
  claim identical(controls.tilt(name), (old controls).tilt(name))

  match act {
    :touch(x, y) => controls.touch(finger, x, y)
    :move(x, y) => controls.move(finger, x, y)
    :lift => controls.lift(finger)
    :cancel => controls.cancel(finger)
  }
}
