// Drives a toy rover with some recorded touches, and prints what the rover is told. Given `--svg`,
// it prints a picture of the screen at each step instead.
//
// To start an app from this, pass your platform's events to `handle`, and call `drive` and draw
// `controls.shapes()` on each frame.
import thumbs { Controls, Hand, Place, Rest, Screen, Zone }
import ./picture { Frame, film_strip }

const phone = Screen { width: 840.0, height: 390.0, pixels_per_mm: 6.0 }

const layout = [
  thumbs.stick("drive", Place { anchor: :bottom_left, x: 24.0, y: 32.0 }),
  thumbs.pad("camera", Place { anchor: :top_right, x: 20.0, y: 17.0 }),
  thumbs.button("horn", Place { anchor: :bottom_right, x: 29.0, y: 11.0 }, group: "actions"),
  thumbs.button("lamp", Place { anchor: :bottom_right, x: 14.0, y: 17.0 }, group: "actions"),
]

// The stick answers anywhere in the left half, apart from the corner where the hand lies.
// A face beats a rest, so the stick is high enough to be clear of that corner.
const zones: Map<Text, Zone> = Map.of_pairs([("drive", Zone { right: 0.5 })])
const rests = [Rest { place: Place { anchor: :bottom_left }, width: 40.0, height: 40.0 }]

type Event =
  | down(finger: Int, x: F64, y: F64)
  | move(finger: Int, x: F64, y: F64)
  | up(finger: Int)
  | lost_focus
  | chose_hand(Hand)

const recording: List<(Text, Event)> = [
  ("A heel rests in the corner", :down(0, 30.0, 365.0)),
  ("A thumb lands in the zone", :down(1, 210.0, 250.0)),
  ("It pushes forward", :move(1, 210.0, 205.0)),
  ("It overshoots to the right", :move(1, 400.0, 150.0)),
  ("The other thumb lands", :down(2, 660.0, 330.0)),
  ("It rolls to the next button", :move(2, 745.0, 295.0)),
  ("It lifts", :up(2)),
  ("It lands on the pad", :down(2, 680.0, 62.0)),
  ("The player changes hands", :chose_hand(:left)),
  ("A call comes in", :lost_focus),
]

fn handle(edit controls: Controls, event: Event) {
  match event {
    :down(finger, x, y) => controls.touch(finger, x, y)
    :move(finger, x, y) => controls.move(finger, x, y)
    :up(finger) => controls.lift(finger)
    :lost_focus => controls.cancel_all()
    :chose_hand(hand) => controls.set_hand(hand)
  }
}

// Returns the commands for the rover.
fn drive(edit controls: Controls) -> List<Text> {
  tilt = controls.tilt("drive")
  var commands: List<Text> = ["speed {tilt.y.to_fixed(2)}", "turn {tilt.x.to_fixed(2)}"]
  for change in controls.take_changes() {
    commands.push(match change {
      :pressed(:button(name)) => "{name} on"
      :released(:button(name), _) => "{name} off"
      :pressed(:pad(_, direction)) => "pan {direction.name}"
      :released(:pad(_, direction), _) => "stop {direction.name}"
    })
  }

  commands
}

fn play() -> List<Frame> {
  var controls = Controls(layout, phone), frames = List<Frame>()
  controls.set_zones(zones)
  controls.set_rests(rests)
  for (caption, event) in recording {
    handle(edit controls, event)
    commands = drive(edit controls).join(", ")
    frames.push(Frame {
      caption,
      commands,
      zones: controls.zone_hints(),
      rests: controls.rest_hints(),
      shapes: controls.shapes(),
    })
  }

  frames
}

fn main() -> u8 {
  match Env.args() {
    [] => for frame in play() { Console.print("{frame.caption.pad_end(30)}{frame.commands}") }
    ["--svg"] => Console.print(film_strip(play(), phone).text())
    else => {
      Log.line("the only option is --svg")
      return 2
    }
  }

  0
}
