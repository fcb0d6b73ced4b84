#!/bin/sh
# Callers copy README.md's first example, so this runs it, with more steps at the end of its main.
set -eu
mkdir -p tmp
program=tmp/readme_example.stet
printed=tmp/readme_example.txt
trap 'rm -f "$program" "$printed"' EXIT

awk '/^```stet/ { is_in = 1; next } is_in && /^}/ { exit } is_in' README.md |
  sed 's,local/thumbs,thumbs,' > "$program"
cat >> "$program" <<'END'

  controls.touch(0, 110.0, 320.0)
  controls.touch(1, 210.0, 250.0)
  Console.print("heel rests: {controls.is_resting(0)}")
  Console.print("thumb drives: {controls.owned_by(1) == "drive"}")
  controls.move(0, 110.0, 350.0)
  Console.print("heel slips: {controls.tilt("drive").x} {controls.tilt("drive").y}")
  controls.move(1, 210.0, 150.0)
  Console.print("thumb pushes: {controls.tilt("drive").x} {controls.tilt("drive").y}")
  controls.touch(2, 120.0, 270.0)
  Console.print("corner rests: {controls.is_resting(2)}")

  var misses = 0
  for hand in thumbs.Hand.all {
    controls.set_hand(hand)
    for rest in controls.rest_hints() {
      for x in 0..=840 {
        for y in 0..=390 {
          if rest.left <= F64(x) <= rest.right and rest.top <= F64(y) <= rest.bottom {
            controls.touch(0, F64(x), F64(y))
            if not controls.is_resting(0) { misses += 1 }
          }
        }
      }
    }
  }

  Console.print("pixels of a rest where a heel doesn't rest: {misses}")
}
END

stet run "$program" > "$printed"
diff - "$printed" <<'END'
speed 1
horn on
horn off
lamp on
lamp off
heel rests: true
thumb drives: true
heel slips: 0 0
thumb pushes: 0 1
corner rests: true
pixels of a rest where a heel doesn't rest: 0
END
