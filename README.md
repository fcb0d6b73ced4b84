# thumbs
A Stet package that makes sticks, direction pads and buttons out of bare glass. You lay them out in millimeters and pass in touches. It gives back stick values, button changes and the shapes to draw. It uses no ports, so it works with any source of touches and any way of drawing.

Add it to your project with `stet add DIR local/thumbs`, where DIR is this folder.

```stet
import local/thumbs { Controls, Place, Rest, Screen, Zone }

fn main() {
  layout = [
    thumbs.stick("drive", Place { anchor: :bottom_left, x: 24.0, y: 32.0 }),
    thumbs.button("horn", Place { anchor: :bottom_right, x: 29.0, y: 11.0 }, group: "actions"),
    thumbs.button("lamp", Place { anchor: :bottom_right, x: 14.0, y: 17.0 }, group: "actions"),
  ]

  var controls = Controls(layout, Screen { width: 840.0, height: 390.0, pixels_per_mm: 6.0 })

  // The stick answers anywhere in the left half, apart from the corner where the hand lies.
  // A face beats a rest, so the stick is high enough to be clear of that corner.
  controls.set_zones(Map.of_pairs([("drive", Zone { right: 0.5 })]))
  controls.set_rests([Rest { place: Place { anchor: :bottom_left }, width: 40.0, height: 40.0 }])

  // Pass on each touch as it comes, with its finger's id and its position in pixels.
  controls.touch(0, 30.0, 365.0)  // The heel of the hand rests, and gets nothing.
  controls.touch(1, 210.0, 250.0)  // The stick centers itself here,
  controls.move(1, 210.0, 150.0)  // and is pushed all the way forward.
  controls.touch(2, 660.0, 330.0)  // The other thumb lands on the horn,
  controls.move(2, 745.0, 295.0)  // and rolls onto the lamp.
  controls.lift(2)

  // On each frame, read the sticks, take the changes and draw `controls.shapes()`.
  Console.print("speed {controls.tilt("drive").y}")
  for change in controls.take_changes() {
    match change {
      :pressed(:button(name)) => Console.print("{name} on")
      :released(:button(name), _) => Console.print("{name} off")
      :pressed(:pad(_, _)) | :released(:pad(_, _), _) => {}
    }
  }

  // Do this whenever the device turns. Do it when the app loses the focus too, since it may never
  // hear that the fingers lifted.
  controls.cancel_all()
}
```

That prints `speed 1`, `horn on`, `horn off`, `lamp on` and `lamp off`.

**Cancel every touch whenever the device turns,** by calling `cancel_all()`, whatever the screen's size and insets. The package can't see every turn, since a half turn, or any turn of a square screen, keeps the width and height. Otherwise a still thumb can seem to jump across the glass, and **drive the rover flat out** or press another button.

demo/ is a longer program to start from. Build it with `stet build demo/main.stet -o tmp/demo`. Then `tmp/demo` prints what a rover is told at each step of a short drive, and `tmp/demo --svg > tmp/drive.svg` draws the screen at each step, with the stick's zone in blue and the rest in mauve.

## Laying out
Each control has a name of its own, a `Place`, a `diameter`, and a `reach`, which is how far outside the rim a finger can land and still get it. All lengths are in millimeters.

| Control | Diameter | Reach | Options, with the default first |
|-|-|-|-|
| `stick` | 24 | 25, or 6 if it's `:fixed` | `centering`: `:dragged` centers where the thumb lands and follows an overshoot, `:floating` does only the first, and `:fixed` does neither. `dead_zone`: 0.1 of the radius |
| `pad` | 26 | 6 | `ways`: `:eight`, where a diagonal presses two directions, or `:four`. `dead_zone`: 0.2 of the radius |
| `button` | 13 | 4 | `group`: none, or a name. A thumb can roll between the buttons of one group |

- A `Place` puts the center `x` and `y` inward from an anchor, which is a corner, the middle of an edge or the center. From a middle, they go rightward and downward.
- Where controls overlap, the later in the layout is drawn on top and gets the touch. So list a button after the pad that it lies on. A stick counts where it's laid out, wherever it has floated.
- If you give a `:fixed` stick a `reach`, keep it small, since it tilts at once toward wherever it's touched.
- A `Screen` is in the same pixels as your touches, with (0, 0) at the top left. On a phone there are about 6 points, dp or CSS pixels to the millimeter. Give it `insets` to keep clear of a notch.
- Write the layout for the right hand. For `:left`, the places are mirrored and the directions aren't. A place with `is_mirrored: false` stays put. Mirroring swaps a pair of separate left and right buttons, so steer with a pad or a stick.

## Zones and rests
A **zone** lets a thumb land without looking. It's a rectangle whose `left`, `top`, `right` and `bottom` are shares, from 0 to 1, of the usable glass, which is the screen less its insets. An edge that you leave out is the glass's own, so `Zone { right: 0.5 }` is the left half. A zone replaces its control's reach, though the face still counts, and it's mirrored when its control is.

**A pad or a fixed stick with a zone acts at once, however far away the finger lands.** A stray touch across the screen can mean full tilt, so give a large zone to a floating or dragged stick.

A **rest** is where the heel of a hand can lie. It has a `width` and a `height` in millimeters, and its center is at a `Place`. It's mirrored like a control, but never moved in from an edge.

Both include their edges. A finger that lands takes the first of these that applies:
1. On any control's face, it gets the topmost. So keep the faces away from where the heel lies.
2. On a rest, it gets nothing, and is resting.
3. In reach of controls that have no zone, it gets the nearest.
4. In any zones, it gets the control that's latest in the layout.

Zones and rests last until you set them again, even through `set_layout`. A zone belongs to whichever control has its name, and does nothing while there's none, so set the zones again if you switch to a layout that uses a name for something else.

## Trim
A **trim** straightens a rover that pulls to one side. It's a number from -0.25 to 0.25 that's added to a stick's x. A positive one steers to the right, forward or backward and for either hand. It shows in `tilt` at once, and doesn't move the knob.

```stet
// This rover curves to the left.
controls.set_trim("drive", 0.1)
controls.touch(1, 210.0, 250.0)
controls.move(1, 210.0, 210.4)  // Half speed straight ahead now reads (0.1, 0.5).

// A button's press nudges it. Clamp the sum, since a trim that's past either end is refused.
controls.set_trim("drive", (controls.trim("drive") + 0.01).clamp(-0.25, 0.25))
```

**A trim grows with the push,** which is the length of what the stick would read with no trim. At half tilt or more, all of it is added. Below that it's added in proportion: half of it at a push of 0.25, and a fifth at 0.1. So a push straight left or right never reads the other way, and a stick that's let go, stopped or in its dead zone reads zero. If the sum is past full tilt, both axes shrink alike, so the trim still steers at full speed.

A trim lasts until you set it again. Like a zone, it belongs to whichever stick has its name, and does nothing while there's none.

## Using `Controls`
| Call | What it does |
|-|-|
| `Controls(layout, screen, hand)` | Starts with no fingers down. The hand is `:right` if you leave it out. |
| `touch(finger, x, y)`, `move(finger, x, y)`, `lift(finger)`, `cancel(finger)` | Pass on a touch. |
| `cancel_all()` | Cancels every touch. Call it whenever the device turns or the app loses the focus. |
| `set_layout(layout)`, `set_screen(screen)`, `set_hand(hand)` | Change the layout, even while fingers are down. |
| `set_zones(zones)`, `set_rests(rests)` | Replace all the zones, as a Map from controls' names, or all the rests. There are none at first. |
| `set_trim(name, trim)`, `trim(name)` | Replace one stick's trim, or ask what it is. It's 0 at first. |
| `tilt(name)` | A stick's value, trim included, with x rightward, **y upward** and a length of at most 1. It's zero if there's no such stick. |
| `take_changes()` | The presses and releases since the last call. They pile up until you take them. A release says why: `:lifted`, `:moved`, `:canceled` or `:layout_changed`. |
| `is_down(:button(name))`, `is_down(:pad(name, :up))` | Whether it's down now. |
| `owned_by(finger)` | The finger's control, or none. |
| `is_resting(finger)` | Whether it landed to rest, which lasts until its touch ends. A finger that owns nothing and isn't resting is free for something else, such as a camera. |
| `shapes()` | Circles and triangles in pixels, from back to front. Each names its control and its part, and says whether to light it up. |
| `zone_hints()`, `rest_hints()` | Each zone with its control's name, in the layout's order, and each rest in the order given, as rectangles in pixels. A rest may hang over the screen's edge. |

When the layout changes, a control that's just as it was, on a screen of the same width and height, isn't disturbed. So a new inset or a change of hands disturbs only the controls that it moves. Any other button or pad is released. Any other stick is stopped: it stays with its thumb, and reads zero however that thumb moves and whatever layout follows. **The user has to lift and land again to steer.**

**A move of less than 0.001 pixels can go unnoticed,** so that rounding disturbs nothing. The control or the zone then stays just where it lay, so a run of such moves adds up and is noticed.

Adding, removing, changing or moving a zone or a rest disturbs no control, so you can reshape them in mid-drive.

Once a layout change adds, removes, disturbs or reorders any buttons of a finger's group, or adds, removes, changes or moves one of their zones, **that finger rolls no more until it lands again,** so a button can't fire by appearing beside it. Its own button stays down, unless the change disturbed that one. A zone that's its own mirror image doesn't move when the hand changes. NOTES.md has the finer rules.

## What's proved
These hold after any sequence of calls.

### Pressing and letting go
- **Every press gets exactly one release.** Each button's changes go press, release, press, release, and `take_changes` gives each of them once, in order.
- **Letting go stops everything.** A button is down only while a finger holds it. Once every finger has lifted or been canceled, each press has had its release and each stick reads zero.
- **A release says why:** a lift, a cancel, a move or a layout change. None of those releases a button only to press it again.
- **Only a finger that lands or moves presses a button or pushes a stick.**

### Which control a finger gets
- **A landing follows the four steps under "Zones and rests",** so it never gets a control that's under the face that it's on. "Nearest" is measured from the center in each control's own radii, and the later wins a tie. If the choice is another finger's stick or pad, it gets nothing.
- **A finger keeps its stick** until its own touch ends, or the layout no longer has that stick. No other finger can take it or change what it reads.
- **A resting finger owns, presses and steers nothing,** and rests until its own touch ends. A thumb gets the same control as it would without that finger.
- **A control with a zone is only got from inside that zone or on its face,** whether by a landing or a roll.
- **A thumb rolls when another button of its group is clearly nearer,** unless a layout change has ended its rolls. That's the button that a landing would choose from the group, ignoring rests, if it's under 85% as many radii away as the held one. No other move changes what a finger owns, and a thumb that has landed doesn't roll without moving.

### Sticks and pads
- **A floating or dragged stick reads zero** at the moment that it's touched.
- **A thumb in a dead zone starts nothing.** A stick reads zero there, whatever its trim, and a pad presses no new direction.
- **A stick never reads past full tilt,** with any trim, even by rounding. It never reads NaN.
- **Left is still left on a stick,** for either hand. Before the trim is added, neither axis reads away from the thumb. Unless the stick is stopped, each reads toward the thumb once that's 0.001 pixels past the dead zone along that axis.
- **Left is still left on a pad.** It presses a direction only if the thumb is on that side of its center. It always does if the thumb is 0.001 pixels past the dead zone that way, and at least twice as far that way as sideways.
- **A pad never presses two opposite directions,** and a four-way pad presses just one at a time.

### Trims
- **A trim is added to a pushed stick's x:** all of it at half tilt or more, and in proportion to the push below that. If the sum is past full tilt, the stick reads full tilt in the sum's direction, to within 1e-12 on each axis.
- **A push straight left or right reads that way, whatever the trim.** That's proved for any push of 1e-30 or more. Up to half tilt in any direction, a trim changes x by at most half the push, to within 1e-12.
- **A trim never moves a stick that the thumb isn't pushing, and never strengthens or reverses y.** It can strengthen x, or reverse it in a push that's mostly forward or backward, so a rover that mixes x into its wheel speeds may turn a wheel faster.
- **With a trim of 0,** a stick reads exactly what the thumb alone makes it.
- **Setting a trim disturbs nothing else.** Fingers keep their controls and their rolls, other sticks read as they did, and nothing is pressed or released.

### Layout changes
- **The layout, the zones, the rests, the trims, the screen and the hand each last** until they're set again. Controls and zones are always placed from the latest, to within 0.0004 pixels across and down, and no finger goes on with a control's old size or settings.
- **A layout change starts nothing.** Nothing is down that wasn't already, and each stick reads as it did or reads zero. At its next move, a thumb rolls onto no button that it wouldn't have anyway.
- **A control that's left as it was isn't disturbed,** if the screen keeps its width and height. It keeps its fingers, reads as it did, and is neither released nor pressed. Its new place can be up to 0.0003 pixels, across and down, from where it lay.
- **A new screen or hand that leaves a thumb's whole group as it was doesn't end its rolls.** That too needs the same width and height, and it includes the group's zones, whose edges get the same 0.0003 pixels.
- **A control that a new screen or hand moves by 0.001 pixels or more, across or down, is disturbed.**
- **A held stick that's disturbed reads zero** for as long as that touch has it, through any moves and later layouts. The next touch steers as usual.
- **A change to a thumb's group, or to that group's zones, ends its rolls** until it lands again, unless it's a move that's too small to notice.
- **Setting zones or rests disturbs no control.** Fingers keep their controls, sticks read as they did, and nothing is pressed or released.
- **Changing hands mirrors the controls** across the usable glass, apart from those that opt out, and keeps their heights, both to within 0.001 pixels. Their sizes and settings stay the same.

The proofs take the claims of Stet's standard library as given, and stop at the package's methods. They can't tell whether your app passes on every lift, or whether the phone has turned under a still thumb.

## What's only tested
- Turning your layout into pixels: each control's size, its reach and its place for the right hand, and where a zone or a rest lies for either hand. **The proofs start from those circles and rectangles.**
- That the rounding in those positions is under 0.0003 pixels, so that a control or a zone which an inset or a change of hands doesn't move counts as left as it was. Random screens, up to nearly a billion pixels wide, are compared with exact arithmetic.
- That `stick`, `pad` and `button` pass on your options, and their defaults.
- How far a thumb tilts a stick between zero and full, its exact angle, and how far an overshoot drags its center. The proofs measure the thumb from wherever that center has got to.
- Just where a pad's sectors end, and how far a held direction lasts into the next sector or the dead zone.
- That releases are reported before presses, and that a finger that lands twice releases as `:canceled`.
- The shapes, and the hints for zones and rests.
- That the first example prints what it says, and that a heel rests anywhere on its rest or the demo's.

Besides examples, random sessions on random layouts are compared with tests/model.tests, a plain version that shares no code with the package. Nothing has been tried on a real touchscreen.

## What's checked as it runs
A layout with a repeated name fails with `DuplicateName`. A position that's NaN, infinite or over a billion pixels away fails with `BadPosition`. A zone with an edge outside 0 to 1, or without a positive width and height, fails with `BadZone`, and a rest without them fails with `BadRest`. A trim that's NaN or outside -0.25 to 0.25 fails with `BadTrim`. None of those failures changes anything. Other sizes have ranged types, so a negative diameter or a density of zero panics where it's written. Check one that comes from outside first, as in `thumbs.Density.of(x)`.
