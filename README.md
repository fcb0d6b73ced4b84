# thumbs
This Stet package is for steering a game or a toy rover on a touchscreen, where people can't feel where the controls are. It makes sticks, direction pads and buttons out of bare glass. You lay them out in millimeters and pass in touches, and it gives back stick values, button changes and the shapes to draw. It uses no ports, so it works with any source of touches and any way of drawing.

Add it to your project with `stet add DIR local/thumbs`, where DIR is this folder.

## A first example
This program drives a toy rover with a stick and two buttons. It uses four ideas:
- A control's **face** is the circle where it's laid out.
- A thumb can **roll** between the buttons of one group, which means that it slides from one to the next without lifting.
- A **zone** is a larger area in which a thumb gets a control without looking.
- A **rest** is an area where the heel of a hand can lie without working any control.

```stet
import local/thumbs { Controls, Place, Rest, Screen, Zone }

fn main() {
  layout = [
    thumbs.stick("drive", Place { anchor: :bottom_left, x: 24.0, y: 32.0 }),
    thumbs.button("horn", Place { anchor: :bottom_right, x: 29.0, y: 11.0 }, group: "actions"),
    thumbs.button("lamp", Place { anchor: :bottom_right, x: 14.0, y: 17.0 }, group: "actions"),
  ]

  var controls = Controls(layout, Screen { width: 840.0, height: 390.0, pixels_per_mm: 6.0 })

  // The stick answers anywhere in the left half, apart from the corner where the hand lies.
  // A face beats a rest, so the stick is high enough to be clear of that corner.
  controls.set_zones(Map.of_pairs([("drive", Zone { right: 0.5 })]))
  controls.set_rests([Rest { place: Place { anchor: :bottom_left }, width: 40.0, height: 40.0 }])

  // Pass on each touch as it comes, with its finger's id and its position in pixels.
  controls.touch(0, 30.0, 365.0)  // The heel of the hand rests, and gets nothing.
  controls.touch(1, 210.0, 250.0)  // The stick centers itself here,
  controls.move(1, 210.0, 150.0)  // and is pushed all the way forward.
  controls.touch(2, 660.0, 330.0)  // The other thumb lands on the horn,
  controls.move(2, 745.0, 295.0)  // and rolls onto the lamp.
  controls.lift(2)

  // On each frame, read the sticks, take the changes and draw `controls.shapes()`.
  Console.print("speed {controls.tilt("drive").y}")
  for change in controls.take_changes() {
    match change {
      :pressed(:button(name)) => Console.print("{name} on")
      :released(:button(name), _) => Console.print("{name} off")
      :pressed(:pad(_, _)) | :released(:pad(_, _), _) => {}
    }
  }

  // Do this whenever the device turns. Do it when the app loses the focus too, since it may never
  // hear that the fingers lifted.
  controls.cancel_all()
}
```

That prints `speed 1`, `horn on`, `horn off`, `lamp on` and `lamp off`.

**Cancel every touch whenever the device turns,** by calling `cancel_all()`, whatever the screen's size and insets. The package can't see every turn, since a half turn, or any turn of a square screen, keeps the width and height. Otherwise a still thumb can seem to jump across the glass, and **drive the rover flat out** or press another button.

The folder demo/ has a longer program to start from. Build it with `stet build demo/main.stet -o tmp/demo`. Then `tmp/demo` prints what a rover is told at each step of a short drive, and `tmp/demo --svg > tmp/drive.svg` draws the screen at each step, with the stick's zone in blue and the rest in mauve.

## Laying out
Each control has a name of its own, a `Place`, a `diameter`, and a `reach`, which is how far outside its face a finger can land and still get it. All lengths are in millimeters. A stick's value is its **tilt**, whose length grows from 0 to 1 as the thumb moves out to the rim. A stick or a pad has a **dead zone** around its center, in which a thumb starts nothing.

| Control | Diameter | Reach | Options, with the default first |
|-|-|-|-|
| `stick` | 24 | 25, or 6 if it's `:fixed` | `centering`: `:dragged` centers where the thumb lands and follows an overshoot, `:floating` does only the first, and `:fixed` does neither. `dead_zone`: 0.1 of the radius |
| `pad` | 26 | 6 | `ways`: `:eight`, where a diagonal presses two directions, or `:four`. `dead_zone`: 0.2 of the radius |
| `button` | 13 | 4 | `group`: none, or a name. A thumb can roll between the buttons of one group |

- A `Place` puts the center `x` and `y` inward from an anchor, which is a corner, the middle of an edge or the center. From a middle, they go rightward and downward.
- Where controls overlap, the later in the layout is drawn on top and gets the touch. So list a button after the pad that it lies on. A stick counts where it's laid out, wherever it has floated.
- If you give a `:fixed` stick a `reach`, keep it small, since it tilts at once toward wherever it's touched.
- A `Screen` is in the same pixels as your touches, with (0, 0) at the top left. On a phone there are about 6 points, dp or CSS pixels to the millimeter. Give it `insets` to keep clear of a notch.
- Write the layout for the right hand. For `:left`, the places are mirrored and the directions aren't. A place with `is_mirrored: false` stays put. Mirroring swaps a pair of separate left and right buttons, so steer with a pad or a stick.

## Zones and rests
A zone is a rectangle whose `left`, `top`, `right` and `bottom` are shares, from 0 to 1, of the usable glass, which is the screen less its insets. An edge that you leave out is the glass's own, so `Zone { right: 0.5 }` is the left half. A zone replaces its control's reach, though the face still counts, and it's mirrored when its control is.

**A pad or a fixed stick with a zone acts at once, however far away the finger lands.** A stray touch across the screen can mean full tilt, so give a large zone to a floating or dragged stick.

A rest has a `width` and a `height` in millimeters, and its center is at a `Place`. It's mirrored like a control, but never moved in from an edge. Zones and rests both include their edges.

Zones and rests last until you set them again, even through `set_layout`. A zone belongs to whichever control has its name, and does nothing while there's none, so set the zones again if you switch to a layout that uses a name for something else.

## Landing and rolling
A finger gets its control when it lands, by the first of these steps that applies:
1. On any control's face, it gets the topmost. So keep the faces away from where the heel lies.
2. On a rest, it gets nothing, and is resting until its touch ends.
3. In reach of controls that have no zone, it gets the nearest. That's measured from the center in each control's own radii, and the later in the layout wins a tie.
4. In any zones, it gets the control that's latest in the layout.

If that choice is another finger's stick or pad, or if no step applies, the finger gets nothing.

After that, a move changes what a finger owns only by a roll. A thumb on a button takes those same steps among the buttons of its group, ignoring rests. It rolls onto the one that they choose if that's under 85% as many radii away as the one that it holds, unless a layout change has ended its rolls.

## Trim
A **trim** straightens a rover that pulls to one side. It's a number from -0.25 to 0.25 that's added to a stick's x. A positive one steers to the right, forward or backward and for either hand. It shows in `tilt` at once, and doesn't move the knob.

```stet
// This rover curves to the left.
controls.set_trim("drive", 0.1)
controls.touch(1, 210.0, 250.0)
controls.move(1, 210.0, 210.4)  // Half speed straight ahead now reads (0.1, 0.5).

// A button's press nudges it. Clamp the sum, since a trim that's past either end is refused.
controls.set_trim("drive", (controls.trim("drive") + 0.01).clamp(-0.25, 0.25))
```

**A trim grows with the push,** which is what the stick would read with no trim. At half tilt or more, all of the trim is added. Below that it's added in proportion: half of it at a push of 0.25, and a fifth at 0.1. So a push straight left or right never reads the other way, and a stick that isn't pushed reads zero. If the sum is past full tilt, both axes shrink alike, so the trim still steers at full speed.

A trim can strengthen or weaken x, or reverse it in a push that's mostly forward or backward. So a rover that mixes x into its wheel speeds may turn a wheel faster.

A trim lasts until you set it again. Like a zone, it belongs to whichever stick has its name, and does nothing while there's none.

## Changing the layout
You can set a new layout, screen or hand at any time, even while fingers are down. Such a layout change **disturbs** each control that it moves or alters, and a screen of a new width or height disturbs them all.
- A held button or pad that's disturbed is released.
- A held stick that's disturbed is **stopped**. It stays with its thumb, and reads zero however that thumb moves and whatever layout follows. **The user has to lift and land again to steer.**

Any other control is left as it was, so a new inset or a change of hands disturbs only the controls that it moves. Adding, removing, changing or moving a zone or a rest disturbs no control, so you can reshape them in mid-drive.

Once a layout change adds, removes, disturbs or reorders any buttons of a finger's group, or adds, removes, changes or moves one of their zones, **that finger rolls no more until it lands again,** even if the change is undone. So a button can't fire by appearing beside it. Its own button stays down, unless the change disturbed that one. A zone that's its own mirror image doesn't move when the hand changes.

**A move of less than 0.001 pixels can go unnoticed,** so that rounding disturbs nothing. The control or the zone then stays just where it lay, so a run of such moves adds up and is noticed.

## Using `Controls`
| Call | What it does |
|-|-|
| `Controls(layout, screen, hand)` | Starts with no fingers down. The hand is `:right` if you leave it out. |
| `touch(finger, x, y)`, `move(finger, x, y)`, `lift(finger)`, `cancel(finger)` | Pass on a touch. If a finger lands while it's already down, its earlier touch is canceled. |
| `cancel_all()` | Cancels every touch. Call it whenever the device turns or the app loses the focus. |
| `set_layout(layout)`, `set_screen(screen)`, `set_hand(hand)` | Change the layout, even while fingers are down. |
| `set_zones(zones)`, `set_rests(rests)` | Replace all the zones, as a Map from controls' names, or all the rests. There are none at first. |
| `set_trim(name, trim)`, `trim(name)` | Replace one stick's trim, or ask what it is. It's 0 at first. |
| `tilt(name)` | A stick's value, trim included, with x rightward, **y upward** and a length of at most 1. It's zero if there's no such stick. |
| `take_changes()` | The presses and releases since the last call. They pile up until you take them, and one event's releases come before its presses. A release says why: `:lifted`, `:moved`, `:canceled` or `:layout_changed`. |
| `is_down(:button(name))`, `is_down(:pad(name, :up))` | Whether it's down now. |
| `owned_by(finger)` | The finger's control, or none. |
| `is_resting(finger)` | Whether it landed to rest, which lasts until its touch ends. A finger that owns nothing and isn't resting is free for something else, such as a camera. |
| `shapes()` | Circles and triangles in pixels, from back to front. Each names its control and its part, and says whether to light it up. |
| `zone_hints()`, `rest_hints()` | Each zone with its control's name, in the layout's order, and each rest in the order given, as rectangles in pixels. A rest may hang over the screen's edge. |

NOTES.md has the finer rules.

## What's proved
These rules hold after any sequence of calls. proved.stet has the same headings, and gives the laws behind each or says where they are.

### Pressing and letting go
- **Every press gets exactly one release,** and `take_changes` gives each change once, in order. When a lift, a cancel, a move or a layout change releases a button, the release says so, and that call doesn't press it again.
- **Letting go stops everything.** Once every finger has lifted or been canceled, nothing is down and each stick reads zero. Only a finger that lands or moves presses a button or pushes a stick.

### Which control a finger gets
- **Fingers get controls just as "Landing and rolling" says.** So a control with a zone is only got from inside that zone or on its face, and a thumb that has landed doesn't roll without moving.
- **A finger keeps its stick** until its own touch ends, or the layout no longer has a stick of that name. No other finger can take it or change what it reads.
- **A resting finger owns, presses and steers nothing,** and never keeps a thumb from a control.

### Sticks and pads
- **A stick reads zero in its dead zone,** whatever its trim, and a pad presses no new direction there. A floating or dragged stick reads zero at the moment that it's touched.
- **Left is still left, for either hand.** Apart from its trim, a stick never reads away from the thumb on either axis, and a pad presses a direction only if the thumb is on that side of its center. Once the thumb is 0.001 pixels past the dead zone in a direction, a stick that isn't stopped is pushed that way. A pad presses it too, if the thumb is at least twice as far that way as sideways.
- **A stick never reads NaN or past full tilt,** even by rounding. A pad never presses two opposite directions, and a four-way pad presses just one at a time.

### Trims
- **A trim is added to a pushed stick's x,** in full from half tilt and in proportion to the push below that. A sum that's past full tilt reads as full tilt in its direction, to within 1e-12. A trim of 0 changes nothing.
- **A trim only steers.** A push straight left or right, of 1e-30 or more, still reads that way. A trim never moves a stick that isn't pushed, and never strengthens or reverses y. Setting one affects no finger, button or other stick.

### Layout changes
- **Whatever you set lasts until you set it again,** and no finger goes on with a control's old size or settings. Controls and zones are placed from the latest settings, and changing hands mirrors the controls that don't opt out, both to within 0.001 pixels.
- **A layout change starts nothing.** Nothing is down that wasn't already, and each stick reads as it did or reads zero. At its next move, a thumb rolls onto no button that it wouldn't have anyway.
- **What's left as it was isn't disturbed,** if the screen keeps its width and height. A control that has the same settings, and whose place is still where it lay to within rounding, keeps its fingers and reads as it did. A new screen or hand that leaves a whole group and its zones like that doesn't end its rolls. Setting zones or rests disturbs no control.
- **What's changed is disturbed.** A control that a new screen or hand moves by 0.001 pixels or more, across or down, is released or stopped. A stopped stick reads zero for as long as that touch has it. A change to a group or its zones ends the rolls in it, unless it's a move that's too small to notice.

The proofs take the claims of Stet's standard library as given, and stop at the package's methods. They can't tell whether your app passes on every lift, or whether the phone has turned under a still thumb.

## What's only tested
- Turning your layout into pixels is only tested. That covers each control's size, its reach and its place for the right hand, and where a zone or a rest lies for either hand. **The proofs start from those circles and rectangles.**
- Tests show that the rounding in those positions is small enough that a control or a zone which doesn't really move counts as left as it was. They compare random screens, up to nearly a billion pixels wide, with exact arithmetic.
- How far a thumb tilts a stick between zero and full is only tested, and so are its exact angle and how far an overshoot drags its center. The proofs measure the thumb from wherever that center has got to.
- Just where a pad's sectors end is only tested, and so is how far a held direction lasts into the next sector or the dead zone.
- Tests show that releases are reported before presses, and that a finger that lands twice releases as `:canceled`.
- They also cover the options and defaults of `stick`, `pad` and `button`, the shapes, the hints for zones and rests, and the wording of the failures.
- They check that the first example prints what it says, and that a heel rests anywhere on its rest or the demo's.

Besides examples, random sessions on random layouts are compared with tests/model.tests, a plain version that shares no code with the package. Nothing has been tried on a real touchscreen.

## What's checked as it runs
A layout with a repeated name fails with `DuplicateName`. A position that's NaN, infinite or over a billion pixels away fails with `BadPosition`. A zone with an edge outside 0 to 1, or without a positive width and height, fails with `BadZone`, and a rest without them fails with `BadRest`. A trim that's NaN or outside -0.25 to 0.25 fails with `BadTrim`. None of those failures changes anything. Other sizes have ranged types, so a negative diameter or a density of zero panics where it's written. Check one that comes from outside first, as in `thumbs.Density.of(x)`.
