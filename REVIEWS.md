# Reviews

## 2027-01-09, at 95dfcec
One bug was found. Cases use the README's layout with no zones or rests. Unless they say otherwise, the screen is 840 by 390 at 6 pixels to the millimeter, for the right hand.

### Bug: for the left hand, an inset on the far side stops a stick or releases a button
Each of these is for `:left`, at 6.3 pixels to the millimeter, and starts with no insets.

| Screen | Input | Right answer | What it did |
|-|-|-|-|
| 840 by 390 | `touch(1, 689, 264)` and `move(1, 689, 164)`, so drive reads (0, 1). Then `set_screen` with a left inset of 47.6 | Drive still reads (0, 1) | It reads (0, 0), and still does after `move(1, 689, 160)`. The driver has to lift and land again |
| 640 by 360 | `touch(1, 88, 253)` presses lamp. Then `set_screen` with a right inset of 48 | Lamp stays down, and no change is reported | Lamp is released as `:layout_changed`, and the finger owns nothing |
| 640 by 360 | `touch(1, 183, 291)` presses horn. Then that same inset, and `move(1, 88, 253)` | The thumb rolls onto lamp | Horn stays down, and lamp isn't pressed |

The inset is on the side that the control isn't measured from, so it leaves drive at (688.8, 264) and lamp at (88.2, 252.9). Rule 9 of NOTES.md says that such a control isn't disturbed, and README.md says that "a new inset disturbs only the controls that it moves". The mirror image of each case, for the right hand, gives the right answer. A navigation bar that appears in mid-drive is enough to cause it.

It depends on the numbers. On the first screen, with left insets of 1 to 100 device pixels at 2.625 to the dp, 38 of the 100 stopped the stick. It also happens at 6 pixels to the millimeter, as on 640 by 360 with a left inset of 48.3. The right hand isn't wholly spared: on a screen 2400 / 2.625 wide, 11 of 200 equal left and right insets stopped a stick that's anchored at `:bottom`.

### For the owner to decide
These follow the written rules, but could hurt a user. The worst is first.
1. **A half turn can drive the rover flat out, even when the app passes on a new `Screen`.** On 390 by 840, with insets of 48 at the top and the bottom, a thumb lands at (100, 672) and keeps still. The phone is turned over, the top inset becomes 24, and that thumb is now at (290, 168). Drive reads (0.35, 0.94). Rule 6 is against that, but rule 9 spares the stick, and the package can't tell the turn from a status bar. README.md asked for `cancel_all()` only if the `Screen` stays the same. Is it enough to ask for it on every half turn?
2. **A trim turns the rover against a gentle push.** With a trim of 0.25, a thumb 7 pixels left of center reads 0, and at 8 it reads 0.24 to the *right*. It has to go 23.4 pixels to read left at all, and full left is only -0.75. With `dead_zone: 0.0`, a tremor of 0.1 pixels to the left reads 0.25 to the right, so there a tremor does turn a parked rover. This bears on the first open question in NOTES.md.
3. **A lost lift leaves the rover driving.** If the next touch has a new id, as a browser's may, landing on the stick and lifting doesn't free it. It goes on reading (0, 1) until the app cancels the old touch.
4. **A zone can make a near miss press the wrong button.** With the right half as horn's zone, a landing at (704, 309), 2 pixels off horn's rim and 17 off lamp's, presses lamp.
5. **A thumb can press a button that it can't see.** With a 20 mm button that has no group drawn over lamp, a roll from horn onto it presses lamp.
6. **A stick that's touched by an edge can't be pushed that way.** A thumb that lands at (144, 385) and pulls back to the edge reads zero.
7. **Sliding off doesn't call a button off.** A finger that presses lamp and lifts at (756, 0) releases it as `:lifted`.
8. **A zoned pad acts from anywhere.** With the whole glass as its zone, a landing at (0, 0) presses a central pad's left and up.

The tickets settled 4 to 8 already, and they're listed only because the documents name them.

### What was tried
All of it was from a separate program that added the package with `stet add`.
- The README's first example prints what it says. The demo runs, and its SVG is well formed.
- A million pushes were built from a known reading, with any angle, trim and hand and many densities. The worst error was 1e-14.
- 20,000 random sessions of 100 calls used the ends of every range: no glass, infinite rests, extreme finger ids, and empty or odd names. There was no panic, NaN, unpaired press or reading past full tilt.
- Insets were changed under a held control, over many widths and densities and for both hands, which found the bug.
- With 10,000 buttons tied at one spot the latest wins, `set_layout` takes 41 ms and a move takes 0.2 ms. Ten million taps take ten times as long as a million, 1.8 s.
- Two roundings seem harmless. A landing at x = 462 misses `Zone { left: 0.55 }`, whose edge comes out a hair further. The README's nudges, up to the limit and back, leave a trim that prints as -0.00.

Nothing was tried on a real touchscreen.

## 2027-01-09, second review, at a4307de
One small bug was found, and the inset bug above is still there. Cases use the same layout and screen as above, unless they say otherwise.

### Bug: changing hands ends a thumb's rolls in a group that it doesn't move
The screen is 844 by 390. The layout is two buttons in one group, both anchored at `:bottom` with an `x` of 0: "up" with a `y` of 30, so at (422, 210), and "down" with a `y` of 12, so at (422, 318). Up has `Zone { left: 0.3, right: 0.7 }`, which is its own mirror image.

- **Input:** `touch(1, 422, 318)` presses down. Then `set_hand(:left)` and `move(1, 422, 210)`.
- **Right answer:** down is released as `:moved`, and up is pressed. Neither button nor the zone has moved, and NOTES.md says that "a change that leaves the group as it was doesn't affect rolls". It does roll without the `set_hand`, or on a screen 840 wide.
- **What it did:** down stays down with the thumb on the middle of up, and no change is reported. The player has to lift and land again.

It happened in 30 of 72 pairs of a common width and a centered zone. It needs a change of hands in mid-press, so few will meet it. It needs no inset, so check it separately from the bug above.

### For the owner to decide
These follow the written rules, but could hurt a user. The worst is first.
1. **On a square screen, a quarter turn can drive the rover flat out.** On 600 by 600, a thumb lands at (144, 480) and keeps still. The device turns, the app sets the same `Screen`, and that thumb is now at (120, 144). Drive reads (-0.07, 1.00). README.md asks for `cancel_all()` only on a half turn. Should it ask on every turn?
2. **A thumb can't roll onto a small button in the middle of a large one.** With a 10 mm button on a 30 mm one, both at the center and in one group, land on the small one, slide out to (451, 195) and come back to (420, 195). The large one stays down, though the thumb is on the very center of the small one, which is drawn on top.
3. **The README's own rest doesn't keep the heel off the stick.** With its zone and rest, a heel at (110, 320) is on both the rest and drive's face, so it takes the stick. The thumb then gets nothing, and a 5 mm slip of the heel reverses the rover at 0.35. The README says to keep faces away from the heel, but callers will copy the example.
4. **An inset can hide one button wholly under another.** Take two that are 10 mm in from the right, and 40 and 55 mm up. A bottom inset of 200, as from a keyboard, moves both to (780, 39), where a landing gets only the later.
5. **A stray finger by a button swallows its taps.** A finger at (800, 325), 3 mm off lamp's rim, holds lamp. Another finger's taps on lamp then report nothing.
6. **A stick that has floated away still blocks the button that it uncovers.** On 390 by 840, with drive last in the layout, land at (144, 720) and drag to (144, 500). A second finger at (190, 765) is on horn, with nothing drawn over it, and gets nothing.

### What was tried
All of it was outside the project, in copies of it or in callers that added it with `stet add`.
- 20,000 sessions of 150 calls were compared with a new model that places controls in exact fractions, on real devices' sizes and densities. The project's own model has only round numbers. Owners, rests, readings and changes agreed except in 92 sessions. One of those was the new bug. The rest were for the left hand, at or after a `set_screen`, and the six that were looked at were the inset bug.
- Ten million frames that each set the layout, screen, hand and zones, with a new id for each touch, took 21 s. Memory stayed under 14 MB, and every press had its release.
- A session of 20,000 frames gave the same totals, to the last digit, in an optimized build, a development build and a web page's test.
- The tests and the demo from before zones, and from before trims, pass unchanged against today's package.
- `stet release` passes, and so does `stet prove deps` in a caller.
- Each of the five failures has a plain message, and a size that's out of range panics in the caller's code.

Nothing was tried on a real touchscreen, or with a browser's touch events, since there was no browser to run.
