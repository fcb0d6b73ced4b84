# Reviews

## 2027-01-09, at 95dfcec
One bug was found. Cases use the README's layout with no zones or rests. Unless they say otherwise, the screen is 840 by 390 at 6 pixels to the millimeter, for the right hand.

### Bug: for the left hand, an inset on the far side stops a stick or releases a button
Each of these is for `:left`, at 6.3 pixels to the millimeter, and starts with no insets.

| Screen | Input | Right answer | What it did |
|-|-|-|-|
| 840 by 390 | `touch(1, 689, 264)` and `move(1, 689, 164)`, so drive reads (0, 1). Then `set_screen` with a left inset of 47.6 | Drive still reads (0, 1) | It reads (0, 0), and still does after `move(1, 689, 160)`. The driver has to lift and land again |
| 640 by 360 | `touch(1, 88, 253)` presses lamp. Then `set_screen` with a right inset of 48 | Lamp stays down, and no change is reported | Lamp is released as `:layout_changed`, and the finger owns nothing |
| 640 by 360 | `touch(1, 183, 291)` presses horn. Then that same inset, and `move(1, 88, 253)` | The thumb rolls onto lamp | Horn stays down, and lamp isn't pressed |

The inset is on the side that the control isn't measured from, so it leaves drive at (688.8, 264) and lamp at (88.2, 252.9). Rule 9 of NOTES.md says that such a control isn't disturbed, and README.md says that "a new inset disturbs only the controls that it moves". The mirror image of each case, for the right hand, gives the right answer. A navigation bar that appears in mid-drive is enough to cause it.

It depends on the numbers. On the first screen, with left insets of 1 to 100 device pixels at 2.625 to the dp, 38 of the 100 stopped the stick. It also happens at 6 pixels to the millimeter, as on 640 by 360 with a left inset of 48.3. The right hand isn't wholly spared: on a screen 2400 / 2.625 wide, 11 of 200 equal left and right insets stopped a stick that's anchored at `:bottom`.

### For the owner to decide
These follow the written rules, but could hurt a user. The worst is first.
1. **A half turn can drive the rover flat out, even when the app passes on a new `Screen`.** On 390 by 840, with insets of 48 at the top and the bottom, a thumb lands at (100, 672) and keeps still. The phone is turned over, the top inset becomes 24, and that thumb is now at (290, 168). Drive reads (0.35, 0.94). Rule 6 is against that, but rule 9 spares the stick, and the package can't tell the turn from a status bar. README.md asked for `cancel_all()` only if the `Screen` stays the same. Is it enough to ask for it on every half turn?
2. **A trim turns the rover against a gentle push.** With a trim of 0.25, a thumb 7 pixels left of center reads 0, and at 8 it reads 0.24 to the *right*. It has to go 23.4 pixels to read left at all, and full left is only -0.75. With `dead_zone: 0.0`, a tremor of 0.1 pixels to the left reads 0.25 to the right, so there a tremor does turn a parked rover. This bears on the first open question in NOTES.md.
3. **A lost lift leaves the rover driving.** If the next touch has a new id, as a browser's may, landing on the stick and lifting doesn't free it. It goes on reading (0, 1) until the app cancels the old touch.
4. **A zone can make a near miss press the wrong button.** With the right half as horn's zone, a landing at (704, 309), 2 pixels off horn's rim and 17 off lamp's, presses lamp.
5. **A thumb can press a button that it can't see.** With a 20 mm button that has no group drawn over lamp, a roll from horn onto it presses lamp.
6. **A stick that's touched by an edge can't be pushed that way.** A thumb that lands at (144, 385) and pulls back to the edge reads zero.
7. **Sliding off doesn't call a button off.** A finger that presses lamp and lifts at (756, 0) releases it as `:lifted`.
8. **A zoned pad acts from anywhere.** With the whole glass as its zone, a landing at (0, 0) presses a central pad's left and up.

The tickets settled 4 to 8 already, and they're listed only because the documents name them.

### What was tried
All of it was from a separate program that added the package with `stet add`.
- The README's first example prints what it says. The demo runs, and its SVG is well formed.
- A million pushes were built from a known reading, with any angle, trim and hand and many densities. The worst error was 1e-14.
- 20,000 random sessions of 100 calls used the ends of every range: no glass, infinite rests, extreme finger ids, and empty or odd names. There was no panic, NaN, unpaired press or reading past full tilt.
- Insets were changed under a held control, over many widths and densities and for both hands, which found the bug.
- With 10,000 buttons tied at one spot the latest wins, `set_layout` takes 41 ms and a move takes 0.2 ms. Ten million taps take ten times as long as a million, 1.8 s.
- Two roundings seem harmless. A landing at x = 462 misses `Zone { left: 0.55 }`, whose edge comes out a hair further. The README's nudges, up to the limit and back, leave a trim that prints as -0.00.

Nothing was tried on a real touchscreen.
