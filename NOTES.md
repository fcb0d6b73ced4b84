# Notes

## Open questions
- **Does a layout change take a stick from its finger?** The spec says that a finger keeps a stick until it lifts. Here it does so through any layout that still has a stick of that name, and loses it only if the stick is removed.
- **Does a thumb that's between two buttons press both?** Here it doesn't. A finger owns one control at a time, so a roll releases one button and presses the next.

## Rules that must always hold
1. Once my thumb has a stick, it keeps it until it lifts, wherever it wanders, and no other finger can steer it.
2. Every press gets exactly one release, even if my touch is canceled or the layout changes.
3. A floating stick reads zero at the moment I touch it.
4. When I let go, everything stops: nothing stays pressed, and every stick reads zero.
5. A stick never reads more than full tilt, and a pad never presses two opposite ways.
6. A layout change never presses a button or pushes a stick for me.
7. Changing hands moves the controls to the other side, but left is still left.
