# Notes

## Open questions
There are none.

## Rules that must always hold
1. Once my thumb has a stick, it keeps it until it lifts, wherever it wanders, and no other finger can steer it.
2. Every press gets exactly one release, even if my touch is canceled or the layout changes.
3. A floating stick reads zero at the moment I touch it.
4. When I let go, everything stops: nothing stays pressed, and every stick reads zero.
5. A stick never reads more than full tilt, and a pad never presses two opposite ways.
6. Left is still left. Changing hands moves the controls to the other side and not their directions, and a push straight left or right never reads the other way, whatever my trim.
7. The hand, the screen, the layout, the zones, the rests and my trim each last until they're set again, and no control keeps its old size or settings.
8. A layout change never presses a button or pushes a stick for me, even at my thumb's next tremor. A stick that it stops reads zero until I land on it again.
9. A layout change, such as an inset or a change of hands, doesn't stop my stick or release my button if it leaves that control as it was. Nor does it end my rolls if it leaves the whole group as it was. But a screen of a new width or height disturbs every control, since it may have turned.
10. Setting zones, rests or a trim never takes a control from my finger, and presses and releases nothing. Every stick reads as it did, apart from one whose trim was set.
11. A finger that lands on a control's face never gets a control that's under it there, and doesn't roll without moving.
12. A finger that lands on a rest, and on no control's face, never presses or steers anything and never keeps my thumb from a control.
13. A control with a zone is never got by a finger that's outside both its zone and its face.

## Other rules
### Fingers
- A finger that's refused another finger's stick or pad isn't resting, and doesn't get that control when the other lifts.
- Fingers can share a button. The first presses it and the last releases it, and the release has the last one's cause.
- Sliding off a button doesn't call it off: it stays down, and its release is `:lifted` however far away the finger is.
- Leaving a zone or crossing a rest takes nothing from a finger, and a rest that appears under a finger doesn't make it rest.
- A move, lift or cancel of an unknown finger is ignored, though a move to a bad position still fails.

### Rolls
- A roll never holds two buttons. It releases one and presses the next.
- A roll ignores controls outside its group, so a thumb that's on one of those can still roll onto a button of its group, by that button's reach or zone.

### Sticks and pads
- A floating stick is centered exactly where the thumb lands, even if its base then hangs over an edge, which leaves little room to tilt it that way.
- A full tilt may read a hair short of 1 by rounding, even along an axis, so don't compare it with `==`.
- A trim that's set for a pad's or a button's name is accepted, and `trim` gives it back.
- A pad's direction lasts 7 degrees into the next sector, and a quarter of the way into the dead zone. A thumb that turns further than that while it's in the dead zone releases the pad's directions, and presses no others.
- An exact diagonal on a four-way pad goes to the first of right, down, left and up.

### Layouts
- A control that would hang over an edge or an inset is moved in, and one that can't fit is centered. Controls are never shrunk, so they may overlap on a small screen.
- If the insets leave no glass, a zone holds nothing and has no rectangle to draw, so its control is got only on its face. Rests still work.
- A control with a zone makes no use of its reach, but a new reach still disturbs it.
- A finger whose control was taken by a layout change owns nothing until it lands again.
- A stopped stick is drawn active, where the current layout puts it, with its knob centered.
