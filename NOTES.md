# Notes

## Open questions
There are none.

## Rules that must always hold
1. Once my thumb has a stick, it keeps it until it lifts, wherever it wanders, and no other finger can steer it.
2. Every press gets exactly one release, even if my touch is canceled or the layout changes.
3. A floating stick reads zero at the moment I touch it.
4. When I let go, everything stops: nothing stays pressed, and every stick reads zero.
5. A stick never reads more than full tilt, and a pad never presses two opposite ways.
6. A layout change never presses a button or pushes a stick for me, even at my thumb's next tremor.
7. Changing hands moves the controls to the other side, but left is still left.
8. The hand, the screen, the layout, the zones, the rests and my trim each last until they're set again.
9. A layout change doesn't disturb a control that it leaves as it was, and no control keeps its old size or settings. A screen of a new width or height disturbs them all, since it may have turned.
10. After a layout change stops my stick, it reads zero until I land on it again.
11. A finger that lands on a control's face never gets a control that's under it there, and doesn't roll without moving.
12. A finger that lands on a rest, and on no control's face, never presses or steers anything and never keeps my thumb from a control.
13. A control with a zone is never got by a finger that's outside both its zone and its face.
14. Changing only zones and rests never changes what my stick reads or what is down.
15. A stick whose trim is 0 reads exactly as it would if there were no trims.
16. Setting a trim never takes a control from my finger, presses or releases anything, or changes what another stick reads.
17. An inset or a change of hands that leaves my control and its group where they were never stops my stick, releases my button or ends my rolls.
18. A push straight left or right never reads the other way, whatever my trim.

## Other rules
- A finger gets its control when it lands. One that lands on bare glass gets nothing that it later passes over.
- A finger that lands inside or on the rim of any controls gets the latest of them in the layout. One that's inside none, but on a rest, gets nothing and is resting. Any other gets the control in reach, of those with no zone, whose center is the fewest of its own radii away, and a tie goes to the later. Failing that, it gets the latest control whose zone it's in.
- If that's a stick or a pad that another finger has, the new finger gets nothing, even after the other lifts. It isn't resting.
- A finger rests until its touch ends, wherever it moves and whatever the layout does. A rest that appears under a finger doesn't make it rest.
- Leaving a zone or crossing a rest takes nothing from a finger.
- A finger keeps its stick through any layout that still has a stick of that name.
- Fingers can share a button. The first presses it and the last releases it, and the release has the last one's cause.
- A finger keeps its pad or its button wherever it wanders, unless it rolls onto another button of the same group. Sliding off a button doesn't call it off: it stays down, and its release is `:lifted` however far away the finger is.
- A thumb that moves makes a landing's choice among the buttons of its group, with their zones and ignoring rests, and rolls if it's under 85% as far from that button as from the one that it holds. Each distance is from the center, in that button's own radii.
- A roll never holds two buttons. It releases one and presses the next.
- A roll ignores controls outside its group, so a thumb that's on one of those can still roll onto a button of its group, by that button's reach or zone.
- Adding, removing, changing or moving the zone of any button in a finger's group ends that finger's rolls, and disturbs no control.
- A control with a zone makes no use of its reach, but a new reach still disturbs it.
- A finger whose group has changed doesn't get its rolls back when the change is undone. A change that leaves the group as it was doesn't affect rolls.
- A pad's direction lasts 7 degrees into the next sector, and a quarter of the way into the dead zone. A thumb that turns further than that while it's in the dead zone releases the pad's directions, and presses no others.
- An exact diagonal on a four-way pad goes to the first of right, down, left and up.
- When one event both releases and presses, the releases are reported first.
- A finger that lands while it's already down has its earlier touch canceled. A move, lift or cancel of an unknown finger is ignored.
- A finger whose control was taken by a layout change owns nothing until it lands again.
- A stopped stick is still its thumb's, so no other finger can get it. It's drawn active, where the current layout puts it, with its knob centered.
- A control that would hang over an edge or an inset is moved in, and one that can't fit is centered. Controls are never shrunk, so they may overlap on a small screen.
- If the insets leave no glass, a zone holds nothing and has no rectangle to draw, so its control is got only on its face. Rests still work.
- A floating stick is centered exactly where the thumb lands, even if its base then hangs over an edge, which leaves little room to tilt it that way.
- A push that's mostly forward or backward, and a little against the trim, can read the trim's way. Full tilt against the trim reads short of 1 by that much, and straight ahead with 0.25 reads about (0.243, 0.970).
- A trim that's set for a pad's or a button's name is kept and can be asked for, and applies if a stick later has that name.
- A full tilt may read a hair short of 1 by rounding, even along an axis, so don't compare it with `==`.
