# Notes

## Open questions
SPEC.md leaves these open. Each has the answer that the package gives today.
- **Is an arc a run of ticks, or a stretch of a continuous circle?** A run of ticks. So 350 through 10 holds 21 ticks, a single position is an arc of one tick, and no tick is in both a set and its complement.
- **What is the fixed rule for equally wide gaps?** The covering arc that starts at the lowest tick wins. So in any tie, rotating the positions may pick another gap: 350, 10 and 180 give 180 through 10, but turned by 20 they give 10 through 200, and not 200 through 30. Breaking ties by the gaps that follow would avoid that, except where the gaps repeat around the circle, but it's harder to explain.
- **Which way is shortest at exactly half a lap?** Forward, from either end. So a fade from 0 to 180 passes 90, and the fade back passes 270. Choosing by the lower tick would retrace the way, but then rotating both ends could change the direction.
- **What does an arc from a position until that same position mean?** It could be nothing or everything, so `until` returns none, and the caller says which.
- **What if values from circles of different periods meet?** That's the caller's bug, and the call panics. Nothing is rescaled.

## Rules that must always hold
1. No answer is wrong because it crosses zero, or because the period or a turn is huge. Arithmetic that takes a turn outside an Int stops, and never wraps.
2. A turn to a position lands on it, in the direction that I asked for, and no turn is shorter than the shortest.
3. Interpolating never leaves the way that I chose, and clamping gives the nearest position on the arc.
4. A set that's joined, intersected, complemented, rotated or widened holds exactly the positions that it should.
5. Rotating two sets and then intersecting them equals intersecting and then rotating.
6. The empty set and the full circle are never confused.
7. A covering arc holds all my positions, no smaller arc does, and their order never changes it.
8. I can't pass a position, or its bare tick, for a turn, or a turn for a position. A literal, or a constant with no type, does count as a turn.
9. A set's size counts each of its positions once, and it lists itself as the fewest arcs, in order.
10. A valid call is never refused, and one that mixes circles never gives an answer.

## Other rules
- A turn from a position to itself is 0 in every direction, so interpolating between the two stays put and never makes a lap.
- An arc that goes all the way around keeps its ends, so two such arcs with different ends aren't `==`, though their sets are. A full set's `arcs()` is one arc that starts at 0.
- An arc prints as `350 through 10`. A set prints as its arcs with commas between them, or as `empty` or `full circle`.
