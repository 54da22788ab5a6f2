# Notes

## Rules that must always hold
1. No answer is wrong because it crosses zero, or because the period or a turn is huge. Ordinary arithmetic on turns stops when it overflows an Int, and a turn wraps only if I write a wrapping operator, such as `+%`.
2. A valid call is never refused, and one that mixes circles never gives an answer.
3. I can't pass a position, or its bare tick, for a turn, or a turn for a position. A literal, or a constant with no type, does count as a turn.
4. A turn to a position lands on it, in the direction that I asked for, and no turn is shorter than the shortest.
5. Interpolating never leaves the way that I chose, and clamping gives the nearest position on the arc.
6. A covering arc holds all my positions, no smaller arc does, and their order never changes it.
7. A set that's joined, intersected, complemented, rotated or widened holds exactly the positions that it should. Its size counts each of them once, and it lists itself as the fewest arcs, in order.
8. The empty set and the full circle are never confused.
9. A search never misses: its answer is what I asked for, and nothing nearer that way is. It gives none only if there's no such position, slot or turn, or the turn doesn't fit in an Int.
10. Rotating first gives the same answer as rotating afterward, whether I intersect two sets or search a set from a start that rotates with it. So the position or slot that's found rotates too, and the counted turn stays the same.
11. A set that I save loads again on its circle as the same set. The full circle saves as (0, period), since (0, 0) holds nothing, and every other set that stops at midnight has an end of 0. A loaded set holds exactly the positions on its pairs, whatever their order. Loading never stops the program, whatever the numbers, and gives none only for one that's out of range.
12. In the code that I copy, a long range never shrinks. An arc from `between` holds exactly the positions of the numbers from the low limit through the high one. A shift in the tour that ends after it starts holds as many minutes as it lasts, up to the whole day, and is never refused for being long.

## Other rules
- A turn from a position to itself is 0 in every direction, so interpolating between the two stays put and never makes a lap.
- An arc that goes all the way around keeps its ends, so two such arcs with different ends aren't `==`, though their sets are. A full set's `arcs()` is one arc that starts at 0.
- An arc prints as `350 through 10`. A set prints as its arcs with commas between them, or as `empty` or `full circle`.
- In the tour, a shift whose end is below its start crosses midnight. One that doesn't end after it starts is refused if its ends are the same time of day, as 9 until 9 and 24 until 0 are.
