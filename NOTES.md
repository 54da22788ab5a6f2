# Notes

## Rules that must always hold
1. No answer is wrong because it crosses zero, or because the period or a turn is huge. Ordinary arithmetic on turns stops when it overflows an Int, and a turn wraps only if I write a wrapping operator, such as `+%`.
2. A turn to a position lands on it, in the direction that I asked for, and no turn is shorter than the shortest.
3. Interpolating never leaves the way that I chose, and clamping gives the nearest position on the arc.
4. A set that's joined, intersected, complemented, rotated or widened holds exactly the positions that it should.
5. Rotating two sets and then intersecting them equals intersecting and then rotating.
6. The empty set and the full circle are never confused.
7. A covering arc holds all my positions, no smaller arc does, and their order never changes it.
8. I can't pass a position, or its bare tick, for a turn, or a turn for a position. A literal, or a constant with no type, does count as a turn.
9. A set's size counts each of its positions once, and it lists itself as the fewest arcs, in order.
10. A valid call is never refused, and one that mixes circles never gives an answer.
11. A search never misses: its answer is what I asked for, and nothing nearer that way is. It gives none only if there's no such position, slot or turn, or the turn doesn't fit in an Int.
12. Rotating the set and the start together rotates the position or slot that's found, and leaves the counted turn the same.
13. A loaded set holds exactly the positions that are on its pairs, whatever their order.
14. Loading never stops the program, whatever the numbers, and gives none only for a number that's out of range.
15. A set that I save loads again as the same set.
16. In the tour, a shift that ends after it starts holds as many minutes as it lasts, up to the whole day, and is never refused for being long.
17. An arc that I make from a low and a high limit, as README.md shows, holds exactly the positions of the numbers from the one through the other.
18. The full circle saves as (0, period), such as (0, 1440), since (0, 0) holds nothing. Every other set that stops at midnight has an end of 0.

## Other rules
- An arc is a run of ticks, and not a stretch of a continuous circle. So 350 through 10 holds 21 ticks, and no tick is in both a set and its complement.
- A turn from a position to itself is 0 in every direction, so interpolating between the two stays put and never makes a lap.
- An arc that goes all the way around keeps its ends, so two such arcs with different ends aren't `==`, though their sets are. A full set's `arcs()` is one arc that starts at 0.
- An arc prints as `350 through 10`. A set prints as its arcs with commas between them, or as `empty` or `full circle`.
- In the tour, a shift whose end is below its start crosses midnight. One that doesn't end after it starts is refused if its ends are the same time of day, as 9 until 9 and 24 until 0 are.
