# Reviews

## 2027-01-06, at 9e7b760
**No bug found.**

### What was tried
All but the tour ran in a separate, optimized program that added the package with `stet add`.
- **Every call, against a model in unbounded integers.** 200,000 generated cases, with no difference. Periods were 1 to 24, 360, 1440 and up to the largest Int. Ticks clustered at zero and at quarter laps, to make ties and stretches across zero. Turns, margins, lengths, counts and fractions went to the edges of an Int. Pairs overlapped, touched, repeated, were canceled, ended at the period or were out of range. Printing, and saving and reloading, were compared too.
- **Sets, searches and covering arcs again, against a second model written afresh.** 60,000 cases loaded from pairs, on periods from 1 to the largest Int, with no difference.
- **Cost.** 500,000 and 2,000,000 pairs or positions on the largest circle, in nine shapes, such as sorted, reversed, all equal, random and with one outlier. Times grew roughly in step with the input, and no call took half a second. Two million `contains` calls with as many searches took 2 s at worst.
- **Misuse.** Mixed circles, a negative margin, a period of 0 set through `Circle`'s field, and overflow in dividing, scaling or summing turns all stop the program. Editing a position or a set, rebuilding one with `..`, decoding a position from JSON and passing a typed integer for a turn don't compile.
- README.md's example prints what its comments say, the tour's answers are right, and a caller passes `stet release`.

### For the owner to decide
Each of these looks deliberate, and each was tried.
1. **Pairs don't record their period.** 350 through 10 on a circle of 360 holds 21 ticks. Saved, and loaded on a circle of 1440, it holds 1,101, with no warning, and that circle's full set loads as 0 through 359. So a program that moves to a finer tick misreads its old rows. README.md didn't say so, and now does.
2. **The full circle saves as (0, period),** where the ticket's words give (0, 0). That's NOTES.md's open question, and I'd keep it, since (0, 0) loads as the empty set. The other side of it is that outside rows that write "all day" as 00:00 until 00:00 load as never, as the ticket asks.
3. **A constant with no type passes for a turn.** With `const east = 90`, rotating 10 by `east` compiles and gives 100, though `east` was meant as a place.
4. **Circles of one period are the same circle,** so a set of headings answers `contains` for a hue.
5. **A tied covering arc doesn't rotate with its positions.** On 360, 0 and 180 give 0 through 180. Rotated by 200 they give 20 through 200, which is the other half. So a tie can come out differently in two time zones.
6. **Arithmetic on turns panics if it overflows.** That takes turns near the edge of an Int, and it never wrapped.

## 2027-01-06, at 691e3b5
**No bug found.** The code is the same as above, so this review looked where that one didn't.

### What was tried
All of it ran in separate programs that added the package with `stet add`.
- **Long chains of edits.** 48,960 steps, in chains of up to 300, in which a set was rotated, widened, complemented or combined with a new pair, itself or an earlier version of itself. After each step, its pairs, its size and all four searches matched a new model, as did a turn, an interpolation, a clamp and a covering arc. Periods included those around 2^31, 2^32 and 2^53.
- **Other ways to run it.** Those chains ran in constants computed at build time, and in 160 tasks. The optimized, development and JavaScript builds printed the same bytes.
- **Input that's awkward to sort.** Loading and covering were right for seven shapes, such as organ pipe, sawtooth and high bits only, at every size from 1 to 1,100, and at 100,000 and 400,000. The largest took under 0.1 s, or under 3 s in JavaScript. 200,000 lookups in a constant set of 50,000 arcs took 3 ms.
- **Saving through JSON.** A circle and its pairs came back as the same set, for the empty set, the full circle and the largest period. A period of 0 in the JSON is an error, and not a panic. So a caller can close gap 1 above by storing the `Circle` beside the pairs.
- **A caller with proofs of its own.** One that says `must not panic`, and loads and searches unchecked numbers, proves with no steps. `stet prove deps` passes too.
- **More misuse.** Editing a set's period, swapping a position's circle, calling into spans.stet, and passing a local Int, a loop's counter or a scaled tick for a turn don't compile.
- **The tour's `hours`,** for every start from 0 to 24 and end from 0 to 36. With different ends up to 24, it holds the right number of minutes, apart from the case in gap 8.

### For the owner to decide
These add to the six above. Each follows from a stated rule or from the language, and each was tried.

7. **A whole range that's written with both its ends is one tick.** On 360, `at(0).through(at(360))` has a size of 1, and `at(-180).through(at(180))` clamps 10 to 180. So limits that were meant as "any heading" allow just one, with no warning. `until` gives none for 0 and 360.
8. **The tour's `hours`, which people copy, wraps a shift of more than a day.** `hours(9, 33)` is all day, but `hours(9, 34)` and `hours(0, 25)` are one hour, with no warning. `hours(24, 0)` panics, as equal hours do.
9. **Stet's wrapping operators work on turns.** `Turn(Int.max_value()) +% Turn(1)` is the lowest Int, though NOTES.md says that a turn never wraps. A caller has to ask for it by writing `+%`, so I'd leave it.
10. **Adding arcs one at a time by `union` is quadratic,** as README.md's costs imply. 20,000 took 0.4 s, or 6 s in JavaScript. Passing them all to `ArcSet.of` avoids it.
