# Reviews

## 2027-01-06, at 9e7b760
**No bug found.**

### What was tried
All but the tour ran in a separate, optimized program that added the package with `stet add`.
- **Every call, against a model in unbounded integers.** 200,000 generated cases, with no difference. Periods were 1 to 24, 360, 1440 and up to the largest Int. Ticks clustered at zero and at quarter laps, to make ties and stretches across zero. Turns, margins, lengths, counts and fractions went to the edges of an Int. Pairs overlapped, touched, repeated, were canceled, ended at the period or were out of range. Printing, and saving and reloading, were compared too.
- **Sets, searches and covering arcs again, against a second model written afresh.** 60,000 cases loaded from pairs, on periods from 1 to the largest Int, with no difference.
- **Cost.** 500,000 and 2,000,000 pairs or positions on the largest circle, in nine shapes, such as sorted, reversed, all equal, random and with one outlier. Times grew roughly in step with the input, and no call took half a second. Two million `contains` calls with as many searches took 2 s at worst.
- **Misuse.** Mixed circles, a negative margin, a period of 0 set through `Circle`'s field, and overflow in dividing, scaling or summing turns all stop the program. Editing a position or a set, rebuilding one with `..`, decoding a position from JSON and passing a typed integer for a turn don't compile.
- README.md's example prints what its comments say, the tour's answers are right, and a caller passes `stet release`.

### For the owner to decide
Each of these looks deliberate, and each was tried.
1. **Pairs don't record their period.** 350 through 10 on a circle of 360 holds 21 ticks. Saved, and loaded on a circle of 1440, it holds 1,101, with no warning, and that circle's full set loads as 0 through 359. So a program that moves to a finer tick misreads its old rows. README.md didn't say so, and now does.
2. **The full circle saves as (0, period),** where the ticket's words give (0, 0). That's NOTES.md's open question, and I'd keep it, since (0, 0) loads as the empty set. The other side of it is that outside rows that write "all day" as 00:00 until 00:00 load as never, as the ticket asks.
3. **A constant with no type passes for a turn.** With `const east = 90`, rotating 10 by `east` compiles and gives 100, though `east` was meant as a place.
4. **Circles of one period are the same circle,** so a set of headings answers `contains` for a hue.
5. **A tied covering arc doesn't rotate with its positions.** On 360, 0 and 180 give 0 through 180. Rotated by 200 they give 20 through 200, which is the other half. So a tie can come out differently in two time zones.
6. **Arithmetic on turns panics if it overflows.** That takes turns near the edge of an Int, and it never wrapped.
