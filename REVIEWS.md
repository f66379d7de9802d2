# Reviews

## 2027-01-07, at 0be9bf6
**No bug found.** Everything was tried from separate programs that add the package as a user would.

- **Answers.** 10,000 generated matrices gave 1.26 million estimates, and each was checked against
  Python's exact fractions: its fields, its printed range and its `to_fixed` text. So were the order
  of every search and each refusal. The rows had subnormals, ±65504, -0, multiples, shuffles, copies
  that differ in one bit, infinities and NaNs. Lengths were 1 to 70 and around each block size, and
  counts ran from 0 to the largest Int.
- **Builds.** The output was the same with and without AVX-512, in a development build, and on one
  core. 64 searches from tasks matched the same searches made in turn. Only x86-64 was tried.
- **`to_fixed`.** 200,000 hand-made estimates, at every exponent, matched exact rounding. The largest
  and smallest F32, -0, a NaN, a negative bound and extreme places all did as README.md says.
- **Sizes.** Empty input and extreme column counts were accepted or refused as documented. Past the
  2²⁹ entries where some proofs stop, all four measures kept their bounds on 2³² + 4,099 entries,
  and searches of rows of 2³⁰ + 1 came out in the right order. Both used a repeating pattern.
  Nothing past 2³⁶ entries fits in this machine's memory.
- **Speed.** The best 10 of a million rows of 768 took 1.1 to 2.1 times as long as `dots`, for normal,
  unit, subnormal, sparse and ±1 rows. Ranking all of them took 1.3 s, and 20 million tied rows 3.8 s.
- **Documentation.** README.md's example prints what it says, and proves under `must not panic`. The
  demo shows four places.

### For the owner to decide
README.md names both of these gaps, so neither is counted as a bug.

1. **A range that's written out field by field can leave out the exact answer.** Take the dot product
   in the test "the printed range holds the exact answer, when every rounding goes the same way",
   which is exactly 64.005962369047…. Printing `"{e.value} ± {e.bound}"`, or putting the two fields
   in JSON, gives 64.00597 and 0.000007629989. As decimals, that range starts at 64.005962370011,
   so it misses by 0.013% of the bound. `"{e}"` and `to_fixed` are right. It takes contrived input,
   but an `Estimate` has no JSON form, so copying its fields is the natural way to export one.
   Should rule 1 cover that?
2. **Some stores without duplicate vectors are searched as slowly as a store of ties.** With half of
   a million rows deleted (all zeros) and the rest unrelated to the query, the best 10 by distance
   took 6 times as long as `dots` (0.3 s). With every entry 1000 plus unit noise, the best 10 by
   cosine took 20 times as long (1.1 s). Do these count as "ordinary rows", which get about 3 times?

## 2027-01-07, second review, at 636adba
**No bug found.** This looked where the review above didn't, again from separate programs.

- **Input built to be hard.** 18,000 matrices gave 548,000 estimates, and their fields, both kinds of
  text and every search's order matched Python's exact fractions. They had huge products that cancel
  and leave 2⁻⁴⁸ to decide, cosines of neighboring fractions, mirror images about the query,
  shuffles, nudged multiples, and sums that always round the same way. Each lay in a larger buffer,
  with a NaN or an infinity just past its end. 1,700 searches had estimates out of order, and 24,000
  had exact ties. The worst error was under 1u, and the worst bound was 0.0016% off its formula.
- **Other builds.** A release, a `--min` build and JavaScript gave the same output on 6,000 of those
  matrices. So did the code for processors without AVX2, chosen in a debugger, on the other 12,000.
  The package's 97 tests pass as JavaScript and as Wasm, and `stet release` passes. Arm, macOS and
  Windows weren't tried, since their runtimes weren't installed.
- **Called from C,** through a wrapper. Nothing read outside its input, which was read-only and
  touched an unreadable page at either end, at every length from 1 to 4,200. The answers didn't
  change with the host's rounding mode or flush-to-zero, from 8 threads at once, or after a fork.
  The wrapper makes every call, and proves under `must not panic`.
- **Past every proof's limit.** With one buffer mapped many times, all four measures kept their
  bounds on 2³⁶ + 4,099 entries. Of two rows of 2³⁶ + 2²³ entries that differ by 2⁻²⁴ in their last
  one, each kind of search chose the right one.
- **Limits.** A search that `tasks.isolated` stopped, for time or memory, left the next one right.
- **Speed.** Rows of 1 to 30 million columns, and stores in rising order of score, held no surprise.
  Ranking all of 20 million rows took 13 to 18 s. Without AVX2 a search took 11 to 59 times as long.
  In a development build for JavaScript, one of 20,000 rows of 768 took 2 to 13 s.

### For the owner to decide
The two questions above are still open. No document promises anything about memory, so this one
isn't counted as a bug either.

3. **Ties cost memory as well as time, however few rows are asked for.** Each row that ties for a
   place takes about 130 bytes, and one query can make every row tie. In a store of 20 million random
   rows of 32 (1.3 GB), the best 10 by dot product took 0.16 GB more for an ordinary query, and
   2.6 GB more for a query of zeros. Under a limit of 1 GiB the first search finished, and the second
   was stopped with "the work ran out of memory". With no limit it gave the right rows, 0 to 9. A
   store of 20 million equal rows of 8 (0.3 GB) took 2.9 GB more by cosine. README.md only says that
   ties are slower. Should a search's memory be bounded, or should README.md give this cost?
