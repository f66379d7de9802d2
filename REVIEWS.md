# Reviews

## 2027-01-07, at 0be9bf6
**No bug found.** Everything was tried from separate programs that add the package as a user would.

- **Answers.** 10,000 generated matrices gave 1.26 million estimates, and each was checked against
  Python's exact fractions: its fields, its printed range and its `to_fixed` text. So were the order
  of every search and each refusal. The rows had subnormals, ±65504, -0, multiples, shuffles, copies
  that differ in one bit, infinities and NaNs. Lengths were 1 to 70 and around each block size, and
  counts ran from 0 to the largest Int.
- **Builds.** The output was the same with and without AVX-512, in a development build, and on one
  core. 64 searches from tasks matched the same searches made in turn. Only x86-64 was tried.
- **`to_fixed`.** 200,000 hand-made estimates, at every exponent, matched exact rounding. The largest
  and smallest F32, -0, a NaN, a negative bound and extreme places all did as README.md says.
- **Sizes.** Empty input and extreme column counts were accepted or refused as documented. Past the
  2²⁹ entries where some proofs stop, all four measures kept their bounds on 2³² + 4,099 entries,
  and searches of rows of 2³⁰ + 1 came out in the right order. Both used a repeating pattern.
  Nothing past 2³⁶ entries fits in this machine's memory.
- **Speed.** The best 10 of a million rows of 768 took 1.1 to 2.1 times as long as `dots`, for normal,
  unit, subnormal, sparse and ±1 rows. Ranking all of them took 1.3 s, and 20 million tied rows 3.8 s.
- **Documentation.** README.md's example prints what it says, and proves under `must not panic`. The
  demo shows four places.

### For the owner to decide
README.md names both of these gaps, so neither is counted as a bug.

1. **A range that's written out field by field can leave out the exact answer.** Take the dot product
   in the test "the printed range holds the exact answer, when every rounding goes the same way",
   which is exactly 64.005962369047…. Printing `"{e.value} ± {e.bound}"`, or putting the two fields
   in JSON, gives 64.00597 and 0.000007629989. As decimals, that range starts at 64.005962370011,
   so it misses by 0.013% of the bound. `"{e}"` and `to_fixed` are right. It takes contrived input,
   but an `Estimate` has no JSON form, so copying its fields is the natural way to export one.
   Should rule 1 cover that?
2. **Some stores without duplicate vectors are searched as slowly as a store of ties.** With half of
   a million rows deleted (all zeros) and the rest unrelated to the query, the best 10 by distance
   took 6 times as long as `dots` (0.3 s). With every entry 1000 plus unit noise, the best 10 by
   cosine took 20 times as long (1.1 s). Do these count as "ordinary rows", which get about 3 times?
