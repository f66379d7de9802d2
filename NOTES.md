# Notes

## Open questions about the spec
- Should reading JSON refuse an estimate that has no range? The ticket says that other numbers are
  read as the nearest in single precision, so a negative bound is read as it is. So are the strings
  that `json` writes for an infinity or a NaN. Showing such an estimate to a number of places is
  still refused.

## Rules that must always hold
1. The true dot product, norm, cosine or distance is never further from the value that I get than
   the bound says, whether I read the result's fields, print it, show it to a number of places or
   write it as JSON.
2. The bound is the stated multiple of unit roundoff, and doesn't loosen as my vectors get longer.
3. No product of two entries is rounded, however large or small they are.
4. A vector of odd length gives me the same result as it does with a zero appended.
5. A norm is never negative, and it's zero only for a vector of zeros.
6. A row of a matrix gives me the same result as that vector does alone, and so does a row that a
   search returns.
7. Input that has no answer is refused. It never gets a made-up number, or crashes my program.
8. No row that a search leaves out, or puts later, is truly better than one that it puts earlier.
9. A cosine is never outside -1 to 1. It's exactly 1 when one vector is a positive multiple of the
   other, and exactly -1 for a negative multiple.
10. A distance is never negative, and it's zero only for vectors that are equal entry by entry,
    where -0 equals +0.
11. When I show an estimate to a number of places, both numbers have exactly that many.
12. No number with that many places is nearer to the estimate's value than the one that's shown.
13. A search for a few rows takes little memory, however many rows tie.

## Other rules
- The multiple of unit roundoff is 2, at every length. A cosine's bound is just 2u.
- A dot product's bound may be up to 0.003% over or under its formula, since the sum of the absolute
  products is itself added up in floating point. It holds either way.
- A norm's bound is 2u times the norm itself, and a distance's is 2u times the distance.
- An infinity or a NaN fails the call, which says where the entry is. One such entry fails a whole
  matrix call.
- Vectors of different lengths are refused, even 3 entries and 4. An appended zero goes on both.
- Empty vectors have a dot product, a norm and a distance of 0, with a bound of 0.
- A zero result is always +0.
- A vector of zeros, or an empty one, has no cosine. The refusal says which vector it was, or the
  first if both. Different lengths are refused before that, and then an infinity or a NaN.
- Of rows whose exact scores are equal, a search puts the lower row number first.
- A search returns every row if there are too few, and none for a count of 0. By cosine it passes
  over rows of zeros, which the other measures rank like any row.
- A search refuses these, in this order: a negative count, a query of the wrong length, an infinity
  or a NaN in the query, a query of zeros for cosine, and the first infinity or NaN in the matrix. It
  does so even if the count is 0, or the bad row wouldn't have been returned.
- A search's answer doesn't depend on the processor or the number of cores.
- The best 10 of a million ordinary rows of 768 take at most about three times as long as their dot
  products do, by any measure. That includes a store with any share of its rows deleted (all zeros).
- A store full of exact ties takes seconds, not minutes, and so does one whose rows nearly tie by
  cosine because they share a large offset.
- The best 10 of 20 million rows take at most 0.5 GB beyond the store, which is 25 bytes a row, by
  any measure. A larger count adds memory in proportion to the count.
- An estimate can be shown to 0 to 15 places, and any other number is refused before the estimate is
  looked at. A tie goes away from zero, and a value that's shown as zero has no minus sign.
- The bound that's shown is the smallest with that many places whose range holds all of the
  estimate's own, so it takes in the value's rounding. To 0 places, 2.5 ± 0.75 is `3 ± 2`. A tiny
  norm or distance may show as `0.00 ± 0.01`, but never as `0.00 ± 0.00`.
- Showing a hand-made estimate to a number of places is refused if it has an infinity, a NaN or a
  negative bound.
- An estimate's JSON holds the exact answer whether it's read as exact decimals or in double
  precision, and its bound is no looser. It reads back bit for bit.
