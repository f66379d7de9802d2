# Notes

## Rules that must always hold
1. The true dot product, norm, cosine or distance is never further from the value that I get than
   the bound says, whether I read the result's fields, print it, show it to a number of places or
   write it as JSON.
2. The bound is the stated multiple of unit roundoff, and doesn't loosen as my vectors get longer.
3. No product of two entries is rounded, however large or small they are.
4. A vector of odd length gives me the same result as it does with a zero appended. If a call takes
   two vectors, the zero goes on both.
5. A norm or a distance is never negative. A norm is zero only for a vector of zeros, and a distance
   only for vectors that are equal entry by entry, where -0 equals +0.
6. A cosine is never outside -1 to 1. It's exactly 1 when one vector is a positive multiple of the
   other, and exactly -1 for a negative multiple.
7. A row of a matrix gives me the same result as that vector does alone, and so does a row that a
   search returns.
8. Input that has no answer is refused. It never gets a made-up number, or crashes my program.
9. No row that a search leaves out, or puts later, is truly better than one that it puts earlier.
10. A search for a few rows takes little memory, however many rows tie. By any measure, the best 10
    of 20 million take at most 0.5 GB beyond the store, which is 25 bytes a row.
11. When I show an estimate to a number of places, both numbers have exactly that many, and no
    number with that many is nearer to the estimate's value than the one that's shown.

## Other rules
- Empty vectors have a dot product, a norm and a distance of 0, with a bound of 0.
- A vector of zeros, or an empty one, has no cosine, and if both are like that, the refusal names
  the first. Different lengths are refused before that, and then an infinity or a NaN.
- A search's answer doesn't depend on the processor or the number of cores.
- The best 10 of a million ordinary rows of 768 take at most about three times as long as their dot
  products do, by any measure, and with any share of the rows deleted (all zeros). A store full of
  exact ties takes seconds, not minutes, and so does one whose rows nearly tie by cosine because
  they share a large offset.
