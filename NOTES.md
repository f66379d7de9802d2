# Notes

## Open questions about the spec
- **Which multiple of unit roundoff?** The spec leaves it open. It's 2, at every length.
- **Must the bound equal its formula to the last digit?** No. The sum of the absolute products is
  itself added up in floating point, so the bound may be up to 0.003% over or under the formula. It
  holds either way. Compensating that sum too would narrow this, and would slow every dot product.
- **What bounds a norm?** The sum of its absolute products is the norm squared, which is the wrong
  scale: for a small norm, no single-precision value would meet it. So a norm's bound is the same
  multiple of unit roundoff times the norm itself.
- **What about an infinity or a NaN?** There's no exact real result to be near, so the call fails,
  and says where the entry is. One such entry fails a whole matrix call.
- **May a vector of 3 entries meet one of 4?** No. The appended zero is taken to go on both vectors,
  since different lengths nearly always mean that the caller has mixed up two kinds of vector.

## Rules that must always hold
1. The true dot product or norm is never further from the value that I get than the bound says,
   whether I read the result's fields or print it.
2. The bound is the stated multiple of unit roundoff, and doesn't loosen as my vectors get longer.
3. No product of two entries is rounded, however large or small they are.
4. A vector of odd length gives me the same result as it does with a zero appended.
5. A norm is never negative, and it's zero only for a vector of zeros.
6. A row of a matrix gives me the same result as that vector does alone.
7. Input that has no answer is refused. It never gets a made-up number, or crashes my program.

## Other rules
- Empty vectors have a dot product and a norm of 0, with a bound of 0.
- A zero result is always +0.
