# half_dot
Dot products and Euclidean norms of half-float (`F16`) vectors, for similarity search and small
models. Each answer is an `F32` with an error bound that doesn't loosen as the vectors get longer.
Entries are loaded in pairs and added by fused multiply-add, with a compensation term for the
rounding error of each addition.

Add it to a Stet project with `stet add PATH/TO/THIS/FOLDER local/half_dot`.

```stet
import half { F16 }
import local/half_dot { Matrix }

fn halves(xs: [F32]) -> List<F16> { xs.map(F16.from_f32) }

fn main() {
  query = halves([3.0, 4.0])
  found = half_dot.dot(halves([2.0, -1.0]), query)
  Console.print("{found}")  // 2 ± 0.0000011920929
  Console.print("{half_dot.norm(query)}")  // 5 ± 5.9604645e-7

  entries = halves([1.0, 0.0, 0.0, 1.0, 1.0, 1.0])  // Three rows of two.
  scores = Matrix.new(entries, 2).dots(query)
  Console.print("{scores.map(score => score.value)}")  // [3, 4, 7]
}
```

For a demo of a search, run `stet build examples/search.stet -o tmp/search && tmp/search`.

| Call | Returns | Fails with |
|-|-|-|
| `dot(a, b)` | An `Estimate { value, bound }` | `SizeMismatch`, or `NotFinite` for an infinity or a NaN |
| `norm(xs)` | An `Estimate` | `NotFinite` |
| `Matrix.new(entries, columns)` | A view of rows that are stored one after another | `BadShape`, unless they make whole rows |
| `matrix.dots(query)` | An `Estimate` for each row | `SizeMismatch`, `NotFinite` for the query, or `RowNotFinite` |
| `matrix.norms()` | An `Estimate` for each row | `RowNotFinite` |
| `matrix.row(i)` | That row's entries | Nothing, but it panics if there's no such row |

## The bound
The exact real answer is within `bound` of `value`. With unit roundoff u = 2⁻²⁴:

- A dot product's bound is **2u × Σ|aᵢbᵢ|**.
- A norm's bound is **2u × the norm**.

The bound is itself computed in floating point, and is within 0.003% of that formula. The real
error is at most 1.01u times the same quantity, which leaves ample room for that. The argument is at
the top of internal/kernel.stet.

An `Estimate` prints its value with up to 17 digits, so the printed range holds the exact answer too.
Printing `value` by itself rounds it again, by up to half the bound.

## What's proved, and what's tested
**Proved for every input:**
- No input makes `dot`, `norm`, `Matrix.new`, `dots` or `norms` panic.
- `dot` and `dots` fail with `SizeMismatch` exactly when the lengths differ.
- `Matrix.new` accepts exactly the shapes that make whole rows of 1 to 2⁵⁶ columns, and `row` returns
  just that row's entries.
- A `SizeMismatch` or a `BadShape` reports the sizes that were passed.
- `dots` and `norms` return one result for each row, with the same bits as that row gives alone.
- Appending +0 to vectors of odd length changes neither the result's bits nor whether there is one.
- A norm is never negative. No value that's returned is an infinity or a NaN, since that's checked
  on every call.

**Proved, given two facts about floating point** that the prover can't derive. One is that an `F32`
holds the product of any two half floats, so that fusing it with an addition changes nothing. The
other is Knuth's theorem that TwoSum finds the exact error of an addition. Both are in
proofs/givens.stet, and neither is about this package's code.
- An infinity or a NaN is always refused.
- For vectors or rows of up to 2³⁶ entries (128 GiB):
  - Finite entries are always accepted, and a refusal names the first one that isn't finite.
  - The exact answer is within the bound, and the bound is within 0.003% of its formula.
  - A norm is zero exactly when all the entries are.
- For up to 2²⁹ entries (1 GiB), the real error is at most 1.01u × Σ|aᵢbᵢ|, or 1.01u × the norm.

The exact answer in those claims is a sum of whole numbers (proofs/tally.stet). The kernel is proved
to give the same bits as a scalar model (proofs/model.stet), and the error is then followed through
the model, one addition at a time.

**Only tested:**
- The two given facts. Each product is exact: test/large.sh tries 65 million, and
  slow/every_product.stet tries all four billion. TwoSum and fusing are tried on random numbers.
- Appending -0 changes nothing, and a zero result is +0.
- The printed range holds the exact answer.
- The text of each failure.
- That the optimized, threaded code does what the source says. test/large.sh compares it with exact
  integer arithmetic, on 2 million rows and on 100 million entries, with and without AVX-512. The
  other tests make that comparison on unoptimized code, without relying on the given facts.

Past those two lengths, the rules that name them are neither proved nor tested, and rest on the
argument at the top of internal/kernel.stet.

## Speed
A large matrix's rows are shared among the cores, and a single vector uses one. These are times on
a 4-core Xeon with AVX-512, from `stet build bench/main.stet -o tmp/bench && tmp/bench`.

| Input (1.5 GB) | A plain `F32` loop | half_dot on one core | On four |
|-|-:|-:|-:|
| `dots`, 7.68 million rows of 100 | 1,290 ms | 430 ms | 113 ms |
| `dots`, 1 million rows of 768 | 1,220 ms | 190 ms | 51 ms |
| `dot`, 384 million entries | 580 ms | 118 ms | |
