# half_dot
Dot products and Euclidean norms of half-float (`F16`) vectors, for similarity search and small
models. Each answer is an `F32` with an error bound that doesn't loosen as the vectors get longer.
Entries are loaded in pairs and added by fused multiply-add, with a compensation term for the
rounding error of each addition.

Add it to a Stet project with `stet add PATH/TO/THIS/FOLDER local/half_dot`.

```stet
import half { F16 }
import local/half_dot { Matrix }

fn halves(xs: [F32]) -> List<F16> { xs.map(F16.from_f32) }

fn main() {
  query = halves([3.0, 4.0])
  found = half_dot.dot(halves([2.0, -1.0]), query)
  Console.print("{found.value}, give or take {found.bound}")  // 2, give or take 0.0000011920929
  Console.print("{half_dot.norm(query)}")  // 5 ± 5.9604645e-7

  entries = halves([1.0, 0.0, 0.0, 1.0, 1.0, 1.0])  // Three rows of two.
  scores = Matrix.new(entries, 2).dots(query)
  Console.print("{scores.map(score => score.value)}")  // [3, 4, 7]
}
```

For a demo of a search, run `stet build examples/search.stet -o tmp/search && tmp/search`.

| Call | Returns | Fails with |
|-|-|-|
| `dot(a, b)` | An `Estimate { value, bound }` | `SizeMismatch`, or `NotFinite` for an infinity or a NaN |
| `norm(xs)` | An `Estimate` | `NotFinite` |
| `Matrix.new(entries, columns)` | A view of rows that are stored one after another | `BadShape`, unless they make whole rows |
| `matrix.dots(query)` | An `Estimate` for each row | `SizeMismatch`, `NotFinite` for the query, or `RowNotFinite` |
| `matrix.norms()` | An `Estimate` for each row | `RowNotFinite` |
| `matrix.row(i)` | That row's entries | Nothing, but it panics if there's no such row |

## The bound
The exact real answer is within `bound` of `value`. With unit roundoff u = 2⁻²⁴:

- A dot product's bound is **2u × Σ|aᵢbᵢ|**.
- A norm's bound is **2u × the norm**.

The bound is itself computed in floating point, and is within 0.003% of that formula. The real
error is at most 1.01u times the same quantity, which leaves ample room for that. The argument is at
the top of internal/kernel.stet.

## What's proved, and what's tested
Proved:
- No input makes `dot`, `norm`, `Matrix.new`, `dots` or `norms` panic.
- `dot` and `dots` fail with `SizeMismatch` exactly when the lengths differ.
- `Matrix.new` accepts exactly the shapes that make whole rows of 1 to 2⁵⁶ columns.
- When `dots` or `norms` succeeds, it returns as many results as there are rows.
- `norm` never returns a negative value. That it's never a NaN is only tested.

Only tested:
- The bound holds, and has the stated size. It's compared with exact integer arithmetic, and
  test/large.sh does that for the optimized code, on 2 million rows and on 100 million entries.
- Each product is exact. slow/every_product.stet tries all four billion.
- Appending a zero changes nothing, and a row gives the same result as it does alone.
- A norm is zero only for a vector of zeros.
- Infinities and NaNs are refused, and all other entries are accepted.

## Speed
A large matrix's rows are shared among the cores, and a single vector uses one. These are times on
a 4-core Xeon with AVX-512, from `stet build bench/main.stet -o tmp/bench && tmp/bench`.

| Input (1.5 GB) | A plain `F32` loop | half_dot on one core | On four |
|-|-:|-:|-:|
| `dots`, 7.68 million rows of 100 | 1,290 ms | 430 ms | 113 ms |
| `dots`, 1 million rows of 768 | 1,220 ms | 190 ms | 51 ms |
| `dot`, 384 million entries | 580 ms | 118 ms | |
