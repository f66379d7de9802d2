# half_dot
Dot products, norms, cosines and distances of half-float (`F16`) vectors, and a search for the best
rows of a matrix. Each answer is an `F32` with an error bound that doesn't loosen as the vectors get
longer. Entries are loaded in pairs and their products added by fused multiply-add, with a
compensation term for the rounding error of each addition.

Add it to a Stet project with `stet add PATH/TO/THIS/FOLDER local/half_dot`.

```stet
import half { F16 }
import local/half_dot { Matrix }

fn halves(xs: [F32]) -> List<F16> { xs.map(F16.from_f32) }

fn main() {
  query = halves([3.0, 4.0])
  found = half_dot.dot(halves([2.0, -1.0]), query)
  Console.print("{found}")  // 2 ± 0.0000011920929
  Console.print("{half_dot.norm(query)}")  // 5 ± 5.9604645e-7
  Console.print(half_dot.norm(query).to_fixed(7))  // 5.0000000 ± 0.0000006

  entries = halves([1.0, 0.0, 0.0, 1.0, 1.0, 1.0])  // Three rows of two.
  matrix = Matrix.new(entries, 2)
  Console.print("{matrix.dots(query).map(score => score.value)}")  // [3, 4, 7]

  for hit in matrix.search(query, :cosine, 2) {
    Console.print("row {hit.row}: {hit.estimate.to_fixed(4)}")
    // row 2: 0.9899 ± 0.0001
    // row 1: 0.8000 ± 0.0001
  }
}
```

For a demo of a search, run `stet build examples/search.stet -o tmp/search && tmp/search`.

| Call | Returns | Fails with |
|-|-|-|
| `dot(a, b)` | An `Estimate { value, bound }` | `SizeMismatch`, or `NotFinite` for an infinity or a NaN |
| `norm(xs)` | An `Estimate` | `NotFinite` |
| `cosine(a, b)` | An `Estimate` from -1 to 1 | `SizeMismatch`, `NotFinite`, or `ZeroVector { which }`, which is `:first` or `:second` |
| `distance(a, b)` | An `Estimate` of the Euclidean distance | `SizeMismatch` or `NotFinite` |
| `Matrix.new(entries, columns)` | A view of rows that are stored one after another | `BadShape`, unless they make whole rows |
| `matrix.dots(query)` | An `Estimate` for each row | `SizeMismatch`, `NotFinite` for the query, or `RowNotFinite` |
| `matrix.norms()` | An `Estimate` for each row | `RowNotFinite` |
| `matrix.search(query, measure, count)` | A `Match { row, estimate }` for each of the best rows | `NegativeCount`, `SizeMismatch`, `NotFinite`, `ZeroVector { which: :query }` or `RowNotFinite`, in that order |
| `matrix.row(i)` | That row's entries | Nothing, but it panics if there's no such row |
| `estimate.to_fixed(places)` | Text such as `0.1820 ± 0.0001` | `BadPlaces { places }` unless it's 0 to 15, or else `BadEstimate` |
| `json.encode(x)`, `json.decode<T>(text)` | The JSON of an `Estimate` or a `Match`, and back | `json.Error`, from `decode` |

An infinity or a NaN fails the call, which says where the first one is. One such entry fails a whole
matrix call, even a search that wouldn't have returned its row.

## Search
The measure is `:dot_product`, `:cosine` or `:distance`. A search returns the `count` rows with the
largest dot product or cosine, or the smallest distance, best first, or all the rows if there are
fewer. By cosine it passes over rows of zeros, which stores use for deleted slots. The other measures
rank them like any row.

The exact real scores decide, and of rows that tie, the lower row number comes first. So keep the
order that you're given: estimates may be equal, or even slightly out of order, where the exact
scores aren't. Every row gets an estimate, and those that the bounds can't rule out are then ranked
in whole numbers, a batch at a time.

Beyond the store, a search takes 8 bytes for each row, up to about 500 bytes for each row that it
returns, and some 10 MB more, however many rows tie. So the best 10 of 20 million take under 0.2 GB.

## The bound
The exact real answer is within `bound` of `value`. With unit roundoff u = 2⁻²⁴:

- A dot product's bound is **2u × Σ|aᵢbᵢ|**.
- A norm's bound is **2u × the norm**.
- A distance's bound is **2u × the distance**.
- A cosine's bound is always **2u**.

The bound is itself computed in floating point, and is within 0.003% of that formula. The real
error is at most 1.01u times the same quantity, or 1.05u for a cosine, which leaves ample room for
that. The arguments are at the top of internal/kernel.stet and internal/differences.stet. Only past
2⁴² entries could a distance's error be more, and it's then still inside the bound.

An `Estimate` prints its value with up to 17 digits, so the printed range holds the exact answer too.
Printing `value` by itself, or writing it to JSON, rounds it again, by up to half the bound. A range
that's written from the two fields in that way can just miss the exact answer. To export an
estimate, write the whole of it as [JSON](#json).

## JSON
`json.encode(estimate)` writes an object such as `{"value":5,"bound":5.960464477539062e-7}`. Its
range holds the exact answer, whether you read the numbers as exact decimals or in double precision,
where it's just the estimate's own range.
A `Match` is an object with `row` and `estimate`, and either type can be a field of your own.

`json.decode<Estimate>(text)` gives back the same bits. Any other number is read as the nearest
`F32`. A member that's missing, isn't a number or is too large for an `F32` gives a `json.Error`.

A hand-made estimate is written and read back as it is, even with a negative bound. An infinity or a
NaN is then a string, as `json` has it for any float. To refuse those, pass
`accepts_non_finite: false` to `decode`.

## Decimal places
`estimate.to_fixed(places)` shows both numbers with exactly that many digits after the point, or with
no point for 0 places, and never with an exponent. The value is rounded to the nearest, a tie goes
away from zero, and a zero has no minus sign.

The range that's shown still holds the exact answer. Its bound is the estimate's own, plus however
far rounding moved the value, rounded up. So to 0 places, 2.5 ± 0.5 is `3 ± 1` and 2.5 ± 0.75 is
`3 ± 2`. With few places, the bound that you see is mostly that rounding. A tiny norm or distance may
show as `0.00 ± 0.01`, but never as `0.00 ± 0.00`.

No call returns an estimate with an infinity, a NaN or a negative bound. If you make one by hand,
`to_fixed` fails with `BadEstimate`.

## What's proved, and what's tested
**Proved for every input:**
- No call panics, except `row` when there's no such row. Nor does writing an estimate or a list of
  matches as JSON, or reading one from any bytes.
- `dot`, `cosine`, `distance` and `dots` fail with `SizeMismatch` exactly when the lengths differ.
- `search` refuses a negative count, then a query of the wrong length, then a query with an
  infinity or a NaN.
- `Matrix.new` accepts exactly the shapes that make whole rows of 1 to 2⁵⁶ columns, and `row` returns
  just that row's entries.
- A `SizeMismatch` or a `BadShape` reports the sizes that were passed.
- `dots` and `norms` return one result for each row, with the same bits as that row gives alone.
- Each estimate that `search` returns has the same bits as its row and the query give alone.
- Vectors of odd length give the same bits with +0 appended, or are refused either way.
- A norm or a distance is never negative.
- No value that's returned is an infinity or a NaN, since that's checked on every call.
- `distance` always refuses an infinity or a NaN.
- `to_fixed` refuses places outside 0 to 15, and reports the number. Next it refuses an estimate with
  an infinity, a NaN or a negative bound. For anything else it returns text:
  - The text is a value, ` ± ` and a bound. Each has exactly the places that you asked for, and at
    least one digit before them. The only sign is the minus of a value that's shown below zero.
  - No number with those places is nearer to the estimate's value, and a tie goes away from zero.
  - The range that's shown covers the estimate's whole range, with the smallest bound that does.

**Proved of distances, for up to 2³⁶ entries (128 GiB):**
- Finite entries are always accepted, and a refusal names the first one that isn't finite.
- The exact distance is within the bound, and the bound is within 0.003% of its formula.
- The real error is at most 1.01u × the distance.
- A distance is zero exactly when the vectors are equal entry by entry.

**Proved, given two facts about floating point** that the prover can't derive. One is that an `F32`
holds the product of any two half floats exactly, so a fused multiply-add gives the same result as
multiplying and then adding. The other is Knuth's theorem that his TwoSum steps find the exact
rounding error of an addition. Both are in proofs/givens.stet, and neither is about this package's
code.
- A dot product, a norm or a cosine always refuses an infinity or a NaN.
- For dot products and norms of vectors or rows of up to 2³⁶ entries:
  - Finite entries are always accepted, and a refusal names the first one that isn't finite.
  - The exact answer is within the bound, and the bound is within 0.003% of its formula.
  - A norm is zero exactly when all the entries are.
- For vectors or rows of up to 2²⁹ entries (1 GiB), and any number of rows:
  - A dot product's real error is at most 1.01u × Σ|aᵢbᵢ|, and a norm's is at most 1.01u × the norm.
  - Finite vectors have a cosine unless one is all zeros, and a refusal names the right entry or
    vector.
  - A cosine is from -1 to 1, its bound is 2u, and its real error is at most 1.05u. It's exactly 1
    when one vector is a positive multiple of the other, and -1 for a negative multiple.
  - A search returns exactly the best rows by their exact scores, in order, with ties going to the
    lower row number. It returns as many as were asked for, or all that there are, and by cosine
    never a row of zeros.
  - After the refusals above, a search refuses a query of zeros for cosine, and then the matrix's
    first infinity or NaN, whatever the count. It refuses nothing else.

For vectors longer than a rule's limit of 2²⁹ or 2³⁶ entries, that rule is neither proved nor tested.
It rests on the arguments at the top of internal/kernel.stet and internal/differences.stet.

The proofs work out the exact sums in whole numbers (proofs/tally.stet), and judge a search's order
by those alone (proofs/true_order.stet). To judge a dot product, a norm, a cosine or a distance, they
turn the sums into an `F64`, whose own rounding is far smaller than the bound. They judge `to_fixed`
by reading its text back (proofs/reading.stet).

**Only tested:**
- The two given facts. Each product is exact: test/large.sh tries 65 million, and
  slow/every_product.stet tries all four billion. TwoSum and fusing are tried on random numbers.
- Appending -0 changes nothing, and a zero result is +0.
- The range that `"{estimate}"` prints holds the exact answer.
- So does the range in an estimate's JSON, which reads back as the same bits. Other numbers are read
  as the nearest `F32`, and bad JSON is refused.
- `to_fixed` writes no needless leading zero.
- The proofs of `to_fixed` read an `F32`'s bits as the right number. They follow IEEE 754, and the
  tests compare that with the float itself at every exponent.
- The text of each failure.
- A search's memory, which test/memory.sh measures on stores of ties and near ties, and its speed
  with deleted slots, which test/deleted.sh times.
- That the optimized, threaded code does what the source says. test/large.sh compares it with exact
  integer arithmetic, on 2 million rows and on 100 million entries, with and without AVX-512.
  test/search.sh does the same for cosines, distances and searches, on a million rows and 10 million
  entries. The other tests make that comparison on unoptimized code, without relying on the given
  facts.

## Speed
A large matrix's rows are shared among the cores, and a single vector uses one. These are times on
a 4-core Xeon with AVX-512, from `stet build bench/main.stet -o tmp/bench && tmp/bench`.

| Input (1.5 GB) | A plain `F32` loop | half_dot on one core | On four |
|-|-:|-:|-:|
| `dots`, 7.68 million rows of 100 | 1,290 ms | 430 ms | 113 ms |
| `dots`, 1 million rows of 768 | 1,220 ms | 190 ms | 51 ms |
| `dot`, 384 million entries | 580 ms | 118 ms | |

A search for the best 10 of a million rows of 768 takes this long, as a multiple of the time for
`dots`. Rows that tie or nearly tie for a place need exact arithmetic, and so do all that are
returned, so a large count is slower too. Deleted slots don't, since rows of zeros are only read
once more. Rows with a large shared offset, such as 1000 plus unit noise, nearly tie by cosine.

| Measure | Ordinary rows | Half deleted | All deleted | All rows equal |
|-|-:|-:|-:|-:|
| `:dot_product` | 1.1 | 1.1 | 2.0 | 7 |
| `:cosine` | 1.8 | 1.8 | 1.6 | 13 |
| `:distance` | 1.4 | 2.0 | 2.5 | 12 |
