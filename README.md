# half_dot
This Stet package computes dot products, norms, cosines and distances of half-float (`F16`) vectors,
and searches a matrix for the rows that best match a query. It's for similarity search over stored
vectors, and for small models whose weights are half floats.

A plain sum of such products drifts once a vector has a few thousand entries. This package carries
the rounding error of each addition along with the sum. Each answer is an `F32` that comes with an
error bound, and the bound doesn't loosen as the vectors get longer.

## Getting started
Make a program, and add the package to it.

```sh
stet new demo tool empty
cd demo
stet add PATH/TO/THIS/FOLDER local/half_dot
```

Put this in src/main.stet. It takes a dot product and a norm, and then finds the two stored vectors
that point most nearly the same way as the query.

```stet
import half { F16 }
import local/half_dot { Matrix }

fn halves(xs: [F32]) -> List<F16> { xs.map(F16.from_f32) }

fn main() {
  query = halves([3.0, 4.0])
  found = half_dot.dot(halves([2.0, -1.0]), query)
  Console.print("dot product: {found}")
  Console.print("norm: {half_dot.norm(query).to_fixed(7)}")

  entries = halves([1.0, 0.0, 0.0, 1.0, 1.0, 1.0])  // Three rows of two.
  matrix = Matrix.new(entries, 2)
  for hit in matrix.search(query, :cosine, 2) {
    Console.print("row {hit.row}: {hit.estimate.to_fixed(4)}")
  }
}
```

Then `stet run` prints this. The exact answer is always within the range that's shown.

```text
dot product: 2 ± 0.0000011920929
norm: 5.0000000 ± 0.0000006
row 2: 0.9899 ± 0.0001
row 1: 0.8000 ± 0.0001
```

For a larger demo, run `stet build examples/search.stet -o tmp/search && tmp/search` in this folder.
To work on the package itself, start with [AGENTS.md](AGENTS.md).

## The calls
| Call | Returns | Fails with |
|-|-|-|
| `dot(a, b)` | An `Estimate { value, bound }` | `SizeMismatch`, or `NotFinite` for an infinity or a NaN |
| `norm(xs)` | An `Estimate` | `NotFinite` |
| `cosine(a, b)` | An `Estimate` from -1 to 1 | `SizeMismatch`, `NotFinite`, or `ZeroVector { which }`, which is `:first` or `:second` |
| `distance(a, b)` | An `Estimate` of the Euclidean distance | `SizeMismatch` or `NotFinite` |
| `Matrix.new(entries, columns)` | A view of rows that are stored one after another | `BadShape`, unless they make whole rows |
| `matrix.dots(query)` | An `Estimate` for each row | `SizeMismatch`, `NotFinite` for the query, or `RowNotFinite` |
| `matrix.norms()` | An `Estimate` for each row | `RowNotFinite` |
| `matrix.search(query, measure, count)` | A `Match { row, estimate }` for each of the best rows | `NegativeCount`, `SizeMismatch`, `NotFinite`, `ZeroVector { which: :query }` or `RowNotFinite`, in that order |
| `matrix.row(i)` | That row's entries | Nothing, but it panics if there's no such row |
| `estimate.to_fixed(places)` | Text such as `0.1820 ± 0.0001` | `BadPlaces { places }` unless it's 0 to 15, or else `BadEstimate` |
| `json.encode(x)`, `json.decode<T>(text)` | The JSON of an `Estimate` or a `Match`, and back | `json.Error`, from `decode` |

An infinity or a NaN fails the call, which says where the first one is. One such entry fails a whole
matrix call, even a search that wouldn't have returned its row, or that asks for none.

## The bound
The exact real answer is within `bound` of `value`. With unit roundoff u = 2⁻²⁴:

- A dot product's bound is **2u × Σ|aᵢbᵢ|**.
- A norm's bound is **2u × the norm**.
- A distance's bound is **2u × the distance**.
- A cosine's bound is always **2u**.

The bound is itself computed in floating point, and is within 0.003% of that formula. The real
error is at most 1.01u times the same quantity, or 1.05u for a cosine, which leaves ample room for
that. Only past 2⁴² entries could a distance's error be more, and it's then still inside the bound.

**Don't write an estimate's fields one by one.** Printing `value` by itself, or writing it to JSON,
rounds it again, by up to half the bound. A range that's written from the two fields in that way can
just miss the exact answer. So print the whole estimate, which shows its value with up to 17 digits,
or use [`to_fixed`](#decimal-places), or write the whole of it as [JSON](#json).

## What's proved, and what's only tested
**The bound is proved for any finite vectors of up to 2²⁹ entries,** which is about 537 million, and
for a matrix with any number of such rows. Some calls are proved for longer vectors too.

| Calls | The bound is proved for vectors or rows of up to | Does that rest on the two given facts? |
|-|-|-|
| `dot`, `norm`, `dots` and `norms` | 2³⁶ entries (128 GiB) | Yes |
| `distance` | 2³⁶ entries | No |
| `cosine`, and `search` by any measure | 2²⁹ entries (1 GiB) | Yes |

**The two given facts** are about floating point, and not about this package's code. The prover
can't derive them, so they're only tested. One is that an `F32` holds the product of any two half
floats exactly, so a fused multiply-add gives the same result as multiplying and then adding. The
other is Knuth's theorem that his TwoSum steps find the exact rounding error of an addition.

Past a limit, the rules that have it are neither proved nor tested. They rest on the arguments at
the top of internal/kernel.stet and internal/differences.stet.

### Also proved, on the same terms as the table
- The bound is within 0.003% of its formula. The real error is at most the 1.01u or 1.05u above,
  though for a dot product or a norm, that's only proved up to 2²⁹ entries.
- Finite vectors of the same length are always accepted, except that a vector of zeros has no
  cosine. A refusal names the first entry that isn't finite, or else the first vector of zeros.
- A norm is zero exactly when all the entries are, and a distance exactly when the vectors are
  equal. A cosine is from -1 to 1, and is exactly 1 for a positive multiple and -1 for a negative
  one.
- A search returns exactly the best rows by their exact scores, in the order and number that
  [Search](#search) describes. It makes its refusals in the order that's listed above, and no
  others.

### Proved at any length
- No call panics, except `row` when there's no such row. Nor does writing an estimate or a list of
  matches as JSON, or reading one from any bytes.
- Different lengths, a negative count and a bad shape are always refused, and the failure has the
  numbers that were passed. Nothing else gets those failures. `Matrix.new` accepts any whole rows of
  1 to 2⁵⁶ columns, and `row` returns just that row.
- `dot`, `norm`, `cosine` and `distance` always refuse an infinity or a NaN, and so do `dots` and
  `search` in the query. For the first three, that rests on the given facts.
- A norm or a distance is never negative. No value that's returned is an infinity or a NaN, since
  that's checked on every call.
- `dots` and `norms` return an estimate for each row. Each of those, and each from `search`, has the
  same bits as its row gives alone. Vectors of odd length give the same bits with +0 appended, or
  are refused either way.
- `to_fixed` lays out, rounds and refuses as [Decimal places](#decimal-places) describes. The range
  that it shows covers the estimate's whole range, with the smallest bound that does.

The proofs work out the exact sums in whole numbers, and judge a search's order by those alone. To
judge an estimate, they turn the sums into an `F64`, whose own rounding is far smaller than the
bound. [proofs/README.md](proofs/README.md) is a map of them.

### Only tested
- The given fact about products is tried on all four billion of them, by slow/every_product.stet.
  TwoSum and fusing with any other number are tried on random numbers.
- The range that `"{estimate}"` prints holds the exact answer, and so does the one in its JSON.
  The rest of what [JSON](#json) describes is only tested too.
- Appending -0 changes nothing, a zero result is +0, and each failure's text says what's wrong.
- `to_fixed` writes no needless leading zero. Its proofs read an `F32`'s bits as IEEE 754 says, and
  the tests compare that with the float itself at every exponent.
- A search's memory is measured on stores of ties, and its speed on stores with deleted slots.
- The optimized, threaded code does what the source says. It's compared with exact integer
  arithmetic, with and without AVX-512. Dot products and norms are tried on 2 million rows and on
  100 million entries, and cosines, distances and searches on a million rows or 10 million entries.

## Search
The measure is `:dot_product`, `:cosine` or `:distance`. A search returns the `count` rows with the
largest dot product or cosine, or the smallest distance, best first, or all the rows if there are
fewer. By cosine it passes over rows of zeros, which stores use for deleted slots. The other
measures rank them like any row.

The exact real scores decide, and of rows that tie, the lower row number comes first. So keep the
order that you're given: estimates may be equal, or even slightly out of order, where the exact
scores aren't. Every row gets an estimate, and those that the bounds can't rule out are then ranked
in whole numbers, a batch at a time.

Beyond the store, a search takes 8 bytes for each row, up to about 500 bytes for each row that it
returns, and some 10 MB more, however many rows tie. So the best 10 of 20 million take under 0.2 GB.
[Speed](#speed) says how long it takes.

## Decimal places
`estimate.to_fixed(places)` shows both numbers with exactly that many digits after the point, or
with no point for 0 places, and never with an exponent. The value is rounded to the nearest, a tie
goes away from zero, and a zero has no minus sign. You can ask for 0 to 15 places, and any other
number is refused before the estimate is looked at.

The range that's shown still holds the exact answer. Its bound is the estimate's own, plus however
far rounding moved the value, rounded up. So to 0 places, 2.5 ± 0.5 is `3 ± 1` and 2.5 ± 0.75 is
`3 ± 2`. With few places, the bound that you see is mostly that rounding. A tiny norm or distance
may show as `0.00 ± 0.01`, but never as `0.00 ± 0.00`.

No call returns an estimate with an infinity, a NaN or a negative bound. If you make one by hand,
`to_fixed` fails with `BadEstimate`.

## JSON
`json.encode(estimate)` writes an object such as `{"value":5,"bound":5.960464477539062e-7}`. Its
range holds the exact answer, whether you read the numbers as exact decimals or in double precision,
where it's just the estimate's own range. A `Match` is an object with `row` and `estimate`, and
either type can be a field of your own.

`json.decode<Estimate>(text)` gives back the same bits. Any other number is read as the nearest
`F32`. A member that's missing, isn't a number or is too large for an `F32` gives a `json.Error`.

A hand-made estimate is written and read back as it is, even with a negative bound. An infinity or a
NaN is then a string, as `json` has it for any float. To refuse those, pass
`accepts_non_finite: false` to `decode`.

## Speed
A large matrix's rows are shared among the cores, and a single vector uses one. These are times on
a 4-core Xeon with AVX-512, from `stet build bench/main.stet -o tmp/bench && tmp/bench`.

| Input (1.5 GB) | A plain `F32` loop | half_dot on one core | On four |
|-|-:|-:|-:|
| `dots`, 7.68 million rows of 100 | 1,290 ms | 430 ms | 113 ms |
| `dots`, 1 million rows of 768 | 1,220 ms | 190 ms | 51 ms |
| `dot`, 384 million entries | 580 ms | 118 ms | |

A search for the best 10 of a million rows of 768 takes this long, as a multiple of the time for
`dots`. Rows that tie or nearly tie for a place need exact arithmetic, and so do all that are
returned, so a large count is slower too. Deleted slots don't, since rows of zeros are only read
once more. Rows with a large shared offset, such as 1000 plus unit noise, nearly tie by cosine.

| Measure | Ordinary rows | Half deleted | All deleted | All rows equal |
|-|-:|-:|-:|-:|
| `:dot_product` | 1.1 | 1.1 | 2.0 | 7 |
| `:cosine` | 1.8 | 1.8 | 1.6 | 13 |
| `:distance` | 1.4 | 2.0 | 2.5 | 12 |
