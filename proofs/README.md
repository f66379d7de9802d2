# A map of the proofs
The rules are claims on the public calls, and [terms.stet](../terms.stet) defines their words.
[proved.stet](../proved.stet) has the rules that compare two calls. This folder says why they hold.

**Start with estimates.stet.** Its `dot_is_right` is the whole argument for a dot product, in three
steps, and norms, cosines and distances go the same way.
1. The vector code gives the same bits as a plain model. That's claimed in internal/.
2. The model's sums are near the true sums, which are whole numbers.
3. Rounding them to an `F32` leaves the answer within its bound.

For a search, start with `estimates_are_sound` in ranges.stet, and then read
`best_contenders_are_best` in selection.stet.

Each file rests only on those above it. The last column leaves out the first group, which most of
the others use.

| File | What it has | Rests on |
|-|-|-|
| **The groundwork** | | |
| givens.stet | The two facts about floating point that are tested and not proved | |
| every_half.stet | The value of each half float, found by trying them all | |
| rounding.stet | Lemmas about a few float operations at a time | |
| model.stet | The model of internal/kernel.stet | |
| entries.stet | `are_finite` and `is_bad`, which say whether entries are finite | |
| tally.stet | The true sums of products, and how they're turned into floats | |
| **Dot products and norms** | | |
| not_finite.stet | An infinity or a NaN always shows in the total | |
| lane_error.stet | The error of one addition in a lane | |
| block_error.stet | The error of a block of 4,096 entries | lane_error |
| total_error.stet | The error of a whole vector, and the two size limits | lane_error, block_error |
| **Distances** | | |
| difference_model.stet | The model of internal/differences.stet | |
| difference_error.stet | The true sum of squared differences, and that model's error | difference_model, and total_error for its size limit alone |
| **Cosines and order** | | |
| true_order.stet | Which of two rows is truly better, and that their merits agree | difference_error |
| products.stet | Products of whole numbers keep their order as floats | |
| cosine_error.stet | The error of a cosine | total_error, true_order, products |
| **The public calls** | | |
| estimates.stet | Each call's estimate keeps its bound | not_finite, total_error, difference_error, cosine_error |
| selection.stet | The cutoff and the batches lose no good row, if the estimates' ranges are sound | true_order |
| ranges.stet | Those ranges are sound, so the matches are truly the best | estimates, selection, and what they rest on |
| reading.stet | How a reader takes the text of `to_fixed` | |

estimates.stet, selection.stet and ranges.stet are parts of half_dot.stet, since they're about its
private functions. found/ holds the proofs that took a long search, which `stet prove --thorough`
saves. Commit what it writes there.

The models, tally.stet, true_order.stet and reading.stet share no code with what they check, however
alike they look. If they did, one slip would change both.
