# Notes

## Open questions about the spec
None.

## Rules that must always hold
1. Every answer is within the stated bound of the exact product, for any finite entries, however
   large, small or mixed.
2. The device's sums are exact. It's never given a sum that's long enough to overflow.
3. A matrix with an infinite or undefined entry is refused before the device does any work, and no
   answer is ever infinite or undefined.
4. I pay for no more device work than I chose: `s` slices cost at most `s (s + 1) / 2` slice
   products, in at most `s` calls unless the sums have to be broken up.
5. The demo's density has all of the molecule's electrons, and is within 0.01 of the ground state's in
   every entry, however few slices found it. Otherwise the demo says that it couldn't find it.
6. If I ask for an accuracy, every entry that I get meets it, however large, small or mixed my
   entries are. An entry whose terms are all zero is exactly 0.
7. I never pay for more slices than my limit, my quote, or one over the least count, and a refusal
   for the limit costs no device work.
8. Clearing only ever changes an entry to 0, and only one that was smaller than my absolute part. A
   small entry stays where 0 would miss the accuracy, and nowhere else.
9. Clearing costs me no more slices and no more device work.

## Other rules
- A refusal names the first bad entry, by rows and counting from 0. Sizes are checked first, then
  the left matrix, then the right, and then any limit. `too_large` names the first entry that came
  out too large.
- A product is refused as too large by its computed answer, and not by the exact one. So the largest
  double times 1 is refused with six slices, and `[1e300, 1e200]` times `[0, 1e200]`, which is
  1e400, is 0 with eight slices and has an infinite `error_bound`.
- With a given slice count, an answer isn't refused for being smaller than its bound, and there's no
  limit on the count.
- A device's sums are trusted, with no checksum. A device can't wait or report a failure.
- One device call for each slice is sparing. A sum that's too long for one call takes more.
- The count that's chosen for an accuracy depends only on the matrices and the accuracy, and is the
  same for the product of the transposes.
- Choosing a count never works out a product in floating point. On dense matrices of 500 on a side
  whose product takes a device call for each slice, asking for the default accuracy takes at most
  twice as long as asking for the chosen count. Small whole numbers and powers of two, which take
  fewer calls, may cost what they do today, and README.md keeps their measured times.
- On a long, thin product, either way round, asking for an accuracy peaks at no more than one and a
  half times the memory of asking for the chosen count.
- Choosing for a large, mostly zero matrix may cost what it does today, which is far more than the
  product. README.md keeps the measured time for the identity of 4,000 on a side.
- Clearing is off unless it's asked for. It goes by the finished entry, and not by its terms: one
  that's smaller in size than the absolute part becomes 0, and never -0, unless that would break rule
  6. One that's exactly that size stays.
- A cleared entry's error bound grows by the size of what was cleared, rounded up. Every other entry,
  including one that came out as 0, keeps its bits and its error bound.
- The slice count, the quote, the limit, the refusals and the device's work are the same with
  clearing on or off.
- On an orthonormal or an overlap matrix of 500 to 3,000 on a side, a call with clearing takes at most
  ten times as long as one without, with a loose relative part or the default. It may be far slower
  on any matrix if many entries are within their error of the absolute part, as README.md says.
- A matrix may have no rows or no columns. A sum of no terms is 0.
- A slice count or a limit under 1, or an index outside a matrix, is the caller's bug, and panics. So
  is an accuracy with a part that's negative, infinite or undefined, or with both parts 0.
- An answer's bits don't depend on the processor or the number of cores, and the product of the
  transposes is exactly the transpose of the product. So a symmetric matrix's square is symmetric.
- An entry that rounds to zero is 0, and never -0.
- `error_bound` is infinite if the bound is too large for a double.
- The demo gives up after 100 squarings, and reports that as no gap. It also gives up where the gap is
  too small to be sure of rule 5, even if the density is right. So it never finds one for a level
  that's only partly full. Being sure takes no device work.
- A density's check and its energy use at least four slices, however few it was found with. With
  fewer, that takes one more product.
