# Notes

## Open questions about the spec
None.

## Rules that must always hold
1. Every answer is within the stated bound of the exact product, for any finite entries, however
   large, small or mixed.
2. The device's sums are exact. It's never given a sum that's long enough to overflow.
3. A matrix with an infinite or undefined entry is refused before the device does any work, and no
   answer is ever infinite or undefined.
4. I pay for no more device work than I chose: `s` slices cost at most `s (s + 1) / 2` slice
   products, in at most `s` calls unless the sums have to be broken up.
5. The demo's density has all of the molecule's electrons, and is within 0.01 of the ground state's in
   every entry, however few slices found it. Where the demo can't be sure of that, it says that it
   couldn't find the density, even if it was right. Being sure takes no device work.
6. If I ask for an accuracy, every entry that I get meets it, however large, small or mixed my
   entries are. An entry whose terms are all zero is exactly 0.
7. I never pay for more slices than my limit, my quote, or one over the least count, and a refusal
   for the limit costs no device work.
8. If I ask for clearing, each finished entry that's smaller in size than my absolute part becomes 0,
   unless 0 would miss the accuracy. Its error bound grows by the size of what was cleared, rounded
   up. Every other entry keeps its bits and its bound, including one that's exactly the size of the
   absolute part, and one that came out as 0.
9. Clearing costs me nothing on the device. The slice count, the quote, the limit, the refusals and
   the device's work are the same with it on or off.

## Other rules
- Sizes are checked first, then the left matrix, then the right, and then any limit. A refusal names
  the first entry that's bad, or that came out too large, going by rows and counting from 0.
- A product is refused as too large by its computed answer, and not by the exact one. So the largest
  double times 1 is refused with six slices, and `[1e300, 1e200]` times `[0, 1e200]`, which is
  1e400, is 0 with eight slices.
- `error_bound` is infinite if the bound is too large for a double, as it is for that 0.
- An entry that rounds to zero or is cleared is 0, and never -0.
- `multiply` and `quote` have no limit on the slice count.
- Slices that would be all zeros at the end aren't made, so small whole numbers take one device call.
- Choosing a count never works out a product in floating point.
- A matrix may have no rows or no columns. A sum of no terms is 0.
- A slice count or a limit under 1, or an index outside a matrix, is the caller's bug, and panics.
- The demo gives up after 100 squarings, and reports that as no gap.
- A density's check and its energy use at least four slices, however few it was found with. With
  fewer, that takes one more product.
