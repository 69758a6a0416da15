# Notes

## Open questions about the spec
- **What if the product is too large for a double?** The spec only refuses infinite entries that come
  in. No bound can hold for an infinite answer, so the product is refused too, as `too_large`. That
  goes by the computed answer, so it can be wrong either way if the bound reaches that far. The
  largest double times 1 is refused with six slices. `[1e300, 1e200]` times `[0, 1e200]` is 1e400,
  but eight slices give 0, with an infinite `error_bound`. More slices cure both. The alternative is
  to refuse every entry that its bound can't show to fit.
- **Should an answer be refused if its bound is larger than it is?** It isn't, since the spec leaves
  accuracy to the caller. So `[1e10, 1e-10]` times `[1e-10, 1e10]`, which plain doubles get right as
  2, is 0 +/- 1280 with the default eight slices, and only `error_bound` shows that.
- **Should a device's sums be checked?** They aren't, since the spec's device is simulated, and that
  one is proved. A device whose sums saturate gives wrong answers with small bounds. A checksum of
  each call would catch most such faults, for some work on the host.
- **How few device calls are "sparing"?** Taken as one call for each slice, and not one for each
  pair of slices, unless a sum is too long for one call.

## Rules that must always hold
1. Every answer is within the stated bound of the exact product, for any finite entries, however
   large, small or mixed.
2. The device's sums are exact. It's never given a sum that's long enough to overflow.
3. A matrix with an infinite or undefined entry is refused before the device does any work, and no
   answer is ever infinite or undefined.
4. I pay for no more device work than I chose: `s` slices cost at most `s (s + 1) / 2` slice
   products, in at most `s` calls unless the sums have to be broken up.
5. The demo's density is the molecule's ground state, with all of its electrons, or the demo says
   that it couldn't find it.

## Other rules
- A refusal names the first bad entry, by rows and counting from 0. Sizes are checked first, then
  the left matrix, and then the right. `too_large` names the first entry that came out too large.
- A matrix may have no rows or no columns. A sum of no terms is 0.
- A slice count under 1, or an index outside a matrix, is the caller's bug, and panics.
- An answer's bits don't depend on the processor or the number of cores, and the product of the
  transposes is exactly the transpose of the product. So a symmetric matrix's square is symmetric.
- An entry that rounds to zero is 0, and never -0.
- `error_bound` is infinite if the bound is too large for a double.
- The demo gives up after 100 squarings, as it has to if the highest occupied level is only partly
  full. With few slices, rounding may split such a level, and it then finds one of the ground states.
  One slice may also fail to part two close levels, which is reported as no gap too.
- A density's check and its energy use at least four slices, however few it was found with. With
  fewer, that takes one more product.
