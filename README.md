# ozaki
A Stet package that multiplies matrices of doubles on an accelerator that can only multiply bytes,
by Ozaki splitting. It scales each row of one matrix and each column of the other by a power of two,
cuts the entries into signed bytes, has the device multiply the slices, adds up the results exactly,
and rounds once.

Add it to a project with `stet add PATH-TO-THIS-FOLDER lab/ozaki`, and then:

```stet
import lab/ozaki { Accelerator, Matrix, Simulator }

fn main() {
  left = Matrix { rows: 2, columns: 2, entries: [0.1, 0.2, 0.3, 0.4] }
  right = Matrix.filled_by(2, 3, (row, column) => 1.0 / F64(1 + row + column))

  var device = Simulator.new()
  product = with Accelerator = edit device { ozaki.multiply(left, right, slices: 4) }

  // This prints 0.20000000033178367 +/- 2.3283064587431575e-9, and then 4 device calls.
  Console.print("{product.matrix.at(1, 2)} +/- {product.error_bound(1, 2)}")
  Console.print("{device.calls} device calls")
}
```

`multiply` fails with a `Refusal` if the sizes don't match, if an entry is infinite or undefined, or
if an entry of the answer is too large for a double.

## Asking for an accuracy
`multiply_within` chooses the slice count for you, and `quote` tells you that count without a device.

```stet
import lab/ozaki { Accelerator, Accuracy, Matrix, Simulator }

fn main() {
  decaying = Matrix.filled_by(100, 100, (row, column) => 1.0.ldexp(-(row - column).abs()))
  Console.print("{ozaki.quote(decaying, decaying)} slices")  // 21 slices

  with Accelerator = Simulator.new() {
    fine = ozaki.multiply_within(decaying, decaying)
    Console.print("{fine.matrix.at(0, 99)} with {fine.slices}")  // 1.5777218104420236e-28 with 21

    coarse = ozaki.multiply_within(decaying, decaying, Accuracy { absolute: 1e-10 }, limit: 8)
    Console.print("{coarse.matrix.at(0, 99)} with {coarse.slices}")  // 0 with 6
  }
}
```

An `Accuracy` has a `relative` part, by default 2^-53, and an `absolute` part, by default 0. They
have to be finite and not negative, and can't both be 0, or the call panics. An entry's *allowance* is the relative part
times the exact sum of `|a b|` over its terms, plus the absolute part. Each entry is within

    its allowance  +  |entry| / 2^53  +  2^-1074

of the exact product's, and one whose terms are all zero is exactly 0.

The *least count* is the smallest at which the first part of the bound below is at most the
allowance, for every entry that has a nonzero term. The package chooses that count or one more, and
then does just what `multiply` does with it. If it's over `limit`, by default 32, the product is
refused as `over_limit` before the device does any work. A quote has no limit.

**Give an absolute part** when entries under some size don't matter to you, as the far ones of a
decaying matrix often don't. Without one, the smallest entry sets the count for all of them, and the
device's work grows as the count's square. Use the largest error that you'd ignore in any entry.

Choosing works on the entries' exponents, in whole numbers. These are the best times for 500 by 500
matrices and the default accuracy, on four cores with AVX-512. They vary by 20% or so.

| Entries | Slices | By accuracy | By that count |
|-|-:|-:|-:|
| Dense, from -1 to 1 | 8 | 5.6 ms | 5.3 ms |
| Dense, with sizes that vary by a million | 10 | 8.6 ms | 8.1 ms |
| Dense whole numbers, from -9 to 9 | 9 | 0.9 ms | 0.7 ms |
| Dense powers of two, from 1 to 2^13 | 9 | 2.0 ms | 1.1 ms |
| Dense, growing by 2^14 along each row, times powers of two up to 32 | 9 | 4.2 ms | 3.0 ms |
| Decaying, to 2^-100 in the corners | 21 | 32.4 ms | 31.6 ms |
| Mostly zero: a ring | 9 | 7.6 ms | 6.2 ms |
| Mostly zero: 2% filled at random | 11 | 8.6 ms | 6.8 ms |
| Half zeros and half ones | 9 | 1.5 ms | 0.7 ms |

Dense matrices of similar entries are settled a row at a time, without reading any terms, and most
other dense ones by a quick sum of each entry's heaviest terms. Of about 800 graded pairs that were
drawn to be dear, nearly all took under 1.5 times as long by accuracy as by count, and the worst
took 1.96 times.

An entry with no nonzero term is the dearest, since all of its terms' exponents are read. So choosing
can cost more than a product that takes one device call, if about half of the entries or more are
zero. For the identity of 4,000 on a side, it takes about 1.1 s, and the product 0.15 s.

Choosing takes little memory, since it looks at 4,096 rows and columns at a time. Transforming 10
million points by a 3 by 3 matrix peaks at 1.3 GB, by accuracy or by count.

## Clearing the entries that don't matter
Entries under your absolute part still come back as tiny numbers, unless you ask to clear them.

```stet
import lab/ozaki { Accelerator, Accuracy, Matrix, Simulator }

fn main() {
  decaying = Matrix.filled_by(100, 100, (row, column) => 1.0.ldexp(-(row - column).abs()))
  accuracy = Accuracy { absolute: 1e-9 }

  with Accelerator = Simulator.new() {
    full = ozaki.multiply_within(decaying, decaying, accuracy)
    Console.print("{full.matrix.entries.count(x => x != 0.0)} nonzero")  // 7744 nonzero

    banded = ozaki.multiply_within(decaying, decaying, accuracy, clear_small: true)
    Console.print("{banded.matrix.entries.count(x => x != 0.0)} nonzero")  // 5840 nonzero
  }
}
```

An entry that comes out smaller in size than the absolute part is returned as 0, and its
`error_bound` grows by the size of what was cleared. Every other entry keeps its bits and its bound.
The slice count, the refusals and the device's work don't change.

**Every entry still meets the accuracy,** so a small one stays if 0 wouldn't. With an absolute part
of 1e-9, `[1]` times `[1.002e-9]` comes out as 9.895e-10, and isn't cleared. That can only happen if
the exact entry is over the absolute part.

Telling that takes no device work. The error bound settles most entries, a quick estimate of the
terms' sum nearly all of the rest, and an exact sum what's left. The orthonormal and overlap matrices
below took one to four times as long with clearing as without, at every accuracy that was tried.
Larger overlaps, of 1e-5 to 1e-3, took up to six times. These are best times, measured as above:

| The square of | Side | Relative, absolute | Clearing off | On |
|-|-:|-|-:|-:|
| An orthonormal matrix | 500 | 1e-8, 1e-10 | 6 ms | 9 ms |
| The same | 2,000 | 1e-8, 1e-10 | 0.32 s | 0.38 s |
| An overlap matrix, 3e-10 off the diagonal | 2,000 | default, 1e-9 | 0.5 s | 0.9 s |
| A decaying matrix | 500 | default, 1e-14 | 13 ms | 16 ms |
| 1.0001 everywhere, with every entry just under | 2,000 | default, 2020 | 0.04 s | 0.6 s |
| The same, with every entry just over | 500 | default, 500.05 | 2.5 ms | 0.9 s |
| The same | 2,000 | default, 2000.2 | 0.07 s | 79 s |

**Clearing is still slow if many entries are within their error of the absolute part,** as in the last
three rows. Where they're just under it, the estimate has to read all of their terms. Where they come
out under it but are really over, or are too close to tell, each takes an exact sum, at 7 to 10 ns a
term. Either way it takes many entries that are nearly equal, and another absolute part avoids it.
An overlap matrix is no exception, if it has the same number everywhere off its diagonal.

## The bound, and what slices cost
A row's or a column's *scale* is the least power of two that's above all of its entries in size.
With `s` slices and sums of `k` terms, an entry whose row and column have scales `R` and `C` is within

    5 s k R C / 256^s  +  |entry| / 2^53  +  2^-1074

of the exact product's. `error_bound` returns that, rounded up. The last two parts are the rounding
to a double. A row or a column of zeros gives exact zeros.

| Slices | First part, over `k R C` | Slice products | Device calls |
|-:|-:|-:|-:|
| 2 | 1.5e-4 | 3 | 2 |
| 4 | 4.7e-9 | 10 | 4 |
| 6 | 1.1e-13 | 21 | 6 |
| 8, the default | 2.2e-18 | 36 | 8 |

The bound goes by the *largest* entries in a row and a column. If far smaller ones matter, add a
slice for each factor of 256. Otherwise they can be lost altogether, and only `error_bound` shows it:
`[1e10, 1e-10]` times `[1e-10, 1e10]` is 2, but eight slices give 0 +/- 1280. Asking for an
accuracy avoids that.

Slices that would be all zeros at the end aren't made, so small whole numbers take one call, and a
very large count gives the exact product, rounded once.

## The device
`Accelerator` is a port with one operation, which multiplies two matrices of signed bytes into 32-bit
sums of at most 65,536 terms (accelerator.stet). Slice products of the same weight share a call, and
a longer sum is broken into several. `Simulator` provides the port and counts its work. To use
another device, provide the port yourself. Its sums are trusted: nothing checks them as the
package runs, and the bound only holds if they're right. A device can't wait or report a failure: a
provider that waits doesn't compile, and the operation has no result but its sums.

## The demo and the benchmarks
    stet build demo/main.stet -o tmp/demo && tmp/demo
    stet build bench/main.stet -o tmp/bench && tmp/bench 500 500 500 8
    stet build bench/load.stet -o tmp/load && tmp/load
    stet build bench/choosing_table.stet -o tmp/accuracy && tmp/accuracy 500 60
    stet build bench/choosing_limit.stet -o tmp/choosing && tmp/choosing 60 10
    stet build bench/clearing_table.stet -o tmp/clearing && tmp/clearing 500 10
    stet build bench/clearing_limit.stet -o tmp/squares && tmp/squares orthonormal 2000 3 1e-8 1e-10

The demo finds the electron density of a made-up flake of 96 carbon, boron and nitrogen atoms, in
Hückel's model, by squaring a matrix until it settles. That takes 26 products and 208 device calls.
It draws the molecule, and then repeats the run with each slice count, in under 0.1 s altogether.

The first benchmark takes rows, depth, columns and slices, and times one product. The second is a
chemist's run of many, where half of the large products have 8 slices, a quarter 4 and a quarter 12.
These are its best times on four cores with AVX-512. They were up to twice as long when the machine
was busy. Slicing and rounding have since moved to whole numbers, so that they could be proved. That
adds about 3% to this run's time, and more where sums are only a few terms long.

| Work | Each | In all |
|-|-:|-:|
| 100 densities of the flake | 3.3 ms | 0.33 s |
| 80 products, 300 by 300 times 300 by 300 | 1.6 ms | 0.13 s |
| 80 products, 500 by 500 times 500 by 500 | 6.6 ms | 0.53 s |
| 80 products, 437 by 437 times 437 by 150 | 1.9 ms | 0.15 s |

The run peaks at about 24 MB. One product of 4,000 on a side takes about 3 s and 0.85 GB with 8
slices. A product uses up to four cores for each 512 rows. The last four benchmarks give the times
for asking for an accuracy and for clearing, above.

## Limits on time and memory
- On dense matrices of 500 on a side whose product takes a device call for each slice, asking for the
  default accuracy takes at most twice as long as asking for the chosen count.
- On a long, thin product, either way round, asking for an accuracy peaks at no more than one and a
  half times the memory of asking for the chosen count.
- On an orthonormal or an overlap matrix of 500 to 3,000 on a side, a call with clearing takes at most
  ten times as long as one without, with a loose relative part or the default.

## What's proved, and what's tested
### Proved of `multiply`, on any device
- Input is refused exactly when its sizes don't match or it has an infinite or undefined entry, and
  then the device is never called. The only other refusal is `too_large`.
- A refusal of the input gives the sizes that differ, or else names the first bad entry, in the left
  matrix before the right.
- An answer has the right size, its entries are all finite, and the scales that it reports are the
  input's.
- The device is never given a sum that's long enough to overflow 32 bits, whatever the bytes are.
- The device does the work of at most `s (s + 1) / 2` slice products. That takes at most `s` calls
  if `s k` is at most 65,536.

### Proved of `multiply`, on the simulator or any device whose sums are right
- Every entry of an answer is within the bound above of the exact product's, for any finite entries,
  any sizes and any slice count. An entry whose terms are all zero is zero.
- `too_large` names an entry whose exact value is too large for a double, or is so close that the
  bound's first part could take it over. No earlier entry had to be refused. An exact value that's
  too large isn't always refused, since a finite answer may be within its bound.

### Proved of `quote` and `multiply_within`
- A quote is the least count or one more, for any finite entries, any sizes and any accuracy. It uses
  no device, and refuses just the input that `multiply` does, in the same words.
- `multiply_within` calls `multiply` at most once, with the quoted count, and only if that's within
  the limit. `over_limit` gives the quote and the limit, and only comes if the quote is the larger.
- Bad input is refused whatever the limit is. Neither that refusal nor `over_limit` calls the device.
  The only other refusal is `too_large`. That it comes just when `multiply` gives it is only tested.
- On a device whose sums are right, every entry of an answer is within its allowance of the exact
  product's, plus the rounding, with clearing on or off. An entry whose terms are all zero is zero.
- With clearing off, the answer is `multiply`'s own. Clearing only changes entries that are smaller
  than the absolute part, and only to 0, never -0. Such an entry only stays nonzero if 0 would miss
  the accuracy.
- Clearing costs no slices or device work: the device is only used by that one call of `multiply`.

To check these, read the claims at the top of `multiply` in ozaki.stet, and of `multiply_within` and
`quote` in accuracy.stet. bound.stet defines their terms in exact arithmetic, with a few definitions
from matrix.stet, accelerator.stet and internal/doubles.stet.

### Proved of the steps
- The simulator's sums are exact, for every shape that the port allows and all bytes. Its kernel
  adds without overflow checks, and this is why it can.
- Slicing rounds each entry to the nearest unit of its last slice, for any slice count, and stores
  each digit where the device looks for it. It only makes fewer slices if those lose nothing.
- The totals are exact, and each is rounded once to the nearest double, with ties to even. That
  covers subnormals and overflow.
- Clearing's estimate never says that a sum is under a limit that it's over.

### Where the proofs stop
- They're about calls that return. That a call ends, and doesn't panic, is only tested. Indexes and
  the package's own sums are checked as it runs wherever the compiler couldn't prove them safe.
- They take a parallel loop to give a plain loop's result, and vector instructions to give what the
  source says.

### Only tested
- The number that `error_bound` returns. The proofs cover the bound's formula, and the scales, depth
  and slice count that go into it. Tests show that the number is close to the formula and never under
  it, that it grows by what was cleared, and that clearing leaves other entries' bounds alone.
- That the answer's bits and the device's work are exactly those of a plain version on big integers
  (tests/plain.tests). That includes sums of mixed digits that are broken up, and how few calls they
  take.
- That enough slices give the exact product rounded once, and that the product of the transposes is
  the transpose of the product.
- That a quote is the same for the product of the transposes, on any number of cores, and with or
  without AVX-512 (test/accuracy.sh). That a bad accuracy or limit panics. That the quick sum of
  an entry's heaviest terms leaves a quote as it would be without it.
- That answers and refusals are the same on one core and on several, and with or without AVX-512
  (test/cores.sh). That clearing is the same on one core and on four (test/clearing.sh).
- How long clearing and choosing take, and choosing's memory (test/clearing-time.sh,
  test/choosing-time.sh and test/memory.sh).
- The simulator's counts of its work, and the methods of `Matrix`.
- The demo's density, against Jacobi's method.

The bound, the quotes, the accuracy, clearing, the rounding and the simulator's sums are tested too,
against exact arithmetic. The inputs include subnormals, huge entries, ties, cancellation, the worst
digits and long sums.

### Checked as the demo runs
Each density has its electron count and its equations checked, to 0.001. Then it's checked to be
within 0.01 of the ground state's in every entry, by a bound that allows for the gap between the
occupied orbitals and the empty ones, the device's errors and the check's own rounding. The demo gives
up if a check fails. The checks are only tested, and the bound's argument is in a comment above
`is_sure` in demo/checks.stet.

**Where the gap is too small to be sure, the demo says that it couldn't find the density,** even if it
would have been right. It always says so of a level that's only partly full, which has no gap. The
limit depends on the slices and the molecule. These are from 9,800 random ones of up to 192 atoms:

| Slices | Smallest gap that was found | Largest that was too small |
|-:|-:|-:|
| 2 | 0.03 eV | 1.3 eV |
| 3 | 0.0006 eV | 0.003 eV |
| 4 | 3e-6 eV | 1.3e-6 eV |
| 5 or more | 6e-7 eV, the smallest there was | |

No count finds a gap under about 2e-7 eV, which would take more than 100 squarings. With one slice or
two, many densities miss their equations whatever the gap is.
