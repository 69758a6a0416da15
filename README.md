# ozaki
This Stet package multiplies matrices of doubles on an accelerator that can only multiply bytes. It
scales each row of one matrix and each column of the other by a power of two, and cuts the entries
into *slices* of one byte each, which is called Ozaki splitting. The device multiplies the slices,
and the package adds up the results exactly and rounds once. More slices give more accuracy, and
cost more device work. A simulated device is included.

## Multiplying two matrices
In your project, run `stet add PATH-TO-THIS-FOLDER lab/ozaki`. Then put this in src/main.stet, and
run `stet run`.

```stet
import lab/ozaki { Accelerator, Matrix, Simulator }

fn main() {
  left = Matrix { rows: 2, columns: 2, entries: [0.1, 0.2, 0.3, 0.4] }
  right = Matrix.filled_by(2, 3, (row, column) => 1.0 / F64(1 + row + column))

  var device = Simulator.new()
  product = with Accelerator = edit device { ozaki.multiply(left, right, slices: 4) }
  Console.print("{product.matrix.at(1, 2)} +/- {product.error_bound(1, 2)}")
  Console.print("{device.calls} device calls")
}
```
```text
0.20000000033178367 +/- 2.3283064587431575e-9
4 device calls
```

`multiply` uses eight slices unless you say otherwise. It fails with a `Refusal` if the sizes don't
match, if an entry is infinite or undefined, or if an entry of the answer is too large for a double.

A row's or a column's *scale* is the least power of two that's above all of its entries in size.
With `s` slices and sums of `k` terms, an entry whose row and column have scales `R` and `C` is
within

    5 s k R C / 256^s  +  |entry| / 2^53  +  2^-1074

of the exact product's. `error_bound` returns that bound, rounded up. It goes by the largest entries
in a row and a column, so far smaller ones can be lost without a refusal. For example,
`[1e10, 1e-10]` times `[1e-10, 1e10]` is 2, but eight slices give 0 +/- 1280. Asking for an accuracy
avoids that.

## Asking for an accuracy
`multiply_within` chooses the slice count for you, and `quote` tells you that count without a
device.

```stet
import lab/ozaki { Accelerator, Accuracy, Matrix, Simulator }

fn main() {
  decaying = Matrix.filled_by(100, 100, (row, column) => 1.0.ldexp(-(row - column).abs()))
  Console.print("The default accuracy takes {ozaki.quote(decaying, decaying)} slices.")

  with Accelerator = Simulator.new() {
    accuracy = Accuracy { absolute: 1e-9 }
    full = ozaki.multiply_within(decaying, decaying, accuracy)
    Console.print("With an absolute part, it takes {full.slices}.")

    cleared = ozaki.multiply_within(decaying, decaying, accuracy, clear_small: true)
    before = full.matrix.entries.count(entry => entry != 0.0)
    after = cleared.matrix.entries.count(entry => entry != 0.0)
    Console.print("Clearing leaves {after} of its {before} nonzero entries.")
  }
}
```
```text
The default accuracy takes 21 slices.
With an absolute part, it takes 6.
Clearing leaves 5840 of its 7744 nonzero entries.
```

An `Accuracy` has a `relative` part, by default 2^-53, and an `absolute` part, by default 0. It
panics if a part is negative, infinite or undefined, or if both are 0. An entry's *allowance* is the
relative part times the sum of its terms' sizes, plus the absolute part. The allowance takes the
place of the bound's first part, so each entry is within that of the exact product's, apart from its
rounding.

The *least count* is the smallest at which the bound's first part is within the allowance of every
entry that has a nonzero term. The package chooses that count or one more. If that's over `limit`,
which is 32 by default, the product is refused before the device does any work.

**Give an absolute part** when entries under some size don't matter to you, and make it the largest
error that you'd ignore. Without one, the smallest entry sets the count for all of them, and the
device's work grows as the count's square.

Entries under the absolute part still come back as tiny numbers, unless you pass
`clear_small: true`. Then each becomes 0, and its `error_bound` grows by the size of what was
cleared. An entry stays if 0 would miss the accuracy, which can only happen if its exact value is
over the absolute part.

## Using your own device
`Accelerator` is a port with one operation, which multiplies two matrices of signed bytes into
32-bit sums. accelerator.stet describes it, and tests/device.tests has a plain provider. A device's
sums are trusted, so the bound only holds if they're right. A device can't wait or report a failure.

## Running the demo
The demo finds the electron density of a made-up molecule of 96 atoms, by squaring a matrix until it
settles. It draws the molecule, and shows what each slice count costs. Run this in the package's
folder:

    stet build demo/main.stet -o tmp/demo && tmp/demo

## What's proved, and what's only tested
The proofs cover any entries, sizes, slice counts and accuracies. To check them, read the claims at
the top of `multiply` in ozaki.stet, and of `multiply_within` and `quote` in accuracy.stet.
bound.stet defines their terms, with a few from matrix.stet, accelerator.stet and
internal/doubles.stet.

**These are proved on any device:**
- Input is refused as bad exactly when its sizes don't match or it has an infinite or undefined
  entry, and then the device is never called. `multiply` and `quote` give the sizes that differ, or
  else name the first bad entry. The only other refusals are `too_large` and `over_limit`.
- An answer from `multiply` has the right size and only finite entries, and reports the input's
  scales.
- The device is never given a sum that's long enough to overflow. It does the work of at most
  `s (s + 1) / 2` slice products, in at most `s` calls if `s k` is at most 65,536.
- A quote is the least count or one more, and uses no device.
- `multiply_within` only uses the device through one call of `multiply`, with the quoted count, and
  only if that's within the limit. It only fails as `over_limit` if the quote is over the limit.
- With clearing off, its answer is that of `multiply`. Clearing only changes entries that are
  smaller than the absolute part, and only to 0. Such an entry only stays if 0 would miss the
  accuracy.

**These are proved on a device whose sums are right,** and the simulator's are proved to be:
- Every entry from `multiply` is within the bound. Every entry from `multiply_within` meets the
  accuracy, with clearing on or off. An entry whose terms are all zero is 0.
- When `multiply` fails as `too_large`, it names an entry whose exact value is too large for a
  double, or is within the bound's first part of that. No earlier entry had to be refused. An exact
  value that's too large isn't always refused, since a finite answer may be within its bound.

The proofs are about calls that return. They take a parallel loop to give a plain loop's result, and
vector instructions to do what the source says.

**These are only tested:**
- A call ends, and only panics if it's misused.
- The number that `error_bound` returns is close to the formula and never under it. Clearing adds to
  it for the entries that were cleared, and for no others.
- `multiply_within` fails as `too_large` just when `multiply` does.
- An answer's bits and the device's work are those of a plain version on big integers, and enough
  slices give the exact product, rounded once.
- Answers, refusals and quotes don't depend on the processor or the number of cores. The product of
  the transposes has the same quote and exactly the transposed answer, so a symmetric matrix's
  square is symmetric.
- The simulator counts its work correctly, and the methods of `Matrix` do what they say.
- The limits on time and memory below are met, on samples of each kind of matrix.
- The demo's densities agree with Jacobi's method. As it runs, the demo checks that each has all of
  its electrons and is within 0.01 of the ground state's in every entry, and otherwise says that it
  couldn't find it. demo/checks.stet gives the argument for that check, which isn't proved.

## Limits and measured times
You don't need this section to use the package. The times are the best of many runs on four cores
with AVX-512, and can double on a busy machine. To measure your own, build a program in bench/ as
you would the demo. The comment at its top gives any arguments that it takes.

### Multiplying
With eight slices, a product of 500 on a side takes about 6 ms, and one of 4,000 takes about 3 s and
0.85 GB. The chemist's run of 100 densities and 240 products in bench/load.stet takes about 1.1 s
and 24 MB.

### Choosing a count
On dense matrices of 500 on a side whose product takes a device call for each slice, asking for the
default accuracy takes at most twice as long as asking for the chosen count. The worst that was
measured took 1.96 times as long. Small whole numbers and powers of two take fewer calls, so that
limit doesn't cover them. These times are for 500 on a side and the default accuracy.

| Entries | Slices | By accuracy | By that count |
|-|-:|-:|-:|
| Dense, from -1 to 1 | 8 | 5.6 ms | 5.3 ms |
| Dense, with sizes that vary by a million | 10 | 8.6 ms | 8.1 ms |
| Dense whole numbers, from -9 to 9 | 9 | 0.9 ms | 0.7 ms |
| Dense powers of two, from 1 to 2^13 | 9 | 2.0 ms | 1.1 ms |
| Decaying, to 2^-100 in the corners | 21 | 32.4 ms | 31.6 ms |
| Mostly zero: a ring | 9 | 7.6 ms | 6.2 ms |
| Mostly zero: 2% filled at random | 11 | 8.6 ms | 6.8 ms |
| Half zeros and half ones | 9 | 1.5 ms | 0.7 ms |

Choosing for a large, mostly zero matrix can cost far more than the product. For the identity of
4,000 on a side, it takes about 1.1 s, and the product takes 0.15 s.

On a long, thin product, either way round, asking for an accuracy peaks at no more than one and a
half times the memory of asking for the chosen count. Transforming 10 million points by a 3 by 3
matrix peaks at 1.3 GB by accuracy or by count.

### Clearing
On an orthonormal or an overlap matrix of 500 to 3,000 on a side, a call with clearing takes at most
ten times as long as one without, with a loose relative part or the default.

Clearing can be far slower on any matrix if many entries are within their error of the absolute
part, as in the last three rows below. That includes an overlap matrix with the same number
everywhere off its diagonal. Another absolute part avoids it.

| The square of | Side | Relative, absolute | Clearing off | On |
|-|-:|-|-:|-:|
| An orthonormal matrix | 2,000 | 1e-8, 1e-10 | 0.32 s | 0.38 s |
| An overlap matrix, up to 3e-10 off the diagonal | 2,000 | default, 1e-9 | 0.5 s | 0.9 s |
| 1.0001 everywhere, with every entry just under | 2,000 | default, 2020 | 0.04 s | 0.6 s |
| The same, with every entry just over | 500 | default, 500.05 | 2.5 ms | 0.9 s |
| The same, with every entry just over | 2,000 | default, 2000.2 | 0.07 s | 79 s |

### The demo's smallest gap
Where the gap between the occupied orbitals and the empty ones is too small to be sure, the demo
says that it couldn't find the density. It always says so of a level that's only partly full, and of
a gap under about 2e-7 eV. With one slice or two, many densities fail whatever the gap is. These
figures are from 9,800 random molecules of up to 192 atoms.

| Slices | Smallest gap that was found | Largest that was too small |
|-:|-:|-:|
| 2 | 0.03 eV | 1.3 eV |
| 3 | 0.0006 eV | 0.003 eV |
| 4 | 3e-6 eV | 1.3e-6 eV |
| 5 or more | 6e-7 eV, the smallest there was | None |
