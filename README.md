# ozaki
A Stet package that multiplies matrices of doubles on an accelerator that can only multiply bytes,
by Ozaki splitting. It scales each row of one matrix and each column of the other by a power of two,
cuts the entries into signed bytes, has the device multiply the slices, adds up the results exactly,
and rounds once.

Add it to a project with `stet add PATH-TO-THIS-FOLDER lab/ozaki`, and then:

```stet
import lab/ozaki { Accelerator, Matrix, Simulator }

fn main() {
  left = Matrix { rows: 2, columns: 2, entries: [0.1, 0.2, 0.3, 0.4] }
  right = Matrix.filled_by(2, 3, (row, column) => 1.0 / F64(1 + row + column))

  var device = Simulator.new()
  product = with Accelerator = edit device { ozaki.multiply(left, right, slices: 4) }

  // This prints 0.20000000033178367 +/- 2.328306458743157e-9, and then 4 device calls.
  Console.print("{product.matrix.at(1, 2)} +/- {product.error_bound(1, 2)}")
  Console.print("{device.calls} device calls")
}
```

`multiply` fails with a `Refusal` if the sizes don't match, if an entry is infinite or undefined, or
if an entry of the answer is too large for a double.

## Accuracy and cost
A row's or a column's *scale* is the least power of two that's above all of its entries in size.
With `s` slices and sums of `k` terms, an entry whose row and column have scales `R` and `C` is within

    5 s k R C / 256^s  +  |entry| / 2^53  +  2^-1074

of the exact product's. `error_bound` returns that, rounded up. The last two parts are the rounding
to a double. A row or a column of zeros gives exact zeros.

| Slices | First part, over `k R C` | Slice products | Device calls |
|-:|-:|-:|-:|
| 2 | 1.5e-4 | 3 | 2 |
| 4 | 4.7e-9 | 10 | 4 |
| 6 | 1.1e-13 | 21 | 6 |
| 8, the default | 2.2e-18 | 36 | 8 |

The bound goes by the *largest* entries in a row and a column. If far smaller ones matter, add a
slice for each factor of 256. Slices that would be all zeros at the end aren't made, so small whole
numbers take one call, and a very large count gives the exact product, rounded once.

## The device
`Accelerator` is a port with one operation, which multiplies two matrices of signed bytes into 32-bit
sums of at most 65,536 terms (accelerator.stet). Slice products of the same weight share a call, and
a longer sum is broken into several. `Simulator` provides the port and counts its work. To use
another device, provide the port yourself. Its sums are trusted.

## The demo and the benchmarks
    stet build demo/main.stet -o tmp/demo && tmp/demo
    stet build bench/main.stet -o tmp/bench && tmp/bench 500 500 500 8
    stet build bench/load.stet -o tmp/load && tmp/load

The demo finds the electron density of a made-up flake of 96 carbon, boron and nitrogen atoms, in
Hückel's model, by squaring a matrix until it settles. That takes 26 products and 208 device calls.
It draws the molecule, and then repeats the run with each slice count, in under 0.1 s altogether.

The first benchmark takes rows, depth, columns and slices, and times one product. The second is a
chemist's run of many, where half of the large products have 8 slices, a quarter 4 and a quarter 12.
These are its best times on four cores with AVX-512. They were up to twice as long when the machine
was busy.

| Work | Each | In all |
|-|-:|-:|
| 100 densities of the flake | 3.3 ms | 0.33 s |
| 80 products, 300 by 300 times 300 by 300 | 1.6 ms | 0.13 s |
| 80 products, 500 by 500 times 500 by 500 | 6.6 ms | 0.53 s |
| 80 products, 437 by 437 times 437 by 150 | 1.9 ms | 0.15 s |

The run peaks at about 24 MB. One product of 4,000 on a side takes about 3 s and 0.85 GB with 8
slices. A product uses up to four cores for each 512 rows.

## What's proved, and what's tested
Proved, for every call of `multiply`:
- Sizes are refused exactly when they don't match. A refusal of the sizes, or of an infinite or
  undefined entry, comes before any device call. Finding such entries is only tested.
- An answer has the right size.
- The device is never given a sum that's long enough to overflow 32 bits, whatever the bytes are.
- The device does the work of at most `s (s + 1) / 2` slice products. That takes at most `s` calls
  if `s k` is at most 65,536.

Three small steps are proved too. A number of up to 62 bits is exactly the sum of its signed digits,
and a carry comes back unchanged from the double that holds it. Where low bits are dropped by
shifting, which is for more than 8 slices or the tiniest scales, the last slice is rounded to the
nearest. The usual way, by multiplying, is only tested.

Only tested:
- That a matrix is refused as infinite or undefined exactly when it has such an entry, and that every
  entry of an answer is finite. These are `tested claim`s on `multiply`.
- That the answer's bits, the scales and the device's work are those of a plain version on big
  integers (tests/plain.tests).
- The error bound, the final rounding and when `too_large` happens, against exact arithmetic on big
  integers. The inputs include subnormals, huge entries, ties, cancellation and the worst digits.
  The argument for the bound is above `error_bound`, in ozaki.stet.
- That the simulator's sums are exact, against a plain loop, up to the longest sums of the largest
  bytes.
- The demo's density, against Jacobi's method. Each run also checks its electron count and its
  equations, and gives up if they're off by more than 0.001.

Indexes and the package's own sums, outside the simulator's kernel, are checked as it runs wherever
the compiler couldn't prove them safe.
