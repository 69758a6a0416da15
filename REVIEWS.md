# Reviews

## 2027-01-07, of commit 7a36257
Two bugs, both about time. The package gave no wrong answer, and didn't panic. Times are for
optimized builds on four cores with AVX-512, and rows and columns count from 0.

### What was tried
- 20,000 random products, each by a count, by an accuracy, and with clearing, against exact
  arithmetic in Python, with and without AVX-512. They had subnormal and huge entries, cancelling
  terms, empty sizes, the largest Int as the count or limit, and absolute parts next to an entry.
  Every entry, `error_bound`, count and cleared entry was right, and the device's work was in limits.
- A sum of 3 million terms, a million rows, a 661-slice product, and 300 on a side with entries from
  2^-1074 to 2^400. Each took under 2 s.
- The time for choosing on about 570 pairs of dense matrices, and for clearing at 32 accuracies.
- The demo, and its `ground_state` on 12,000 random molecules with 2 to 4 slices, 3,000 of them with
  1 to 8. Four of the worst answers were checked by Jacobi's method.

### Bugs
**1. Clearing can take minutes, at an ordinary accuracy, for a product that takes under a second.**
- *Input:* a check that a basis is orthonormal. Q is n by n, with
  `sqrt(2 / (n + 1)) sin(pi (i + 1) (j + 1) / (n + 1))` at (i, j), so Q times Q is the identity. Call
  `multiply_within(q, q, accuracy, clear_small: true)`.
- *Right:* about the time with clearing off. Every small entry here ends up cleared, so a loop over
  the answer would give the same matrix.
- *Seen:* the times below. README.md warns of "a second or two" at 500 on a side, if the relative
  part is very loose. But 1e-12 is loose enough, and the cost grows as the cube of the side.

| n | Relative | Absolute | Clearing off | Clearing on |
|-:|-:|-:|-:|-:|
| 500 | 1e-12 | 1e-15 | 0.005 s | 0.76 s |
| 500 | 1e-8 | 1e-10 | 0.004 s | 0.74 s |
| 2,000 | 1e-8 | 1e-10 | 0.31 s | 52 s |
| 3,000 | 1e-6 | 1e-9 | 0.40 s | 168 s |

**2. Asking for an accuracy can take just over twice as long as asking for its count.** This is minor.
- *Input:* 500 by 500 matrices and the default accuracy. The left has `exp((i + j) / 50)` at (i, j),
  and the right has `2^((i i + 7 i j + j) % 1009 % 6)`.
- *Right:* at most twice as long, by NOTES.md and the ticket. Both matrices are dense, and the
  product takes 9 calls for its 9 slices, so the exception for products with fewer doesn't apply.
- *Seen:* about 4.4 ms against 2.1 ms. The ratio was 2.05 to 2.18 in eight runs, each the best of
  300. Several other products of full doubles by small whole numbers or powers of two were at 1.7 to
  2.0. With full doubles on both sides, the most was 1.6.

### For the owner to decide
**The demo's checks let through far more than the 0.09 electrons that you were told of** when you
chose to keep them. Rule 5 in NOTES.md says that a density is the ground state or is refused. The
demo's own flake is right, so this only affects someone who draws another molecule. Each of these
came back from `ground_state` as found, and each is right to 0.0001 with four slices:

| Molecule's lines | Gap | Slices | Atom | Its electrons | Should be |
|-|-:|-:|-:|-:|-:|
| `CCCCCCCC`, `CCCCCCCC`, `CNCCCCCC`, `CBCCCCCC`, `C BCCCCC` | 0.0016 eV | 2 | 32 | 2.00 | 0.00 |
| `CCCC CCCCC`, `BCCCCCCCCC`, then four of `CCCCCCCCCC` | 0.000012 eV | 3 | 4 | 0.82 | 0.66 |

Atom 32 of the first is bonded to nothing. The worst with three slices was off by 0.49 electrons, and
the worst with four by 0.003. Should the checks still stay as they are?

**A small entry isn't always cleared,** though the ticket says that it is. This is the open question
in NOTES.md, and its example is as described. It also happens with ordinary input: the square of the
500 by 500 matrix with `exp(-|i - j| / 10)` at (i, j), with an absolute part of 1e-14, keeps 4 of its
13,010 small entries. In the random products, all that stayed were within 4% of the absolute part.

**Already settled, and still as NOTES.md says.** With eight slices, `[1e10, 1e-10]` times
`[1e-10, 1e10]` is 0 and not 2, and `[1e300, 1e200]` times `[0, 1e200]` is 0 and not refused. Only
`error_bound` shows either. The largest double times 1 is refused as too large with six slices, and
also when asking for a relative part of 1e-6.

## 2027-01-07, second review, of commit 87ed63c
No new kind of bug, and no wrong answer or panic from the package. Both bugs above are still there,
and each reaches further than was reported. Times are measured as above.

### What was tried
- The package added to another project, where README.md's three examples print what it says.
- 420 pairs of matrices with sums of up to 131,073 terms, on the simulator and on a plain device
  written from the port's comment. The answers and the totals of work were the same. So were the
  answers from 16 tasks at once, in a canceled task, and after a CPU limit had stopped a product.
- Thin shapes, such as 10 million by 3 by 3, 1 by 20 million by 1, and 8,000 by 1 by 8,000. Each took
  under 3 s. Sparse, triangular, subnormal and Gaussian matrices were timed too.
- The demo's `ground_state` on 2,000 molecules of up to 192 atoms, with two electron counts and 4 to
  20 slices, all against Jacobi's method. It refused none that had a gap. With 8 slices or more,
  those densities were all right to 2e-9.

### Bugs
**1. Clearing can take a minute with the default relative part too.** The first review's bug 1, and
README.md's warning, both need a loose one.
- *Input:* an overlap matrix that's nearly the identity. S is n by n, with 1 on its diagonal and
  `3e-10 sin(i + j)` elsewhere. Call
  `multiply_within(s, s, Accuracy { absolute: 1e-9 }, clear_small: true)`.
- *Right:* about the time with clearing off. The exact entries off the diagonal are at most about
  6e-10, so every one is plainly small, and they do all end up cleared.
- *Seen:* the times below. The answers were fully cleared. At 2,000 on a side, absolute parts of
  9e-10 and 2e-9 each take under 0.5 s, so a caller can't foresee which will be slow.

| n | Clearing off | Clearing on |
|-:|-:|-:|
| 500 | 0.01 s | 0.01 s |
| 1,000 | 0.05 s | 1.5 s |
| 2,000 | 0.32 s | 47 s |
| 2,100 | 0.44 s | 62 s |

**2. Asking for an accuracy can take 2.3 times as long as asking for its count.** This is the first
review's bug 2, with a clearer case, and it's still minor.
- *Input:* that bug's right matrix, and a left one with `sin(1 + i + j) exp(j / 35)` at (i, j).
- *Right:* at most twice as long. Both are dense, and the product takes 9 calls for its 9 slices.
- *Seen:* about 7.3 ms against 3.2 ms, and a ratio of 2.19 to 2.36 in eight runs, each the best of
  40. The first review's own pair is at 2.2 on one core and on two, so it isn't just a busy machine.

### For the owner to decide
**Should a device be able to wait?** README.md says that to use another device, you provide the port
yourself. A provider that waits doesn't compile: one with a sleep of 1 ms gets "that operation isn't
declared as one that can wait". The port also gives a device no way to report a failure. The spec
leaves the interface to the builder, but this matters if the simulator is to give way to hardware.

**Is choosing cheap enough for large sparse or thin matrices?** README.md says only that it "can cost
more than a product that takes one device call". These are well over the spec's sizes:
- A quote for the identity times itself takes 1.5 s at 4,000 on a side, and 24 s at 8,000. The
  products take 0.15 s and 1.2 s.
- For 10 million points times a 3 by 3 matrix, which is 240 MB of input, asking for the default
  accuracy peaks at 3.9 GB. Asking for eight slices peaks at 1.3 GB.

**Four slices can be further off than the first review saw,** which bears on its question about the
demo's checks. Take `BCCCCCCCCCNCCCCCCCCCCC` and then seven lines of 22 `C`s, whose gap is 6e-7 eV.
Its density passes with an entry that's off by 0.036. With five slices that's 0.0001.
