// Checks that a candidate for a molecule's density is its ground state, however it was found.
//
// H is the Hamiltonian, F the Fermi level, and X half of the density. There are three checks:
//
// 1. X meets a density's equations. Any orbitals of the right number do, so this isn't enough.
// 2. Its orbitals are the lowest ones, to within the tolerance. If not, it's an excited state.
// 3. It's sure to be within `max_error` of the ground state, in every entry. If not, the gap is too
//    small for the slice count.
//
// The last two both read the *margins*, (H - F)(1 - 2X). For exact orbitals, that matrix's
// eigenvalues are how far each occupied one is under F, and how far each empty one is over it.
//
// The second check can't stand in for the third. It can't tell apart two orbitals that are closer
// than the tolerance, and mixing those can move a whole electron. The third would refuse an excited
// state too, but it can't say why it refuses, so the second is there to name that fault.

import ozaki { Matrix, Product, SliceCount }
import ./algebra { distance, is_positive_definite, subtract, trace_of }
import ./density { NotFound }

// A density that misses any of its equations by more than this is refused.
pub const tolerance = 1e-3

// So is one that can't be shown to be this close to the ground state's, in every entry.
pub const max_error = 0.01

// The check's own errors have to be far under the tolerance. With this many slices and a hundred
// orbitals, a product is within a millionth of its scales.
pub const fewest_slices_to_check = 4

// `x` is meant to be the projection on the orbitals whose energies are under `fermi_level`.
// `energy_width` is the width of a range that has all of the orbitals' energies.
pub data Candidate { x: read Matrix, square: read Product, fermi_level: F64, energy_width: F64 }

// Returns a candidate's energy and residual, if it's the ground state. This takes on trust only the
// width, and the square, which has to be from as many slices. A wrong Fermi level can only get it
// refused.
pub fn check(
  hamiltonian: Matrix,
  pairs: Size,
  candidate: Candidate,
  slices: SliceCount,
) -> (F64, F64) {
  require slices >= fewest_slices_to_check

  hx = ozaki.multiply(hamiltonian, candidate.x, slices).matrix
  residual = residual_of(candidate, pairs, hx)
  if residual > tolerance { fail NotFound.inaccurate(residual) }
  if not has_lowest_orbitals(hamiltonian, candidate, hx) { fail NotFound.excited }
  if not is_sure(hamiltonian, candidate) { fail NotFound.small_gap }
  (2.0 * trace_of(hx), residual)
}

// Returns the most by which X misses one of its equations: that HX is XH, which is its transpose,
// that X^2 is X, and that X's trace is the number of pairs.
fn residual_of(candidate: Candidate, pairs: Size, hx: Matrix) -> F64 {
  Candidate { x, square, energy_width, .. } = candidate
  max(
    distance(hx, hx.transposed()) / energy_width,
    max(distance(x, square.matrix), (trace_of(x) - F64(pairs)).abs()),
  )
}

// Says whether no orbital is on the wrong side of the Fermi level by more than the tolerance, as a
// fraction of the energies' width. That much is added to each of the margins' eigenvalues, and it's
// far more than the error in the device's HX.
fn has_lowest_orbitals(hamiltonian: Matrix, candidate: Candidate, hx: Matrix) -> Bool {
  Candidate { x, fermi_level, energy_width, .. } = candidate
  lenient_margins = Matrix.filled_by(x.rows, x.rows, (i, j) => {
    shift = if i == j { tolerance * energy_width - fermi_level } else { 0.0 }
    hamiltonian.at(i, j) + shift + 2.0 * (fermi_level * x.at(i, j) - hx.at(i, j))
  })

  is_positive_definite(lenient_margins)
}

// Says whether 2X is sure to be within `max_error` of the ground state's density in every entry,
// given that X's trace is within the tolerance.
//
// Take two orbitals with a gap g, and say that X mixes them by an angle t. Its density is then off
// by about 2t, but it misses its equations by only about g t, which a small gap hides. Its margins,
// though, are g / 2 times a rotation by 2t. So this goes by their angle, which no gap can hide.
//
// Here is the argument for any number of orbitals. Let A = H - F and S = 1 - 2X, so that the
// margins are A S. A matrix's *sign* has the same eigenvectors, with each eigenvalue changed to 1
// or -1. Say that a matrix B is *narrow* if v* B v is within an angle p of the positive real axis,
// for every complex vector v but 0. An average of narrow matrices is narrow.
//
// 1. The exact density of the orbitals under F is 1 - sign(A).
// 2. The exact density that's nearest to 2X is 1 - sign(S). No entry differs by more than `drift`,
//    so their traces differ by less than 2, and 1 - sign(S) has the right number of electrons.
// 3. Suppose that A S is narrow, which is what's tested here. Then so is A S^-1, since putting
//    S^-1 v for v turns v* A S v into the conjugate of v* A S^-1 v.
// 4. So their average, A (S + S^-1) / 2, is narrow. That's a step of Newton's method from S toward
//    its sign, and repeating it shows that A sign(S) is narrow. The same steps on A show that
//    sign(A) sign(S) is narrow.
// 5. Each sign is a reflection, so their product is a rotation. Being narrow, it turns no vector
//    by more than p.
// 6. If the two densities had different numbers of electrons, some orbital would be full in one and
//    empty in the other, and the rotation would reverse it. So the right number are under F, and
//    1 - sign(A) is the ground state's density.
// 7. The rotation moves a unit vector by at most 2 sin(p / 2), which is under tan(p). So no entry
//    of sign(A) - sign(S) is larger than that.
//
// So 2X is within drift + tan(p) of the ground state's density. p is chosen to make that
// `max_error`.
fn is_sure(hamiltonian: Matrix, candidate: Candidate) -> Bool {
  size = candidate.x.rows
  drift = drift_of(candidate.x, candidate.square)
  if not (drift < max_error and F64(size) * drift < 1.0) { return false }

  // This covers the rounding in the margins, and in the pivots that test them.
  rounding = F64(size + 2).powi(2) * F64.epsilon() * candidate.energy_width
  is_narrow(precise_margins(hamiltonian, candidate), max_error - drift, rounding)
}

// Works out the margins in plain doubles, and not from the device's HX, since a few slices' error
// bound would hide all but a large gap. H is mostly zeros, so this is cheap.
fn precise_margins(hamiltonian: Matrix, candidate: Candidate) -> Matrix {
  Candidate { x, fermi_level, .. } = candidate
  size = x.rows
  var margins = Matrix.filled_by(size, size, (i, j) => {
    hamiltonian.at(i, j) + fermi_level * (2.0 * x.at(i, j) - if i == j { 1.0 } else { 0.0 })
  })

  for at, coupling in hamiltonian.entries {
    if coupling != 0.0 {
      subtract(
        edit margins.entries.chunk(at / size, size),
        2.0 * coupling,
        x.entries.chunk(at % size, size),
      )
    }
  }

  margins
}

// Says whether a matrix is narrow, for the angle whose tangent is `slope`, with `spare` left over.
//
// With M and K as its symmetric and skew parts, v* M v is the real part of the number in question,
// and v* K v the imaginary part. So it's narrow if slope M + iK is positive definite.
fn is_narrow(matrix: Matrix, slope: F64, spare: F64) -> Bool {
  // With enough slices, K is so small that a limit on its size can stand for it, which is far
  // quicker.
  skew_limit = F64(matrix.rows) * distance(matrix, matrix.transposed()) / 2.0
  is_positive_definite(symmetric_part(matrix, slope, spare + skew_limit))
    or is_positive_definite(real_form(symmetric_part(matrix, slope, spare), matrix))
}

// Returns slope M, with `less` taken off its diagonal.
fn symmetric_part(matrix: Matrix, slope: F64, less: F64) -> Matrix {
  Matrix.filled_by(matrix.rows, matrix.rows, (i, j) => {
    slope * (matrix.at(i, j) + matrix.at(j, i)) / 2.0 - if i == j { less } else { 0.0 }
  })
}

// Returns [D K; -K D], where D is `symmetric` and K is the skew part of `matrix`. That's real, and
// has the same eigenvalues as D + iK.
fn real_form(symmetric: Matrix, matrix: Matrix) -> Matrix {
  size = matrix.rows
  Matrix.filled_by(2 * size, 2 * size, (i, j) => {
    (row, column) = (if i < size { i } else { i - size }, if j < size { j } else { j - size })
    if (i < size) == (j < size) { return symmetric.at(row, column) }
    skew = (matrix.at(row, column) - matrix.at(column, row)) / 2.0
    if i < size { skew } else { -skew }
  })
}

// Returns the most by which an entry of 2X can differ from twice the nearest projection's. With
// S = 1 - 2X, that's an entry of S - sign(S), which is (S^2 - 1) sign(S) / (1 + |S|).
fn drift_of(x: Matrix, square: Product) -> F64 {
  // The largest scales meet on the diagonal. The epsilon is for rounding the other entries.
  noise = (List.filled_by(x.rows, i => square.error_bound(i, i)).max() else 0.0) + F64.epsilon()

  // These are the squared lengths of the rows of S^2 - 1. Their sum limits its eigenvalues.
  lengths = List.filled_by(x.rows, i => {
    List
      .filled_by(x.rows, j => 4.0 * ((square.matrix.at(i, j) - x.at(i, j)).abs() + noise))
      .sum(entry => entry * entry)
  })

  (lengths.max() else 0.0).sqrt() / (1.0 + (1.0 - lengths.sum().sqrt()).sqrt())
}
