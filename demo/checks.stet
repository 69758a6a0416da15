// Checks that a candidate for a molecule's density is its ground state, however it was found.

import ozaki { Matrix, Product, SliceCount }
import ./algebra { distance, is_positive_definite, subtract, trace_of }
import ./density { NotFound, energy_range }

// A density that misses any of its equations by more than this is refused.
pub const tolerance = 1e-3

// So is one that can't be shown to be this close to the ground state's, in every entry.
pub const max_error = 0.01

// The check's own errors have to be far under the tolerance. With this many slices and a hundred
// orbitals, a product is within a millionth of its scales.
pub const fewest_slices_to_check = 4

// `x` is meant to be the projection on the orbitals whose energies are under `fermi_level`.
pub data Candidate { x: read Matrix, square: read Product, fermi_level: F64 }

// Returns a candidate's energy and residual, if it's the ground state. This takes only the square
// on trust, which has to be from as many slices. A wrong Fermi level can only get it refused.
pub fn check(
  hamiltonian: Matrix,
  pairs: Size,
  candidate: Candidate,
  slices: SliceCount,
) -> (F64, F64) {
  require slices >= fewest_slices_to_check

  Candidate { x, square, fermi_level } = candidate
  (lowest, highest) = energy_range(hamiltonian)

  // A density commutes with its Hamiltonian, and XH is the transpose of HX.
  hx = ozaki.multiply(hamiltonian, x, slices).matrix
  residual = max(
    distance(hx, hx.transposed()) / (highest - lowest),
    max(distance(x, square.matrix), (trace_of(x) - F64(pairs)).abs()),
  )

  if residual > tolerance { fail NotFound.inaccurate(residual) }

  // Any orbitals of the right number get this far. With F as the Fermi level, the eigenvalues of
  // (H - F)(1 - 2X) are how far each occupied one is under F, and how far each empty one is over
  // it. So none of those may be negative, beyond the tolerance.
  margins = Matrix.filled_by(x.rows, x.rows, (i, j) => {
    shift = if i == j { tolerance * (highest - lowest) - fermi_level } else { 0.0 }
    hamiltonian.at(i, j) + shift + 2.0 * (fermi_level * x.at(i, j) - hx.at(i, j))
  })

  if not is_positive_definite(margins) { fail NotFound.excited }
  if not is_sure(hamiltonian, candidate) { fail NotFound.small_gap }
  (2.0 * trace_of(hx), residual)
}

// Says whether 2X is sure to be within `max_error` of the ground state's density in every entry,
// given that X's trace is within the tolerance. Meeting the equations isn't enough, since a small
// gap lets a density that's far off meet them almost exactly.
//
// Let A = H - F and S = 1 - 2X. Then 1 - sign(A) is the density of the orbitals under F, and 2X is
// `drift` from 1 - sign(S), which has as many electrons as it should. Say that for every complex v,
// the number v* A S v is less than an angle p from the positive axis. That's then so of A / S, and
// of each of Newton's steps from S to its sign. So the rotation sign(A) sign(S) has no angle over
// p, and the two signs have the same trace and are within tan(p) of each other.
fn is_sure(hamiltonian: Matrix, candidate: Candidate) -> Bool {
  Candidate { x, square, fermi_level } = candidate
  size = x.rows
  drift = drift_of(x, square)
  if not (drift < max_error and F64(size) * drift < 1.0) { return false }

  // This is A S in plain doubles, since a few slices' error bound would hide all but a large gap.
  // H is mostly zeros, so it's cheap.
  var signed = Matrix.filled_by(size, size, (i, j) => {
    hamiltonian.at(i, j) + fermi_level * (2.0 * x.at(i, j) - if i == j { 1.0 } else { 0.0 })
  })

  for at, coupling in hamiltonian.entries {
    if coupling != 0.0 {
      subtract(
        edit signed.entries.chunk(at / size, size),
        2.0 * coupling,
        x.entries.chunk(at % size, size),
      )
    }
  }

  // With M and K as the symmetric and skew parts of A S, the angles are under p if tan(p) M + iK is
  // positive definite. It has to stay so, whatever rounding has done here and does to the pivots.
  slope = max_error - drift
  (lowest, highest) = energy_range(hamiltonian)
  rounding = F64(size + 2).powi(2) * F64.epsilon() * (highest - lowest)

  // With enough slices, K is so small that its size can stand for it, which is far quicker.
  skew = F64(size) * distance(signed, signed.transposed()) / 2.0
  is_positive_definite(real_form(signed, slope, rounding + skew, size))
    or is_positive_definite(real_form(signed, slope, rounding, 2 * size))
}

// With M and K as the symmetric and skew parts of `matrix`, and D as slope M - margin, the real
// form of D + iK is [D K; -K D]. This returns its first `size` rows and columns.
fn real_form(matrix: Matrix, slope: F64, margin: F64, size: Size) -> Matrix {
  half = matrix.rows
  Matrix.filled_by(size, size, (i, j) => {
    (row, column) = (if i < half { i } else { i - half }, if j < half { j } else { j - half })
    (entry, mirrored) = (matrix.at(row, column), matrix.at(column, row))
    if i < half <= j { return (entry - mirrored) / 2.0 }
    if j < half <= i { return (mirrored - entry) / 2.0 }
    slope * (entry + mirrored) / 2.0 - if i == j { margin } else { 0.0 }
  })
}

// Returns the most by which an entry of 2X can differ from twice the nearest projection's. With
// S = 1 - 2X, that's an entry of S - sign(S), which is (S^2 - 1) sign(S) / (1 + |S|).
fn drift_of(x: Matrix, square: Product) -> F64 {
  // The largest scales meet on the diagonal. The epsilon is for rounding the other entries.
  noise = (List.filled_by(x.rows, i => square.error_bound(i, i)).max() else 0.0) + F64.epsilon()

  // These are the squared lengths of the rows of S^2 - 1. Their sum limits its eigenvalues.
  lengths = List.filled_by(x.rows, i => {
    List
      .filled_by(x.rows, j => 4.0 * ((square.matrix.at(i, j) - x.at(i, j)).abs() + noise))
      .sum(entry => entry * entry)
  })

  (lengths.max() else 0.0).sqrt() / (1.0 + (1.0 - lengths.sum().sqrt()).sqrt())
}
