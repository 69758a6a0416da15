// Finds a molecule's electron density by squaring a matrix again and again, which is Niklasson's
// second-order spectral projection (SP2).
//
// The Hamiltonian is first mapped to a matrix X whose eigenvalues are between 0 and 1, with the
// lowest energy nearest to 1. Both X^2 and 2X - X^2 keep their order and push them toward 0 or 1.
// Each step takes the one that moves the trace toward the number of electron pairs, so in the end X
// is the projection on the occupied orbitals.

import math
import ozaki { Matrix, Product, SliceCount }

// A gap of a millionth of the energies' range takes about 75 steps.
const max_steps = 100

// A density that misses any of its equations by more than this is refused.
pub const tolerance = 1e-3

// So is one that can't be shown to be this close to the ground state's, in every entry.
pub const max_error = 0.01

// The check's own errors have to be far under the tolerance. With this many slices and a hundred
// orbitals, a product is within a millionth of its scales.
const fewest_slices_to_check = 4

// An entry of `matrix` is an atom's electrons on the diagonal, and a bond order elsewhere. `energy`
// is in electronvolts. `residual` is the most by which the density misses one of its equations.
pub data Density { matrix: Matrix, energy: F64, residual: F64, products: Int }

pub type NotFound = no_gap | inaccurate(residual: F64) | excited | small_gap

pub NotFound is Shown {
  fn text(self) -> Text {
    match self {
      :no_gap => "there's no gap between the occupied orbitals and the empty ones"
      :inaccurate(residual) =>
        "the density is off by {residual.to_fixed(3)}, so it needs more slices"
      :excited => "the density has electrons in orbitals that are above empty ones"
      :small_gap => "the gap is too small to be sure of the density, with that slice count"
    }
  }
}

// Returns the density when the lowest `pairs` orbitals of a symmetric Hamiltonian hold two
// electrons each.
pub fn ground_state(hamiltonian: Matrix, pairs: Size, slices: SliceCount) -> Density {
  require hamiltonian.rows == hamiltonian.columns, pairs <= hamiltonian.rows

  size = hamiltonian.rows
  (lowest, highest) = energy_range(hamiltonian)
  var x = Matrix.filled_by(size, size, (i, j) => {
    ((if i == j { highest } else { 0.0 }) - hamiltonian.at(i, j)) / (highest - lowest)
  })

  var steps = List<Step>()
  while steps.size < max_steps {
    var square = ozaki.multiply(x, x, slices)
    trace = trace_of(x)
    (impurity, excess) = (trace - trace_of(square.matrix), trace - F64(pairs))
    if has_settled(steps, impurity) {
      fine_slices = max(slices, fewest_slices_to_check)
      var products = steps.size + 2
      if slices < fine_slices {
        square = ozaki.multiply(x, x, fine_slices)
        products += 1
      }

      fermi_level = highest - watershed(steps) * (highest - lowest)
      candidate = Candidate { x, square, fermi_level }
      (energy, residual) = check(hamiltonian, pairs, candidate, fine_slices)
      matrix = Matrix { ..x, entries: x.entries.map(entry => 2.0 * entry) }
      return Density { matrix, energy, residual, products }
    }

    lowers = should_lower(steps, impurity, excess)
    steps.push(Step { impurity, lowers })
    var next = square.matrix
    if not lowers { reflect(edit next.entries, x.entries) }
    x = next
  }

  fail NotFound.no_gap
}

// `x` is meant to be the projection on the orbitals whose energies are under `fermi_level`.
data Candidate { x: read Matrix, square: read Product, fermi_level: F64 }

// Returns a candidate's energy and residual, if it's the ground state. This takes only the square
// on trust, which has to be from as many slices. A wrong Fermi level can only get it refused.
fn check(hamiltonian: Matrix, pairs: Size, candidate: Candidate, slices: SliceCount) -> (F64, F64) {
  require slices >= fewest_slices_to_check

  Candidate { x, square, fermi_level } = candidate
  (lowest, highest) = energy_range(hamiltonian)

  // A density commutes with its Hamiltonian, and XH is the transpose of HX.
  hx = ozaki.multiply(hamiltonian, x, slices).matrix
  residual = max(
    distance(hx, hx.transposed()) / (highest - lowest),
    max(distance(x, square.matrix), (trace_of(x) - F64(pairs)).abs()),
  )

  if residual > tolerance { fail NotFound.inaccurate(residual) }

  // Any orbitals of the right number get this far. With F as the Fermi level, the eigenvalues of
  // (H - F)(1 - 2X) are how far each occupied one is under F, and how far each empty one is over
  // it. So none of those may be negative, beyond the tolerance.
  margins = Matrix.filled_by(x.rows, x.rows, (i, j) => {
    shift = if i == j { tolerance * (highest - lowest) - fermi_level } else { 0.0 }
    hamiltonian.at(i, j) + shift + 2.0 * (fermi_level * x.at(i, j) - hx.at(i, j))
  })

  if not is_positive_definite(margins) { fail NotFound.excited }
  if not is_sure(hamiltonian, candidate) { fail NotFound.small_gap }
  (2.0 * trace_of(hx), residual)
}

// Says whether 2X is sure to be within `max_error` of the ground state's density in every entry,
// given that X's trace is within the tolerance. Meeting the equations isn't enough, since a small
// gap lets a density that's far off meet them almost exactly.
//
// Let A = H - F and S = 1 - 2X. Then 1 - sign(A) is the density of the orbitals under F, and 2X is
// `drift` from 1 - sign(S), which has as many electrons as it should. Say that for every complex v,
// the number v* A S v is less than an angle p from the positive axis. That's then so of A / S, and
// of each of Newton's steps from S to its sign. So the rotation sign(A) sign(S) has no angle over
// p, and the two signs have the same trace and are within tan(p) of each other.
fn is_sure(hamiltonian: Matrix, candidate: Candidate) -> Bool {
  Candidate { x, square, fermi_level } = candidate
  size = x.rows
  drift = drift_of(x, square)
  if not (drift < max_error and F64(size) * drift < 1.0) { return false }

  // This is A S in plain doubles, since a few slices' error bound would hide all but a large gap.
  // H is mostly zeros, so it's cheap.
  var signed = Matrix.filled_by(size, size, (i, j) => {
    hamiltonian.at(i, j) + fermi_level * (2.0 * x.at(i, j) - if i == j { 1.0 } else { 0.0 })
  })

  for at, coupling in hamiltonian.entries {
    if coupling != 0.0 {
      subtract(
        edit signed.entries.chunk(at / size, size),
        2.0 * coupling,
        x.entries.chunk(at % size, size),
      )
    }
  }

  // With M and K as the symmetric and skew parts of A S, the angles are under p if tan(p) M + iK is
  // positive definite. It has to stay so, whatever rounding has done here and does to the pivots.
  slope = max_error - drift
  (lowest, highest) = energy_range(hamiltonian)
  rounding = F64(size + 2).powi(2) * F64.epsilon() * (highest - lowest)

  // With enough slices, K is so small that its size can stand for it, which is far quicker.
  skew = F64(size) * distance(signed, signed.transposed()) / 2.0
  is_positive_definite(real_form(signed, slope, rounding + skew, size))
    or is_positive_definite(real_form(signed, slope, rounding, 2 * size))
}

// With M and K as the symmetric and skew parts of `matrix`, and D as slope M - margin, the real
// form of D + iK is [D K; -K D]. This returns its first `size` rows and columns.
fn real_form(matrix: Matrix, slope: F64, margin: F64, size: Size) -> Matrix {
  half = matrix.rows
  Matrix.filled_by(size, size, (i, j) => {
    (row, column) = (if i < half { i } else { i - half }, if j < half { j } else { j - half })
    (entry, mirrored) = (matrix.at(row, column), matrix.at(column, row))
    if i < half <= j { return (entry - mirrored) / 2.0 }
    if j < half <= i { return (mirrored - entry) / 2.0 }
    slope * (entry + mirrored) / 2.0 - if i == j { margin } else { 0.0 }
  })
}

// Returns the most by which an entry of 2X can differ from twice the nearest projection's. With
// S = 1 - 2X, that's an entry of S - sign(S), which is (S^2 - 1) sign(S) / (1 + |S|).
fn drift_of(x: Matrix, square: Product) -> F64 {
  // The largest scales meet on the diagonal. The epsilon is for rounding the other entries.
  noise = (List.filled_by(x.rows, i => square.error_bound(i, i)).max() else 0.0) + F64.epsilon()

  // These are the squared lengths of the rows of S^2 - 1. Their sum limits its eigenvalues.
  lengths = List.filled_by(x.rows, i => {
    List
      .filled_by(x.rows, j => 4.0 * ((square.matrix.at(i, j) - x.at(i, j)).abs() + noise))
      .sum(entry => entry * entry)
  })

  (lengths.max() else 0.0).sqrt() / (1.0 + (1.0 - lengths.sum().sqrt()).sqrt())
}

// Returns the eigenvalue of the first X that these steps take to a half. It parts those that went
// to 1 from those that went to 0.
fn watershed(steps: [Step]) -> F64 {
  var value = 0.5
  for step in reverse steps {
    value = if step.lowers { value.sqrt() } else { 1.0 - (1.0 - value).sqrt() }
  }

  value
}

// Says whether a symmetric matrix's eigenvalues are all positive, as they are exactly if its pivots
// are. Only the upper triangle is read.
simd fn is_positive_definite(take matrix: Matrix) -> Bool {
  size = matrix.rows
  var entries = take matrix.entries
  for k in 0..size {
    pivot = entries[k * size + k]
    if not (pivot > 0.0) { return false }
    for i in k + 1..size {
      factor = entries[k * size + i] / pivot
      subtract(edit entries[i * size..][i..size], factor, entries[..i * size][k * size..][i..size])
    }
  }

  true
}

inline fn subtract(edit row: [F64], factor: F64, other: [F64]) {
  require row.size == other.size

  for at, edit entry in row { entry -= factor * other[at] }
}

// Turns X^2 into 2X - X^2.
simd fn reflect(edit square: [F64], x: [F64]) {
  require square.size == x.size

  for at, edit entry in square { entry = 2.0 * x[at] - entry }
}

// `impurity` is the trace of X - X^2 before the step, which is 0 for a projection.
data Step { impurity: F64, lowers: Bool }

// Steers by the trace's excess until the right number of eigenvalues are near 1, and the rest
// near 0. Then the steps take turns. By the end the excess is only noise, and following it could
// repeat one step, which doubles the error at one end each time.
fn should_lower(steps: [Step], impurity: F64, excess: F64) -> Bool {
  if impurity < 0.01 and excess.abs() < 0.5 and steps.last() is some(last) {
    return not last.lowers
  }

  excess > 0.0
}

// In exact arithmetic the impurity is positive, and two steps in opposite directions bring it under
// 4.41 times its square (Kruchinina, Rudberg and Rubensson, 2016). When that fails, the products'
// errors have taken over, and more steps would waste device calls. This suits any slice count.
fn has_settled(steps: [Step], impurity: F64) -> Bool {
  if impurity <= 0.0 { return true }
  [.., earlier, later] = steps else return false
  earlier.lowers != later.lowers and impurity > 4.41 * earlier.impurity * earlier.impurity
}

// Returns limits on the orbitals' energies, from Gershgorin's circles. They're widened, since no
// step can move an eigenvalue of X that's exactly 0 or 1.
fn energy_range(hamiltonian: Matrix) -> (F64, F64) {
  var lowest = 0.0, highest = 0.0
  for i in 0..hamiltonian.rows {
    center = hamiltonian.at(i, i)
    radius = hamiltonian.entries.chunk(i, hamiltonian.columns).sum(x => x.abs()) - center.abs()
    (lowest, highest) = (min(lowest, center - radius), max(highest, center + radius))
  }

  (lowest - 0.1, highest + 0.1)
}

fn trace_of(matrix: Matrix) -> F64 {
  math.exact_sum(List.filled_by(matrix.rows, i => matrix.at(i, i)))
}

// Returns the largest difference between two matrices' entries.
pub fn distance(a: Matrix, b: Matrix) -> F64 {
  require a.entries.size == b.entries.size

  var largest = 0.0
  for at, entry in a.entries { largest = max(largest, (entry - b.entries[at]).abs()) }
  largest
}
