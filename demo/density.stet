// Finds a molecule's electron density by squaring a matrix again and again, which is Niklasson's
// second-order spectral projection (SP2).
//
// The Hamiltonian is first mapped to a matrix X whose eigenvalues are between 0 and 1, with the
// lowest energy nearest to 1. Both X^2 and 2X - X^2 keep their order and push them toward 0 or 1.
// Each step takes the one that moves the trace toward the number of electron pairs, so in the end X
// is the projection on the occupied orbitals. checks.stet then decides whether it can be trusted.

import ozaki { Matrix, SliceCount }
import ./algebra { trace_of }
import ./checks { Candidate, check, fewest_slices_to_check }

// A gap of a millionth of the energies' range takes about 75 steps.
const max_steps = 100

// An entry of `matrix` is an atom's electrons on the diagonal, and a bond order elsewhere. `energy`
// is in electronvolts. `residual` is the most by which the density misses one of its equations.
pub data Density { matrix: Matrix, energy: F64, residual: F64, products: Int }

pub type NotFound = no_gap | inaccurate(residual: F64) | excited | small_gap

pub NotFound is Shown {
  fn text(self) -> Text {
    match self {
      :no_gap => "there's no gap between the occupied orbitals and the empty ones"
      :inaccurate(residual) =>
        "the density is off by {residual.to_fixed(3)}, so it needs more slices"
      :excited => "the density has electrons in orbitals that are above empty ones"
      :small_gap => "the gap is too small to be sure of the density, with that slice count"
    }
  }
}

// Returns the density when the lowest `pairs` orbitals of a symmetric Hamiltonian hold two
// electrons each.
pub fn ground_state(hamiltonian: Matrix, pairs: Size, slices: SliceCount) -> Density {
  require hamiltonian.rows == hamiltonian.columns, pairs <= hamiltonian.rows

  size = hamiltonian.rows
  (lowest, highest) = energy_range(hamiltonian)
  energy_width = highest - lowest
  var x = Matrix.filled_by(size, size, (i, j) => {
    ((if i == j { highest } else { 0.0 }) - hamiltonian.at(i, j)) / energy_width
  })

  var steps = List<Step>()
  while steps.size < max_steps {
    var square = ozaki.multiply(x, x, slices)
    trace = trace_of(x)
    (impurity, excess) = (trace - trace_of(square.matrix), trace - F64(pairs))
    if has_settled(steps, impurity) {
      fine_slices = max(slices, fewest_slices_to_check)
      var products = steps.size + 2
      if slices < fine_slices {
        square = ozaki.multiply(x, x, fine_slices)
        products += 1
      }

      fermi_level = highest - watershed(steps) * energy_width
      candidate = Candidate { x, square, fermi_level, energy_width }
      (energy, residual) = check(hamiltonian, pairs, candidate, fine_slices)
      matrix = Matrix { ..x, entries: x.entries.map(entry => 2.0 * entry) }
      return Density { matrix, energy, residual, products }
    }

    lowers = should_lower(steps, impurity, excess)
    steps.push(Step { impurity, lowers })
    var next = square.matrix
    if not lowers { reflect(edit next.entries, x.entries) }
    x = next
  }

  fail NotFound.no_gap
}

// Returns the eigenvalue of the first X that these steps take to a half. It parts those that went
// to 1 from those that went to 0.
fn watershed(steps: [Step]) -> F64 {
  var value = 0.5
  for step in reverse steps {
    value = if step.lowers { value.sqrt() } else { 1.0 - (1.0 - value).sqrt() }
  }

  value
}

// Turns X^2 into 2X - X^2.
simd fn reflect(edit square: [F64], x: [F64]) {
  require square.size == x.size

  for at, edit entry in square { entry = 2.0 * x[at] - entry }
}

// `impurity` is the trace of X - X^2 before the step, which is 0 for a projection.
data Step { impurity: F64, lowers: Bool }

// Steers by the trace's excess until the right number of eigenvalues are near 1, and the rest
// near 0. Then the steps take turns. By the end the excess is only noise, and following it could
// repeat one step, which doubles the error at one end each time.
fn should_lower(steps: [Step], impurity: F64, excess: F64) -> Bool {
  if impurity < 0.01 and excess.abs() < 0.5 and steps.last() is some(last) {
    return not last.lowers
  }

  excess > 0.0
}

// In exact arithmetic the impurity is positive, and two steps in opposite directions bring it under
// 4.41 times its square (Kruchinina, Rudberg and Rubensson, 2016). When that fails, the products'
// errors have taken over, and more steps would waste device calls. This suits any slice count.
fn has_settled(steps: [Step], impurity: F64) -> Bool {
  if impurity <= 0.0 { return true }
  [.., earlier, later] = steps else return false
  earlier.lowers != later.lowers and impurity > 4.41 * earlier.impurity * earlier.impurity
}

// Returns limits on the orbitals' energies, from Gershgorin's circles. They're widened, since no
// step can move an eigenvalue of X that's exactly 0 or 1.
pub fn energy_range(hamiltonian: Matrix) -> (F64, F64) {
  var lowest = 0.0, highest = 0.0
  for i in 0..hamiltonian.rows {
    center = hamiltonian.at(i, i)
    radius = hamiltonian.entries.chunk(i, hamiltonian.columns).sum(x => x.abs()) - center.abs()
    (lowest, highest) = (min(lowest, center - radius), max(highest, center + radius))
  }

  (lowest - 0.1, highest + 0.1)
}
