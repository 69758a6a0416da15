import ozaki { Accelerator, Simulator }
import random
import ./algebra { distance }
import ./jacobi { density_of, orbitals }
import ./molecule { Element, Molecule, flake }

with Accelerator = Simulator.new()

const benzene = Molecule.drawn(["CCC", "CCC"])

test "benzene has the textbook's energy and bond orders" {
  density = ground_state(benzene.hamiltonian(), 3, 8)
  expect density.energy.is_near(8.0 * -2.7, 1e-13)
  expect density.matrix.at(0, 0).is_near(1.0, 1e-14)
  expect density.matrix.at(0, 1).is_near(2.0 / 3.0, 1e-14)
}

test "a level that's half full has no one density" {
  expect ground_state(benzene.hamiltonian(), 2, 8) fails NotFound.no_gap
}

test "no density is found when few slices' rounding splits a level that's half full" {
  expect ground_state(benzene.hamiltonian(), each(2, 4), each(1..8)) fails NotFound(_)
}

test "a density from one slice is refused as inaccurate" {
  expect ground_state(
    Molecule.drawn(["CNCCB", "CCCCC"]).hamiltonian(),
    5,
    1,
  ) fails NotFound.inaccurate(_)
}

test "a density that only meets its equations in one slice's arithmetic is refused" {
  // The steps settle on one that's off by 0.0016, which a product of one slice puts at 0.0005.
  hamiltonian = Molecule.drawn(["C BNB"]).hamiltonian()
  expect ground_state(hamiltonian, 1, 1) fails NotFound.inaccurate(_)
}

test "noise in the trace doesn't steer the last steps" {
  hamiltonian = Molecule.drawn(["NNNNN", "NBBNC"]).hamiltonian()
  density = ground_state(hamiltonian, 7, 6)
  expect distance(density.matrix, density_of(orbitals(hamiltonian)[..7], 10)) < 1e-12
}

type Pairs = Int where 0 <= it <= 10
type Enough = Int where 3 <= it <= 9

test "a small molecule's density is that of its lowest orbitals" (
  elements: [Element; 10],
  pairs: Pairs,
  slices: Enough,
) {
  set_time_limit(120s)
  atoms = List.filled_by(10, at => molecule.Atom { element: elements[at], x: at % 5, y: at / 5 })
  hamiltonian = Molecule { atoms }.hamiltonian()
  all = orbitals(hamiltonian)
  gap = if 0 < pairs < 10 { all[pairs].energy - all[pairs - 1].energy } else { 1.0 }
  density = ground_state(hamiltonian, pairs, slices) catch NotFound(reason) {
    if gap < 1e-3 { return }
    panic("{reason}, though the gap is {gap}")
  }

  // An error in a product matters more when the gap is smaller.
  expect distance(density.matrix, density_of(all[..pairs], 10)) * gap
    <= 1e3.ldexp(-8 * slices) + 1e-13
}

test "the flake's density is that of its lowest orbitals, and takes few device calls" {
  set_time_limit(300s)
  occupied = orbitals(flake.hamiltonian())[..48].list()
  density = ground_state(flake.hamiltonian(), 48, 8)
  expect distance(density.matrix, density_of(occupied, 96)) < 1e-13
  expect density.energy.is_near(2.0 * occupied.sum(orbital => orbital.energy), 1e-11)
  expect density.products <= 30 and Accelerator.calls <= 8 * density.products
}

// A product of square matrices in ordinary doubles, which owes nothing to slices.
fn plain_product(a: Matrix, b: Matrix) -> Matrix {
  Matrix.filled_by(a.rows, a.rows, (i, j) => {
    List.filled_by(a.rows, k => a.at(i, k) * b.at(k, j)).sum()
  })
}

test "a density's residual and energy are its own, however few slices found it" (
  elements: [Element; 6],
) {
  set_time_limit(120s)
  atoms = List.filled_by(6, at => molecule.Atom { element: elements[at], x: at % 3, y: at / 3 })
  hamiltonian = Molecule { atoms }.hamiltonian()
  (lowest, highest) = energy_range(hamiltonian)
  for pairs in 0..=6 {
    for slices in 1..=5 {
      density = ground_state(hamiltonian, pairs, slices) catch NotFound(_) { continue }
      x = Matrix { ..density.matrix, entries: density.matrix.entries.map(entry => entry / 2.0) }
      hx = plain_product(hamiltonian, x)
      residual = max(
        distance(hx, plain_product(x, hamiltonian)) / (highest - lowest),
        max(distance(x, plain_product(x, x)), (trace_of(x) - F64(pairs)).abs()),
      )

      expect density.residual <= checks.tolerance and density.residual.is_near(residual, 1e-6)
      expect density.energy.is_near(2.0 * trace_of(hx), 1e-5)
    }
  }
}

// Adds an atom whose own energy is `energy`, and that's coupled to the first one.
fn with_guest(host: Matrix, energy: F64, coupling: F64) -> Matrix {
  n = host.rows
  Matrix.filled_by(n + 1, n + 1, (i, j) => {
    if max(i, j) < n { return host.at(i, j) }
    if i == j { energy } else if min(i, j) == 0 { coupling } else { 0.0 }
  })
}

type Level = Int where 0 <= it < 6

test "a density that's found is within 0.01 of the ground state, whatever the gap and the slices" (
  elements: [Element; 6],
  level: Level,
  seed: Int,
) {
  set_time_limit(300s)
  var rng = random.new(seed)
  atoms = List.filled_by(6, at => molecule.Atom { element: elements[at], x: at % 3, y: at / 3 })
  host = Molecule { atoms }.hamiltonian()

  // The guest's orbital is close to one of the host's, and there are electrons for one of the two.
  offset = rng.normal().ldexp(-rng.below(36))
  coupling = if rng.chance(0.5) { 0.0 } else { offset * rng.normal() }
  hamiltonian = with_guest(host, orbitals(host)[level].energy + offset, coupling)
  all = orbitals(hamiltonian)
  for slices in 1..=6 {
    density = ground_state(hamiltonian, level + 1, slices) catch NotFound(_) { continue }
    expect distance(density.matrix, density_of(all[..level + 1], 7)) <= 0.01
  }
}
