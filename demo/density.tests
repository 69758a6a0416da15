import ozaki { Accelerator, Simulator }
import random
import ./molecule { Element, Molecule, flake }

with Accelerator = Simulator.new()

data Orbital { energy: F64, weights: List<F64> }

// Jacobi's method, which shares nothing with SP2. The lowest energy comes first.
fn orbitals(hamiltonian: Matrix) -> List<Orbital> {
  n = hamiltonian.rows
  var h = copy hamiltonian.entries
  var v = List.filled_by(n * n, at => if at / n == at % n { 1.0 } else { 0.0 })
  for _ in 0..20 {
    for p in 0..n {
      for q in p + 1..n {
        if h[p * n + q].abs() < 1e-18 { continue }
        angle = (2.0 * h[p * n + q] / (h[q * n + q] - h[p * n + p])).atan() / 2.0
        (c, s) = (angle.cos(), angle.sin())
        for k in 0..n {
          rotate(edit h, p * n + k, q * n + k, c, s)
          rotate(edit v, p * n + k, q * n + k, c, s)
        }

        for k in 0..n { rotate(edit h, k * n + p, k * n + q, c, s) }
      }
    }
  }

  List
    .filled_by(n, i => Orbital { energy: h[i * n + i], weights: v.chunk(i, n) })
    .sorted_by(orbital => orbital.energy)
}

fn rotate(edit xs: [F64], i: Int, j: Int, c: F64, s: F64) {
  (xs[i], xs[j]) = (c * xs[i] - s * xs[j], s * xs[i] + c * xs[j])
}

fn density_of(occupied: [Orbital], size: Size) -> Matrix {
  Matrix.filled_by(size, size, (i, j) => 2.0 * occupied.sum(it => it.weights[i] * it.weights[j]))
}

const benzene = Molecule.drawn(["CCC", "CCC"])

test "benzene has the textbook's energy and bond orders" {
  density = ground_state(benzene.hamiltonian(), 3, 8)
  expect density.energy.is_near(8.0 * -2.7, 1e-13)
  expect density.matrix.at(0, 0).is_near(1.0, 1e-14)
  expect density.matrix.at(0, 1).is_near(2.0 / 3.0, 1e-14)
}

test "a level that's half full has no one density" {
  expect ground_state(benzene.hamiltonian(), 2, 8) fails NotFound.no_gap
}

test "no density is found when few slices' rounding splits a level that's half full" {
  expect ground_state(benzene.hamiltonian(), each(2, 4), each(1..8)) fails NotFound(_)
}

test "a density from one slice is refused as inaccurate" {
  expect ground_state(
    Molecule.drawn(["CNCCB", "CCCCC"]).hamiltonian(),
    5,
    1,
  ) fails NotFound.inaccurate(_)
}

test "a density that only meets its equations in one slice's arithmetic is refused" {
  // The steps settle on one that's off by 0.0016, which a product of one slice puts at 0.0005.
  hamiltonian = Molecule.drawn(["C BNB"]).hamiltonian()
  expect ground_state(hamiltonian, 1, 1) fails NotFound.inaccurate(_)
}

test "noise in the trace doesn't steer the last steps" {
  hamiltonian = Molecule.drawn(["NNNNN", "NBBNC"]).hamiltonian()
  density = ground_state(hamiltonian, 7, 6)
  expect distance(density.matrix, density_of(orbitals(hamiltonian)[..7], 10)) < 1e-12
}

// Checks the projection on some orbitals, as if the steps had ended there.
fn check_orbitals(hamiltonian: Matrix, occupied: [Orbital], fermi_level: F64) -> F64 {
  density = density_of(occupied, hamiltonian.rows)
  x = Matrix { ..density, entries: density.entries.map(entry => entry / 2.0) }
  square = ozaki.multiply(x, x)
  check(hamiltonian, occupied.size, Candidate { x, square, fermi_level }, 8).0
}

test "the check passes the lowest orbitals, and no others at any Fermi level" {
  set_time_limit(120s)
  hamiltonian = Molecule.drawn(["CNC", "BCC"]).hamiltonian()
  all = orbitals(hamiltonian)
  (chosen, pairs) = (each(0..64), each(0..=6))
  occupied = List.filled_by(6, at => at).filter(at => (chosen >> at) % 2 == 1).map(at => all[at])

  // This level has `pairs` orbitals under it.
  edges: List<F64> = [-99.0] + all.map(orbital => orbital.energy) + [99.0]
  fermi_level = (edges[pairs] + edges[pairs + 1]) / 2.0
  if chosen == (1 << pairs) - 1 {
    energy = check_orbitals(hamiltonian, occupied, fermi_level)
    expect energy.is_near(2.0 * occupied.sum(orbital => orbital.energy), 1e-12)
  } else {
    expect check_orbitals(hamiltonian, occupied, fermi_level) fails NotFound.excited
  }
}

test "the check refuses the flake's lowest excited state, even at an orbital's own level" {
  set_time_limit(300s)
  all = orbitals(flake.hamiltonian())
  (below, above) = (all[47].energy, all[48].energy)
  for fermi_level in [below, (below + above) / 2.0, above, F64.nan()] {
    expect check_orbitals(
      flake.hamiltonian(),
      all[..47] + [all[48]],
      fermi_level,
    ) fails NotFound.excited
  }
}

test "the check goes by how far off a density is, however well it meets its equations" {
  // The two orbitals' weights are turned by an angle, which puts the bond order off by twice that.
  gap = each(1e-9, 1e-6, 1e-3)
  hamiltonian = Matrix { rows: 2, columns: 2, entries: [1.0, 0.0, 0.0, 1.0 + gap] }
  angle = each(0.0, 0.0049, -0.0049, 0.0051, -0.0051, 0.5, 1.5)
  occupied = [Orbital { energy: 1.0, weights: [angle.cos(), angle.sin()] }]
  if angle.abs() < 0.005 {
    expect check_orbitals(hamiltonian, occupied, 1.0 + gap / 2.0).is_near(2.0, 1e-6)
  } else {
    expect check_orbitals(hamiltonian, occupied, 1.0 + gap / 2.0) fails NotFound.small_gap
  }
}

test "a matrix is positive definite only if every pivot is positive" {
  (corner, expected) = each((5.0, true), (4.0, false), (-1.0, false), (F64.nan(), false))
  entries: List<F64> = [1.0, 0.0, 2.0, 0.0, 3.0, 0.0, 2.0, 0.0, corner]
  expect is_positive_definite(Matrix { rows: 3, columns: 3, entries }) == expected
}

type Pairs = Int where 0 <= it <= 10
type Enough = Int where 3 <= it <= 9

test "a small molecule's density is that of its lowest orbitals" (
  elements: [Element; 10],
  pairs: Pairs,
  slices: Enough,
) {
  set_time_limit(120s)
  atoms = List.filled_by(10, at => molecule.Atom { element: elements[at], x: at % 5, y: at / 5 })
  hamiltonian = Molecule { atoms }.hamiltonian()
  all = orbitals(hamiltonian)
  gap = if 0 < pairs < 10 { all[pairs].energy - all[pairs - 1].energy } else { 1.0 }
  density = ground_state(hamiltonian, pairs, slices) catch NotFound(reason) {
    if gap < 1e-3 { return }
    panic("{reason}, though the gap is {gap}")
  }

  // An error in a product matters more when the gap is smaller.
  expect distance(density.matrix, density_of(all[..pairs], 10)) * gap
    <= 1e3.ldexp(-8 * slices) + 1e-13
}

test "the flake's density is that of its lowest orbitals, and takes few device calls" {
  set_time_limit(300s)
  occupied = orbitals(flake.hamiltonian())[..48].list()
  density = ground_state(flake.hamiltonian(), 48, 8)
  expect distance(density.matrix, density_of(occupied, 96)) < 1e-13
  expect density.energy.is_near(2.0 * occupied.sum(orbital => orbital.energy), 1e-11)
  expect density.products <= 30 and Accelerator.calls <= 8 * density.products
}

// A product of square matrices in ordinary doubles, which owes nothing to slices.
fn plain_product(a: Matrix, b: Matrix) -> Matrix {
  Matrix.filled_by(a.rows, a.rows, (i, j) => {
    List.filled_by(a.rows, k => a.at(i, k) * b.at(k, j)).sum()
  })
}

test "a density's residual and energy are its own, however few slices found it" (
  elements: [Element; 6],
) {
  set_time_limit(120s)
  atoms = List.filled_by(6, at => molecule.Atom { element: elements[at], x: at % 3, y: at / 3 })
  hamiltonian = Molecule { atoms }.hamiltonian()
  (lowest, highest) = energy_range(hamiltonian)
  for pairs in 0..=6 {
    for slices in 1..=5 {
      density = ground_state(hamiltonian, pairs, slices) catch NotFound(_) { continue }
      x = Matrix { ..density.matrix, entries: density.matrix.entries.map(entry => entry / 2.0) }
      hx = plain_product(hamiltonian, x)
      residual = max(
        distance(hx, plain_product(x, hamiltonian)) / (highest - lowest),
        max(distance(x, plain_product(x, x)), (trace_of(x) - F64(pairs)).abs()),
      )

      expect density.residual <= tolerance and density.residual.is_near(residual, 1e-6)
      expect density.energy.is_near(2.0 * trace_of(hx), 1e-5)
    }
  }
}

// Adds an atom whose own energy is `energy`, and that's coupled to the first one.
fn with_guest(host: Matrix, energy: F64, coupling: F64) -> Matrix {
  n = host.rows
  Matrix.filled_by(n + 1, n + 1, (i, j) => {
    if max(i, j) < n { return host.at(i, j) }
    if i == j { energy } else if min(i, j) == 0 { coupling } else { 0.0 }
  })
}

type Level = Int where 0 <= it < 6

test "a density that's found is within 0.01 of the ground state, whatever the gap and the slices" (
  elements: [Element; 6],
  level: Level,
  seed: Int,
) {
  set_time_limit(300s)
  var rng = random.new(seed)
  atoms = List.filled_by(6, at => molecule.Atom { element: elements[at], x: at % 3, y: at / 3 })
  host = Molecule { atoms }.hamiltonian()

  // The guest's orbital is close to one of the host's, and there are electrons for one of the two.
  offset = rng.normal().ldexp(-rng.below(36))
  coupling = if rng.chance(0.5) { 0.0 } else { offset * rng.normal() }
  hamiltonian = with_guest(host, orbitals(host)[level].energy + offset, coupling)
  all = orbitals(hamiltonian)
  for slices in 1..=6 {
    density = ground_state(hamiltonian, level + 1, slices) catch NotFound(_) { continue }
    expect distance(density.matrix, density_of(all[..level + 1], 7)) <= 0.01
  }
}
