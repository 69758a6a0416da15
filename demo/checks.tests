import ozaki { Accelerator, Simulator }
import ./density { energy_range }
import ./jacobi { Orbital, density_of, orbitals }
import ./molecule { Molecule, flake }

with Accelerator = Simulator.new()

// Checks the projection on some orbitals, as if the steps had ended there.
fn check_orbitals(hamiltonian: Matrix, occupied: [Orbital], fermi_level: F64) -> F64 {
  density = density_of(occupied, hamiltonian.rows)
  x = Matrix { ..density, entries: density.entries.map(entry => entry / 2.0) }
  square = ozaki.multiply(x, x)
  (lowest, highest) = energy_range(hamiltonian)
  candidate = Candidate { x, square, fermi_level, energy_width: highest - lowest }
  check(hamiltonian, occupied.size, candidate, 8).0
}

test "the check passes the lowest orbitals, and no others at any Fermi level" {
  set_time_limit(120s)
  hamiltonian = Molecule.drawn(["CNC", "BCC"]).hamiltonian()
  all = orbitals(hamiltonian)
  (chosen, pairs) = (each(0..64), each(0..=6))
  occupied = List.filled_by(6, at => at).filter(at => (chosen >> at) % 2 == 1).map(at => all[at])

  // This level has `pairs` orbitals under it.
  edges: List<F64> = [-99.0] + all.map(orbital => orbital.energy) + [99.0]
  fermi_level = (edges[pairs] + edges[pairs + 1]) / 2.0
  if chosen == (1 << pairs) - 1 {
    energy = check_orbitals(hamiltonian, occupied, fermi_level)
    expect energy.is_near(2.0 * occupied.sum(orbital => orbital.energy), 1e-12)
  } else {
    expect check_orbitals(hamiltonian, occupied, fermi_level) fails NotFound.excited
  }
}

test "the check refuses the flake's lowest excited state, even at an orbital's own level" {
  set_time_limit(300s)
  all = orbitals(flake.hamiltonian())
  (below, above) = (all[47].energy, all[48].energy)
  for fermi_level in [below, (below + above) / 2.0, above, F64.nan()] {
    expect check_orbitals(
      flake.hamiltonian(),
      all[..47] + [all[48]],
      fermi_level,
    ) fails NotFound.excited
  }
}

test "the check goes by how far off a density is, however well it meets its equations" {
  // The two orbitals' weights are turned by an angle, which puts the bond order off by twice that.
  gap = each(1e-9, 1e-6, 1e-3)
  hamiltonian = Matrix { rows: 2, columns: 2, entries: [1.0, 0.0, 0.0, 1.0 + gap] }
  angle = each(0.0, 0.0049, -0.0049, 0.0051, -0.0051, 0.5, 1.5)
  occupied = [Orbital { energy: 1.0, weights: [angle.cos(), angle.sin()] }]
  if angle.abs() < 0.005 {
    expect check_orbitals(hamiltonian, occupied, 1.0 + gap / 2.0).is_near(2.0, 1e-6)
  } else {
    expect check_orbitals(hamiltonian, occupied, 1.0 + gap / 2.0) fails NotFound.small_gap
  }
}
