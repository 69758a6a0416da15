// Looks for the densities of molecules that have very small gaps, with each slice count. It fails
// if one that's found is off by more than 0.01, or if eight slices don't find one.

import ozaki { Accelerator, Simulator }
import ../../demo/algebra { distance }
import ../../demo/density { NotFound, ground_state }
import ../../demo/molecule { Molecule }

fn main() {
  with Accelerator = Simulator.new() {
    // The gaps are 0.0016 eV, 0.000012 eV and 6.4e-7 eV.
    compare(["CCCCCCCC", "CCCCCCCC", "CNCCCCCC", "CBCCCCCC", "C BCCCCC"], [(32, 0.0), (7, 1.3923)])
    compare(["CCCC CCCCC", "BCCCCCCCCC"] + List<Str>.filled(4, "CCCCCCCCCC"), [(4, 0.6621)])
    compare(["BCCCCCCCCCNCCCCCCCCCCC"] + List<Str>.filled(7, "CCCCCCCCCCCCCCCCCCCCCC"), [
      (175, 1.0001),
    ])
  }
}

// `known` has the electrons of some of the atoms, to four places.
fn compare(lines: [Str], known: [(Int, F64)]) {
  molecule = Molecule.drawn(lines)
  (hamiltonian, pairs) = (molecule.hamiltonian(), molecule.electrons() / 2)
  best = ground_state(hamiltonian, pairs, 8).matrix
  for (atom, electrons) in known {
    if not best.at(atom, atom).is_near(electrons, 1e-4) { panic("atom {atom} is wrong") }
  }

  for slices in 1..8 {
    name = "{molecule.atoms.size} atoms, {slices} slices"
    found = ground_state(hamiltonian, pairs, slices) catch NotFound(reason) {
      Console.print("{name}: {reason}")
      continue
    }

    error = distance(found.matrix, best)
    if not (error <= 0.01) { panic("{name}: off by {error}") }
    Console.print("{name}: found")
  }
}
