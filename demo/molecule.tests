test "the flake has 96 atoms in 37 rings, and an electron for each" {
  bonds = flake.atoms.map(a => flake.atoms.count(b => are_bonded(a, b)))
  expect flake.atoms.size == 96 and flake.electrons() == 96
  expect bonds.all(count => count == 2 or count == 3)
  expect bonds.sum() / 2 - flake.atoms.size + 1 == 37
}

test "only bonded atoms are coupled" {
  expect Molecule.drawn(["CCN"]).hamiltonian().entries
    == [0.0, -2.7, 0.0, -2.7, 0.0, -2.7 * 0.8, 0.0, -2.7 * 0.8, -2.7 * 1.5]
}
