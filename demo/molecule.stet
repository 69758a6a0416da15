// Hückel's model of a flat molecule on a honeycomb. Each atom has one orbital, which only feels the
// atoms that it's bonded to.

import ozaki { Matrix }

// The coupling of two bonded carbons, in electronvolts.
const beta = -2.7

// An orbital's energy is `depth` times beta, and a bond's coupling is beta times both `reach`es.
pub table Element | symbol: Char | electrons: Int | depth: F64 | reach: F64 {
  boron           | 'B'          | 0              | -1.0       | 0.7
  carbon          | 'C'          | 1              | 0.0        | 1.0
  nitrogen        | 'N'          | 2              | 1.5        | 0.8
}

pub data Atom { element: Element, x: Int, y: Int }
pub data Molecule { atoms: List<Atom> }

// A made-up flake of 37 rings, with boron and nitrogen in its middle ring and at two of its edges.
pub const flake = Molecule.drawn([
  "    CCCCNCCCC",
  "   CCCCCCCCCCC",
  "  CCCCCCCCCCCCC",
  " CCCCCCNBNCCCCCC",
  " CCCCCCBNBCCCCCC",
  "  CCCCCCCCCCCCC",
  "   CCCCCCCCCCC",
  "    CCCCBCCCC",
])

// Reads a honeycomb that's drawn as a brick wall. An atom is bonded to those on its left and right,
// and to the one below it if its x + y is even.
pub fn Molecule.drawn(lines: [Str]) -> Molecule {
  var atoms = List<Atom>()
  for y, line in lines {
    for x, symbol in line.char_list() {
      if symbol == ' ' { continue }
      element =
        Element.all.first_where(it => it.symbol == symbol) else panic("no element is {symbol}")
      atoms.push(Atom { element, x, y })
    }
  }

  Molecule { atoms }
}

pub fn Atom.bonds_downward(self) -> Bool { (@x + @y) % 2 == 0 }

fn are_bonded(a: Atom, b: Atom) -> Bool {
  if a.y == b.y { return (a.x - b.x).abs() == 1 }
  upper = if a.y < b.y { a } else { b }
  a.x == b.x and (a.y - b.y).abs() == 1 and upper.bonds_downward()
}

pub fn Molecule.electrons(self) -> Int { @atoms.sum(atom => atom.element.electrons) }

// Returns the orbitals' energies and couplings, in electronvolts from a lone carbon's energy.
pub fn Molecule.hamiltonian(self) -> Matrix {
  Matrix.filled_by(@atoms.size, @atoms.size, (i, j) => {
    (a, b) = (@atoms[i], @atoms[j])
    if i == j { return beta * a.element.depth }
    if are_bonded(a, b) { beta * (a.element.reach * b.element.reach) } else { 0.0 }
  })
}
