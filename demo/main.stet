// Finds the electron density of a made-up molecule, and shows what each slice count costs and buys.

import ozaki { Accelerator, SliceCount, Simulator }
import unicode
import ./algebra
import ./density { Density, NotFound }
import ./molecule { flake }

fn solve(edit device: Simulator, slices: SliceCount) -> Density {
  with Accelerator = edit device {
    density.ground_state(flake.hamiltonian(), flake.electrons() / 2, slices)
  }
}

// Draws the honeycomb, with each atom's symbol and its electrons. An atom that's bonded to the row
// below is drawn a line lower than its neighbors.
fn draw(found: Density) {
  var lines = List<Text>()
  for at, atom in flake.atoms {
    line = 2 * atom.y + if atom.bonds_downward() { 1 } else { 0 }
    lines.grow_to(line + 1, "")
    lines[line] = lines[line].pad_end(5 * atom.x)
      + "{atom.element.symbol} {found.matrix.at(at, at).to_fixed(2)}"
  }

  for at, line in lines {
    Console.print(if at % 2 == 1 { "{line}\n" } else { line })
  }
}

fn scientific(x: F64) -> Text {
  if x == 0.0 { return "0" }
  exponent = x.log10().floor()
  "{(x / 10.0.pow(exponent)).to_fixed(1)}e{exponent}"
}

fn compare_slice_counts(best: Density) {
  var rows: List<List<Text>> = [
    ["slices", "device calls", "byte products", "energy (eV)", "density error"],
  ]
  for slices in 1..=8 {
    var device = Simulator.new()
    outcome: List<Text> = {
      found = solve(edit device, slices)
      [found.energy.to_fixed(11), scientific(algebra.distance(found.matrix, best.matrix))]
    } catch NotFound(_) {
      ["not found"]
    }

    rows.push(["{slices}", "{device.calls}", device.byte_products.with_commas()] + outcome)
  }

  Console.print(unicode.format_table(rows, [:right, :right, :right, :right, :right]).trim_end())
}

fn main() {
  var device = Simulator.new()
  found = solve(edit device, 8)
  Console.print("Electrons on each of the flake's {flake.atoms.size} atoms:\n")
  draw(found)
  electrons = List.filled_by(flake.atoms.size, at => found.matrix.at(at, at)).sum()
  Console.print(
    "{electrons.to_fixed(10)} electrons, with an energy of {found.energy.to_fixed(10)} eV."
  )
  Console.print("That took {found.products} products of 8 slices, in {device.calls} device calls.")
  Console.print("The density meets its equations to within {scientific(found.residual)}.\n")

  Console.print("Each slice count, against a run with 12:\n")
  compare_slice_counts(solve(edit device, 12))
}
