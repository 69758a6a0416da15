// Finds a molecule's orbitals by Jacobi's method, which shares nothing with the demo's own way.

import ozaki { Matrix }

pub data Orbital { energy: F64, weights: List<F64> }

// The lowest energy comes first.
pub fn orbitals(hamiltonian: Matrix) -> List<Orbital> {
  n = hamiltonian.rows
  var h = copy hamiltonian.entries
  var v = List.filled_by(n * n, at => if at / n == at % n { 1.0 } else { 0.0 })
  for _ in 0..20 {
    for p in 0..n {
      for q in p + 1..n {
        if h[p * n + q].abs() < 1e-18 { continue }
        angle = (2.0 * h[p * n + q] / (h[q * n + q] - h[p * n + p])).atan() / 2.0
        (c, s) = (angle.cos(), angle.sin())
        for k in 0..n {
          rotate(edit h, p * n + k, q * n + k, c, s)
          rotate(edit v, p * n + k, q * n + k, c, s)
        }

        for k in 0..n { rotate(edit h, k * n + p, k * n + q, c, s) }
      }
    }
  }

  List
    .filled_by(n, i => Orbital { energy: h[i * n + i], weights: v.chunk(i, n) })
    .sorted_by(orbital => orbital.energy)
}

fn rotate(edit xs: [F64], i: Int, j: Int, c: F64, s: F64) {
  (xs[i], xs[j]) = (c * xs[i] - s * xs[j], s * xs[i] + c * xs[j])
}

pub fn density_of(occupied: [Orbital], size: Size) -> Matrix {
  Matrix.filled_by(size, size, (i, j) => 2.0 * occupied.sum(it => it.weights[i] * it.weights[j]))
}
