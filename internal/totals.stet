// Adds up the device's sums exactly, and rounds each total to a double once, at the end.
//
// The sums arrive from the smallest weight to the largest, as in long multiplication. Each time the
// weight goes up, one byte of every total is finished, and the rest is carried.

// `finished` has a byte of every total for each weight that has been passed, the smallest first.
// Total i is carries[i], with its finished bytes as the places after the point in base 256.
pub type Totals { carries: List<Int>, finished: List<List<u8>> }

// The smallest double above 0 is 2^this.
const least_exponent = -1074

// A number this large has a double's 53 bits, one more to round by, and one to spare, even if it's
// negative and a fraction makes it a bit shorter. A smaller one has room for another byte.
const enough_bits = 1 << 55

pub fn Totals.new(size: Size) -> Totals { Totals { carries: List.filled(size, 0), finished: [] } }

// Adds a sum to each total, at the current weight.
pub simd fn Totals.add(edit self, sums: [i32]) {
  require sums.size == @carries.size

  for at, edit carry in @carries { carry += sums[at] }
}

// Makes the weight of later sums 256 times as large.
pub simd fn Totals.carry(edit self) {
  var bytes = List.filled(@carries.size, u8(0))
  for at, edit carry in @carries {
    bytes[at] = u8(carry & 255)
    carry >>= 8
  }

  @finished.push(bytes)
}

// Returns the double that's nearest to a total, if the current weight is 2^exponent. That's an
// infinity if the total is too large.
pub inline fn Totals.nearest(self, at: Size, exponent: Int) -> F64 {
  var top = @carries[at], unread = @finished.size
  while unread > 0 and -enough_bits < top < enough_bits {
    unread -= 1
    top = top * 256 + @finished[unread][at]
  }

  // The bytes that are left can only break a tie, and an odd last bit does the same.
  if @finished[..unread].any(bytes => bytes[at] != 0) { top |= 1 }
  to_double(top, exponent - 8 * (@finished.size - unread))
}

// Returns the double that's nearest to n * 2^exponent.
inline fn to_double(n: Int, exponent: Int) -> F64 {
  // A subnormal has fewer than 53 bits, so going by way of F64(n) could round twice.
  lost_bits = least_exponent - exponent
  if lost_bits > 0 and lost_bits > u64(n.abs()).bit_width() - 53 {
    // Losing 64 bits leaves 0, as does losing any more.
    units = i128(n).div_round(i128(1) << min(lost_bits, 64), :half_even) else panic("divided by 0")
    return F64(Int(units)).ldexp(least_exponent)
  }

  F64(n).ldexp(exponent)
}
