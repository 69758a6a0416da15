// Adds up products of doubles exactly, without the device.

import big { Integer }
import ./doubles { exactly, parts_of }

// A product is added in two pieces, this many bins apart, so that no sum can overflow a bin.
const split = 7

const bin_count = 2 * 2046 / 8 + split + 1

// Bin i has a weight of 256^i. Nothing is carried until the end, so a term needs no big integer.
pub type Tally { bins: List<i128> } where bins.size == bin_count

pub fn Tally.new() -> Tally { Tally { bins: List.filled(bin_count, 0) } }

pub inline fn Tally.add_product(edit self, x: F64, y: F64) {
  (a, b) = (parts_of(x), parts_of(y))
  place = a.doublings + b.doublings
  product = i128(a.significand * (1 << (place % 8))) * b.significand
  high = product >> (8 * split)
  @bins[place / 8] += product - high * (1 << (8 * split))
  @bins[place / 8 + split] += high
}

// Returns the sum, in units of 2^-2148.
pub fn Tally.total(self) -> Integer {
  var total = Integer.from_int(0)
  for at, bin in @bins {
    if bin != 0 { total = total.add(Integer.from_i128(bin).shl(8 * at)) }
  }

  total
}
