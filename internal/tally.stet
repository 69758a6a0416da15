// Adds up products of doubles exactly, without the device.

part proofs/tally

import big { Integer }
import ./arithmetic { pow2_step }
import ./doubles { Parts, exactly, parts_of }

// A product is added in two pieces, this many bins apart, so that no sum can overflow a bin.
const split = 7

const bin_count = 2 * 2046 / 8 + split + 1

// Bin i has a weight of 256^i. Nothing is carried until the end, so a term needs no big integer.
pub type Tally { bins: List<i128> } where bins.size == bin_count

// The sum so far, in units of 2^-2148.
pub spec fn Tally.value(self) -> Int { weighed(@bins, bin_count) }

pub fn Tally.new() -> Tally {
  claim result.value() == 0

  Tally { bins: List.filled(bin_count, 0) }
}

pub inline fn Tally.add_product(edit self, x: F64, y: F64) {
  claim @value() == (old self).value() + exactly(x) * exactly(y)

  (a, b) = (parts_of(x), parts_of(y))
  place = a.doublings + b.doublings
  product = i128(a.significand * (1 << (place % 8))) * b.significand
  high = product >> (8 * split)
  proof product_is_placed(a, b, product)
  proof pow2_step(8 * (place / 8), 8 * split)
  @add(place / 8, product - high * (1 << (8 * split)))
  @add(place / 8 + split, high)
}

inline fn Tally.add(edit self, at: Int, amount: i128) {
  require 0 <= at < bin_count
  claim @value() == (old self).value() + amount * pow2(8 * at)

  @bins[at] += amount
  proof one_bin_changes(old @bins, @bins, at, bin_count)
}

pub fn Tally.total(self) -> Integer {
  claim result.value() == @value()

  var total = Integer.from_int(0)
  for at, bin in @bins {
    invariant total.value() == weighed(@bins, at)

    if bin != 0 { total = total.add(shifted(Integer.from_i128(bin), 8 * at)) }
  }

  total
}

// This is `shl`, with its claim in the terms that the package's proofs use.
pub fn shifted(n: Integer, places: Size) -> Integer {
  claim result.value() == n.value() * pow2(places)

  proof powers_agree(places)
  n.shl(places)
}
