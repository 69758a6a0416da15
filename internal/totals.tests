import big { Integer }

// Rounds one total of the sums, which are given from the largest weight, 2^exponent, down.
fn rounded(sums: [i32], exponent: Int) -> F64 {
  var totals = Totals.new([0.0], 1, 1), pair = Pair.zeros(1)
  for at, sum in reverse sums {
    if at % 2 == 1 { pair.low[0] = sum } else { pair.high[0] = sum }
    if at % 2 == 0 and at > 0 { totals.carry(pair) }
  }

  (entries, is_finite) = totals.round(pair, [i32(exponent)], [-8])
  expect is_finite == entries[0].is_finite()
  entries[0]
}

test "large sums that cancel leave the small one" {
  expect rounded([1, -256, 0, 0, 0, 0, 0, 0, 0, 0, 0, 0, -3], 96) == -3.0
}

test "a tie goes to the even double, unless a far smaller sum breaks it" {
  // 2^56 + 8 is halfway between two doubles.
  sign = i32(each(1, -1))
  (last, offset) = each((0, 0.0), (-1, 0.0), (1, 16.0))
  sums = [sign, 0, 0, 0, 0, 0, 0, 8 * sign, 0, 0, 0, 0, i32(last) * sign]
  expect rounded(sums, 56) == F64(sign) * (1.0.ldexp(56) + offset)
}

test "a tie is broken the same way however small the total is" {
  (lead, sign, last) = (each(0..40), each(1, -1), each(-1, 0, 1))
  var sums = List.filled(16, i32(0))
  for bit in [lead, lead + 53] { sums[bit / 8] = i32(sign * (128 >> (bit % 8))) }
  sums[15] = i32(sign * last)
  expect rounded(sums, lead - 7) == F64(sign) * if last > 0 { 1.0 + F64.epsilon() } else { 1.0 }
}

test "a total of more than 53 bits is rounded only once" {
  var totals = Totals.new([0.0], 1, 1)
  totals.carry(Pair { low: [1], high: [0] })
  totals.add([1 << 30], 1 << 23)
  (entries, _) = totals.round(Pair { low: [1], high: [0] }, [0], [0])
  expect entries == [F64((1 << 53) + 2)]
}

test "a subnormal is rounded only once" {
  // This is just under 1.5 of the smallest double, and would be exactly that in 53 bits.
  expect rounded([1, 128, 0, 0, 0, 0, 0, 0, 0, -1], -1074) == 5e-324
  expect rounded([1, 128], -1074) == 1e-323
  expect rounded([1], -1075) == 0.0
  expect rounded([i32.max_value()], -2000) == 0.0
}

test "a total is infinite only if it's too large" {
  expect rounded([-1, 1 << 30], 1002) == F64((1 << 22) - 1).ldexp(1002)
  expect rounded([1, 0, 0, 0, 0, 0, 0, -8], 1024) == F64.max_value()
  expect rounded([1, 0, 0, 0, 0, 0, 0, -4], 1024) == F64.infinity()
}

type Sums = List<i32> where it.size <= 20
type NearAnEdge = Int where -60 <= it <= 60

test "a total is rounded as an exact fraction is" (sums: Sums, offset: NearAnEdge) {
  exponent = each(-1074, -1022, 0, 1000) + offset
  one = Integer.from_int(1)
  var total = Integer.from_int(0)
  for sum in sums { total = total.shl(8).add_int(sum) }

  nearest = total.shl(exponent + 2000).divide_to_float(one.shl(2000 + 8 * (sums.size - 1)))
  expect rounded(sums, exponent) == (nearest else F64(total.sign()) * F64.infinity())
}
