part of tally

// The sum of the first bins, each at its weight.
spec fn weighed(bins: [i128], count: Int) -> Int {
  decreases max(count, 0)

  if count <= 0 { return 0 }
  weighed(bins, count - 1) + (bins.get(count - 1) else 0) * pow2(8 * (count - 1))
}

proof fn one_bin_changes(before: [i128], after: [i128], at: Int, count: Int) {
  require before.size == after.size, 0 <= at < before.size, 0 <= count <= before.size
  require every other, bin in before { other == at or after[other] == bin }
  decreases count
  claim weighed(after, count)
    == weighed(before, count) + if at < count { (after[at] - before[at]) * pow2(8 * at) } else { 0 }

  if count > 0 { one_bin_changes(before, after, at, count - 1) }
}

proof fn product_is_placed(a: Parts, b: Parts, product: Int) {
  spec place = a.doublings + b.doublings

  require product == a.significand * (1 << (place % 8)) * b.significand

  claim product * pow2(8 * (place / 8))
    == a.significand * pow2(a.doublings) * (b.significand * pow2(b.doublings))

  pow2_of_sum(a.doublings, b.doublings)
  pow2_step(8 * (place / 8), place % 8)
}

proof fn powers_agree(n: Int) {
  decreases max(n, 0)
  claim big.power(2, n) == pow2(n)

  if n > 0 { powers_agree(n - 1) }
}
