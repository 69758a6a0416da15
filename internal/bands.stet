// Divides a matrix's rows among the cores. The simulator and the totals divide them the same way,
// so a core adds up the sums that are already in its cache.

// A package can't ask how many cores there are. More bands would suit more cores, but the simulator
// rearranges all of its right operand for each one.
const fewest = 4

// A shorter band isn't worth the simulator's rearranging, or another core's time.
const shortest = 16

// Any taller, and the simulator's share of its left operand would crowd the cache.
const tallest = 128

// Returns the number of rows in each band but the last, which is a multiple of four.
pub fn height(rows: Size) -> Int {
  count = fewest * rows.ceil_div(fewest * tallest)
  max(shortest, rows.ceil_div(max(count, 1)).round_up(4))
}
