// How much error slicing can leave in an entry, before it's rounded to a double.
//
// With s slices and scales R and C, an entry's *unit* is R C / 256^s. Rounding a term's two factors
// to their last slices moves it by about 2 units each. The first level that's left out has s - 1
// pairs of at most 4 units each, and each level after it is under a 256th of the one before. That's
// a little over 4 s units for each term.

// levels.stet proves that it's at most 4.25 s, which is this many quarters of a unit for each
// slice.
pub const tight_quarters = 17

// The stated bound rounds that up to 5 s.
const stated_units = 5

// Returns the stated bound's first part in units, for sums of `depth` terms.
pub inline fn units(slices: Int, depth: Size) -> Int { stated_units * slices * depth }
