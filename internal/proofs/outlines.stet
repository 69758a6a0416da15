part of outlines

pub spec fn Outline.at(self, step: Int) -> Int { @exponents.get(step) else zero_exponent }

// What holds of any outline of `depth` entries.
pub spec fn Outline.is_valid(self, depth: Int) -> Bool {
  @depth == depth
    and depth <= @exponents.size
    and @exponents.size % block_size == 0
    and (every step, exponent in @exponents {
      exponent == zero_exponent or (step < depth and -1074 < exponent <= @top)
    })
    and (@top == zero_exponent or (@peak < depth and @at(@peak) == @top))
    and @bulk.count <= reaching(@exponents, @top - @bulk.drop, depth)
}

// How many of the first exponents are `least` or more.
pub spec fn reaching(exponents: [i16], least: Int, count: Int) -> Int {
  decreases max(count, 0)

  if count <= 0 { return 0 }
  reaching(exponents, least, count - 1)
    + if (exponents.get(count - 1) else zero_exponent) >= least { 1 } else { 0 }
}

pub spec fn Outline.is_of(self, matrix: Matrix, side: Side, line: Int) -> Bool {
  @is_valid(matrix.depth(side)) and every step in 0..matrix.depth(side) {
    @at(step) == exponent_of(matrix.term(side, line, step))
  }
}

pub spec fn describe(lines: [Outline], matrix: Matrix, side: Side, first: Int) -> Bool {
  every at, outline in lines { outline.is_of(matrix, side, first + at) }
}

pub spec fn are_finite(matrix: Matrix, side: Side, first: Int, end: Int) -> Bool {
  every line in first..end {
    every step in 0..matrix.depth(side) { matrix.term(side, line, step).is_finite() }
  }
}

proof fn tops_show_bad_entries(lines: [Outline], matrix: Matrix, side: Side, first: Int) {
  require describe(lines, matrix, side, first)
  claim are_finite(matrix, side, first, first + lines.size)
    == every outline in lines { outline.top != bad_exponent }

  if every outline in lines { outline.top != bad_exponent } {
    prove every line in first..first + lines.size {
      every step in 0..matrix.depth(side) { matrix.term(side, line, step).is_finite() }
    } by {
      prove lines[line - first].is_of(matrix, side, line)
    }
  }
}

pub proof fn lines_are_all(matrix: Matrix, side: Side) {
  claim matrix.is_finite() == are_finite(matrix, side, 0, matrix.lines(side))

  if are_finite(matrix, side, 0, matrix.lines(side)) {
    prove every at, entry in matrix.entries { entry.is_finite() } by {
      scales.is_a_term(matrix, side, at)
    }
  }
}

// A finite double is 0, or is from half of its exponent's power of two up to that.
pub proof fn brackets(x: F64) {
  require x.is_finite()
  claim (exponent_of(x) == zero_exponent) == (exactly(x) == 0)
  claim if exactly(x) != 0 {
    -1074 < exponent_of(x) <= 1024
      and pow2(exponent_of(x) + 1073) <= exactly(x).abs() < 2 * pow2(exponent_of(x) + 1073)
  }

  doubles.is_just_above(size_bits(x))
}

pub proof fn top_is_scale(outline: Outline, matrix: Matrix, side: Side, line: Int) {
  require outline.is_of(matrix, side, line), matrix.is_finite(), outline.top != zero_exponent
  claim matrix.has_scale(side, line, Int(outline.top))

  brackets(matrix.term(side, line, outline.peak))
  prove every step in 0..matrix.depth(side) {
    exactly(matrix.term(side, line, step)).abs() < pow2(outline.top + 1074)
  } by {
    brackets(matrix.term(side, line, step))
    pow2_grows(outline.at(step) + 1073, outline.top + 1074)
  }
}
