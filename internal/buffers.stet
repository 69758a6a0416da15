// Makes a product's large lists. Filling one with zeros is slow, since its memory was last in other
// cores' caches, so they're all made at once.

import parallel
import ./totals { Pair }

pub data Buffers {
  entries: List<F64> = [],
  left: List<i8> = [],
  right: List<i8> = [],
  pair: Pair = Pair { low: [], high: [] },
}

pub fn Buffers.zeros(entry_count: Size, left_bytes: Size, right_bytes: Size) -> Buffers {
  // The entries go to the caller, so they come first, to be made on the caller's own core.
  var parts = parallel.filled_by(4, index => match index {
    0 => Buffers { entries: List.filled(entry_count, 0.0) }
    1 => Buffers { left: List.filled(left_bytes, 0) }
    2 => Buffers { right: List.filled(right_bytes, 0) }
    else => Buffers { pair: Pair.zeros(entry_count) }
  })

  Buffers {
    entries: parts[0].entries.take(),
    left: parts[1].left.take(),
    right: parts[2].right.take(),
    pair: Pair { low: parts[3].pair.low.take(), high: parts[3].pair.high.take() },
  }
}
