// Laws about peaks and valleys. They're never compiled, and are proved for the types that
// proved.stet names. The package's code mustn't import this, or an importer might have to prove it.

import ./pace_rules { is_a_row, is_beyond, is_outdone, is_outdone_by, standings }
import ./rules { is_ordered }

// A reach of 1 loses nothing by not looking for rows of highs or lows.
pub proof fn none_is_outdone_within_1<T: Ordered>(values: [T]) {
  claim if is_ordered(values) {
    every at in 0..values.size { not is_outdone(values, standings(values, 1), at) }
  }

  if not is_ordered(values) { return }
  prove every at in 0..values.size {
    every rival in 0..values.size { not is_outdone_by(values, standings(values, 1), at, rival) }
  } by {
    row_is_level(values, min(at, rival), max(at, rival))
  }
}

// With a reach of 1, the values can't rise again after a high without passing a low, nor fall after
// a low without passing a high.
proof fn row_is_level<T: Ordered>(values: [T], from: Int, to: Int) {
  require is_ordered(values), 0 <= from <= to < values.size

  spec kinds = standings(values, 1)
  spec kind = kinds[from]
  claim if is_a_row(kinds, from, to + 1, kind) {
    not is_beyond(values[to], values[from], kind)
      and (to + 1 == values.size or not is_beyond(values[to + 1], values[to], kind))
      and (kinds[to] != kind or not is_beyond(values[from], values[to], kind))
  }

  if from < to { row_is_level(values, from, to - 1) }
}
