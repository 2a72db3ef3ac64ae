// Compares one stretch with the example.
//
// Each mode has a function that looks for a conflict, while leaving out one offset if it's asked
// to. An outlier has to be one end of any conflict, so there are only two offsets to try leaving
// out.

import ./definitions/rules {
  compares_alike, is_ordered, same_directions, same_distance, same_intervals, same_order,
}
import ./direction { direction, is_turn }
import ./integer { Integer }

// The one value that keeps a stretch from matching. Offsets count from the stretch's start.
pub data Outlier {
  offset: Size,

  // A later value that could be blamed instead, as when two have changed places. There's no third.
  other_offset: Size? = none,
}

// How a stretch matches in one mode.
pub data Fit { outlier: Outlier? }

// Two offsets whose values don't relate as the example's do.
type Conflict = (Size, Size)

// An example, prepared for comparing with many stretches.
pub type Pattern<T: Ordered> {
  pub readonly example: [T],
  pub readonly allow_outlier: Bool,
  ascending: List<Int>,  // The example's offsets, from its lowest value to its highest.
}
  claim is_ordered(@example) and is_ascending(@example, @ascending)

// These methods aren't `pub`, or each importer's release would have to prove their `proved require`
// lines again for its own types, and all the claims that those rest on.
internal fn Pattern.new(example: [T], allow_outlier: Bool) -> Pattern<T> {
  proved require is_ordered(example)

  Pattern { example, allow_outlier, ascending: example.sorted_indexes((a, b) => a < b) }
}

internal fn Pattern.fit_directions(self, stretch: [T]) -> Fit? {
  require stretch.size == @example.size
  proved require is_ordered(stretch)
  claim @is_right(result, left_out => same_directions(@example, stretch, left_out))

  fit(@allow_outlier, left_out => direction_conflict(@example, stretch, left_out))
}

internal fn Pattern.fit_order(self, stretch: [T]) -> Fit? {
  require stretch.size == @example.size
  proved require is_ordered(stretch)
  claim @is_right(result, left_out => same_order(@example, stretch, left_out))

  fit(@allow_outlier, left_out => @order_conflict(stretch, left_out))
}

internal fn Pattern.fit_intervals<T: Ordered + Integer>(self, stretch: [T]) -> Fit? {
  require stretch.size == @example.size
  claim @is_right(result, left_out => same_intervals(@example, stretch, left_out))

  fit(@allow_outlier, left_out => interval_conflict(@example, stretch, left_out))
}

fn fit(allow_outlier: Bool, find_conflict: fn(Size?) -> Conflict?) -> Fit? {
  (a, b) = find_conflict(none) else return Fit { outlier: none }
  if not allow_outlier { return none }

  (early, late) = (min(a, b), max(a, b))
  blames_late = find_conflict(late) is none
  if find_conflict(early) is none {
    Fit { outlier: Outlier { offset: early, other_offset: if blames_late { late } else { none } } }
  } else if blames_late {
    Fit { outlier: Outlier { offset: late } }
  } else {
    none
  }
}

fn direction_conflict<T: Ordered>(example: [T], stretch: [T], left_out: Size?) -> Conflict? {
  require stretch.size == example.size
  proved require is_ordered(example), is_ordered(stretch)
  claim (result is none) == same_directions(example, stretch, left_out)
  claim if result is some((a, b)) {
    a < b < example.size
      and not compares_alike(example, stretch, a, b)
      and (left_out is not none or b == a + 1)
  }

  for at in 1..example.size {
    if left_out == at - 1 or left_out == at { continue }
    if not same_step(example, stretch, at - 1, at) { return (at - 1, at) }
  }

  // A peak or a valley fits between any two neighbors. Any other value only fits if the step
  // across the gap goes the same way as in the example.
  if left_out is some(gap) and 0 < gap < example.size - 1 and not is_turn(example, gap) {
    if not same_step(example, stretch, gap - 1, gap + 1) { return (gap - 1, gap + 1) }
  }

  none
}

// It's enough to compare each value with the next higher one, since order is transitive.
fn Pattern.order_conflict(self, stretch: [T], left_out: Size?) -> Conflict? {
  require stretch.size == @example.size
  proved require is_ordered(stretch)
  claim (result is none) == same_order(@example, stretch, left_out)
  claim if result is some((a, b)) {
    a < stretch.size and b < stretch.size and a != b and not compares_alike(@example, stretch, a, b)
  }

  var previous: Size? = none
  for rank, at in @ascending {
    invariant if previous is some(lower) {
      left_out != lower and (any k in 0..rank { @ascending[k] == lower }) and every k in 0..rank {
        left_out == @ascending[k]
          or (@example[@ascending[k]] <= @example[lower]
            and compares_alike(@example, stretch, @ascending[k], lower))
      }
    } else {
      every k in 0..rank { left_out == @ascending[k] }
    }

    invariant every i in 0..rank {
      every j in 0..rank {
        left_out == @ascending[i]
          or left_out == @ascending[j]
          or compares_alike(@example, stretch, @ascending[i], @ascending[j])
      }
    }

    if left_out == at { continue }
    if previous is some(lower) and not same_step(@example, stretch, lower, at) {
      return (lower, at)
    }

    previous = at
  }

  none
}

fn interval_conflict<T: Integer>(example: [T], stretch: [T], left_out: Size?) -> Conflict? {
  require stretch.size == example.size
  claim (result is none) == same_intervals(example, stretch, left_out)
  claim if result is some((a, b)) {
    a < b < example.size and not same_distance(example, stretch, a, b)
  }

  first: Size = if left_out == 0 { 1 } else { 0 }
  for at in first + 1..example.size {
    if left_out == at { continue }
    if stretch[first].interval_to(stretch[at]) != example[first].interval_to(example[at]) {
      return (first, at)
    }
  }

  none
}

fn same_step<T: Ordered>(example: [T], stretch: [T], from: Size, to: Size) -> Bool {
  require stretch.size == example.size, from < example.size, to < example.size

  direction(stretch[from], stretch[to]) == direction(example[from], example[to])
}

// The claims above use these definitions, which are never compiled.

pub spec fn Pattern.allows(self, left_out: Size?) -> Bool { @allow_outlier or left_out is none }

// Whether a fit tells the whole truth about a stretch.
pub spec fn Pattern.is_right(self, fit: Fit?, matches: fn(Size?) -> Bool) -> Bool {
  if fit is some(Fit { outlier }) {
    (@allow_outlier or outlier is none) and blames_rightly(outlier, @example.size, matches)
  } else {
    every left_out: Size? {
      if @allows(left_out) { not matches(left_out) }
    }
  }
}

// There's no outlier just when the stretch matches as it stands. Otherwise it names every offset
// that could be left out to make a match, and no other.
pub spec fn blames_rightly(outlier: Outlier?, size: Size, matches: fn(Size?) -> Bool) -> Bool {
  blamed = outlier else return matches(none)
  not matches(none)
    and blamed.offset < size
    and (if blamed.other_offset is some(other) { blamed.offset < other < size })
    and every offset in 0..size {
      matches(offset) == (blamed.offset == offset or blamed.other_offset == offset)
    }
}

spec fn is_ascending<T: Exact + Ordered>(values: [T], offsets: [Int]) -> Bool {
  offsets.size == values.size
    and (every offset in offsets { 0 <= offset < values.size })
    and (every offset in 0..values.size { offsets.has(offset) })
    and every i in 0..offsets.size {
      every j in 0..i {
        offsets[j] != offsets[i] and values[offsets[j]] <= values[offsets[i]]
      }
    }
}
