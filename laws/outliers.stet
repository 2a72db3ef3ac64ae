// Laws which show that definitions/rules.stet is right about outliers. It defines one by leaving an
// offset out, while a caller means that another value there would make the stretch match.
//
// These laws are never compiled, and are proved for Int alone. The running code mustn't import
// them, or an importer's release might have to prove them again.

import ../definitions/rules { same_directions, same_intervals, same_order }

// If changing one value gives a match, then so does leaving it out.
pub proof fn mendable_is_accepted(example: [Int], stretch: [Int], offset: Size, value: Int) {
  require stretch.size == example.size, offset < example.size

  spec changed = stretch.with_item_at(offset, value)
  claim if same_directions(example, changed, none) { same_directions(example, stretch, offset) }
  claim if same_order(example, changed, none) { same_order(example, stretch, offset) }
}

// This is a lemma of its own because same_intervals limits one to values that fit in an Int.
pub proof fn mendable_intervals_are_accepted(
  example: [Int],
  stretch: [Int],
  offset: Size,
  value: Int,
) {
  require stretch.size == example.size, offset < example.size
  require is_transposition(example, stretch.with_item_at(offset, value))
  claim same_intervals(example, stretch, offset)
}

// If leaving a value out gives a match, then so does changing it, once there's room to.
pub proof fn directions_can_be_mended(example: [Int], stretch: [Int], offset: Size) {
  require stretch.size == example.size, offset < example.size
  require same_directions(example, stretch, offset)
  claim any beside in 0..example.size {
    same_directions(example, mended(example, stretch, offset, beside), none)
  }

  // The new value goes beside one of its neighbors.
  prove same_directions(example, mended(example, stretch, offset, max(offset - 1, 0)), none)
    or same_directions(
      example,
      mended(example, stretch, offset, min(offset + 1, example.size - 1)),
      none,
    )
}

pub proof fn order_can_be_mended(example: [Int], stretch: [Int], offset: Size) {
  require stretch.size == example.size, offset < example.size
  require same_order(example, stretch, offset)
  claim any beside in 0..example.size {
    same_order(example, mended(example, stretch, offset, beside), none)
  }

  // The new value goes beside the one that's nearest to it in the example.
  beside = if example.size == 1 { 0 } else { nearest(example, offset, example.size) }
  prove same_order(example, mended(example, stretch, offset, beside), none)
}

pub proof fn intervals_can_be_mended(example: [Int], stretch: [Int], offset: Size) {
  require stretch.size == example.size, offset < example.size
  require same_intervals(example, stretch, offset)

  // The new value is the example's, transposed as far as any other value is.
  spec other = if offset == 0 { example.size - 1 } else { 0 }
  spec value = example[offset] + stretch[other] - example[other]
  claim is_transposition(example, stretch.with_item_at(offset, value))
}

// Unlike same_intervals, this allows a value that's too large for an Int, as a new one may be.
spec fn is_transposition(example: [Int], stretch: [Int]) -> Bool {
  every at in 0..example.size { stretch[at] - example[at] == stretch[0] - example[0] }
}

// Doubles the stretch, which leaves room between any two values. Then puts the value at the offset
// just below, at or just above another, as it is in the example.
spec fn mended(example: [Int], stretch: [Int], offset: Size, beside: Int) -> [Int] {
  nudge = Int(example[offset] > example[beside]) - Int(example[offset] < example[beside])
  stretch.map(value => 2 * value).with_item_at(offset, 2 * stretch[beside] + nudge)
}

// Among the first few offsets, another one whose value is nearest to this one's.
spec fn nearest(values: [Int], offset: Size, count: Int) -> Int {
  require offset < values.size, 2 <= count <= values.size
  claim 0 <= result < count and result != offset
  claim every at in 0..count {
    at == offset or distance(values, offset, result) <= distance(values, offset, at)
  }

  last = count - 1
  best = if count == 2 { Int(offset == 0) } else { nearest(values, offset, last) }
  is_nearer = last != offset and distance(values, offset, last) < distance(values, offset, best)
  if is_nearer { last } else { best }
}

spec fn distance(values: [Int], a: Int, b: Int) -> Int { (values[a] - values[b]).abs() }
