// Finds each value's standing, which tells the wiggles from the highs and the lows. Its time
// doesn't depend on the reach.

import ./definitions/pace_rules { standings_of }
import ./definitions/rules { is_ordered }
import ./direction { Direction, direction }
import ./pace { Reach }

// How a value compares with those within its reach.
pub type Standing =
  | high    // None is higher.
  | low     // One is higher, and none is lower.
  | wiggle  // There's both a higher and a lower one.

pub fn find_standings<T: Ordered + Copy>(values: [T], reach: Reach) -> List<Standing> {
  claim result.size == values.size
  claim if is_ordered(values) { result == standings_of(values, reach) }

  // This is only needed for an importer's lists and arrays of floats.
  prove every i in 0..values.size {
    every j in 0..values.size { lies(values, i, :down, j) == (values[j] < values[i]) }
  } by {
    is_asymmetric(values[i], values[j])
  }

  has_higher = look_both_ways(values, :up, reach)
  has_lower = look_both_ways(values, :down, reach)
  List.filled_by(values.size, at => classify(has_higher[at], has_lower[at]))
}

table classify(has_higher: Bool, has_lower: Bool) -> Standing {
  false | _     => :high
  true  | false => :low
  true  | true  => :wiggle
}

// Says of each value whether one within the reach lies in the given direction from it.
fn look_both_ways<T: Ordered + Copy>(values: [T], way: Direction, reach: Reach) -> List<Bool> {
  claim result.size == values.size
  claim if is_ordered(values) and way is not :level {
    every at in 0..values.size {
      result[at] == any i in 0..values.size { (i - at).abs() <= reach and lies(values, at, way, i) }
    }
  }

  before = look_back(values, way, reach)
  after = look_back(values.reversed(), way, reach)
  List.filled_by(values.size, at => before[at] or after[values.size - 1 - at])
}

// The same, among the earlier values alone.
fn look_back<T: Ordered>(values: [T], way: Direction, reach: Reach) -> List<Bool> {
  claim result.size == values.size
  claim if is_ordered(values) and way is not :level {
    every at in 0..values.size {
      result[at] == any i in 0..at { at - i <= reach and lies(values, at, way, i) }
    }
  }

  // For each value so far, the position of the nearest such one at any distance, or else -1.
  var nearest = List<Int>()
  for at, value in values {
    invariant nearest.size == at

    // This bound has an invariant to itself, so that an importer can show that the inner loop ends
    // without proving any claim.
    invariant every k in 0..at { -1 <= nearest[k] < k }
    invariant every k in 0..at {
      (nearest[k] < 0 or lies(values, k, way, nearest[k]))
        and skips_none(values, k, way, nearest[k])
    }

    // If a value won't do, nor will any that its own search passed over. Later searches jump over
    // these in turn, so there are no more jumps in all than there are values.
    var other = at - 1
    while other >= 0 and direction(value, values[other]) != way {
      // An importer needs this bound too, to show that the loop ends.
      invariant -1 <= other < at
      invariant skips_none(values, at, way, other)
      decreases other + 1

      other = nearest[other]
    }

    nearest.push(other)
  }

  List.filled_by(values.size, at => nearest[at] >= 0 and at - nearest[at] <= reach)
}

// The claims above use these definitions, which are never compiled.

spec fn lies<T: Ordered>(values: [T], from: Int, way: Direction, to: Int) -> Bool {
  direction(values[from], values[to]) == way
}

// Looking back from one position to another passes over no value that lies in the given direction.
spec fn skips_none<T: Ordered>(values: [T], from: Int, way: Direction, to: Int) -> Bool {
  if is_ordered(values) and way is not :level {
    every i in to + 1..from { not lies(values, from, way, i) }
  }
}

proof fn is_asymmetric<T: Ordered>(a: T, b: T) { claim not (a < b and b < a) }
