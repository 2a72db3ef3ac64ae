// Finds the stretches of ordered values that rise and fall as a short example does, such as a
// melody in another key or a price pattern at another scale.
//
// This file has the types that both kinds of search share. Index is in index.stet, and PacedIndex
// is in paced_index.stet.

pub module

part index, paced_index

import ./definitions/guarantees {
  accepts_integers, accepts_relative, all_are_right, is_first_unordered_in, is_good_example,
  is_ranked, is_wrong_with, none_is_missed, none_is_repeated,
}
import ./definitions/pace_rules { are_apart, are_in_order, heights, points_of }
import ./definitions/rules { is_ordered, is_promising, same_directions }
import ./direction_index { DirectionIndex, Place, candidate_is_promising, match_is_a_candidate }
import ./grading { Grade, integer_grade, rank, relative_grade }
import ./input_checks { check_example, check_sequences }
import ./integer
import ./lemmas/reduction { points_are_in_order, some_point_is_left }
import ./matching { Pattern }
import ./pace { Point, for_examples, reduce, values_at }

// From the loosest to the strictest. A stretch that matches in one mode matches in those before it.
pub type Mode =
  | directions  // Each step goes up, goes down or stays level as the example's does.
  | order  // Any two values compare as the example's do, so equal values match only equal ones.
  | intervals  // The stretch is the example with one integer added to every value.

// The modes that only compare values, and so suit any ordered type.
pub type RelativeMode = Mode where it is not :intervals

// The types that have intervals: Int, i8 to i32, u8 to u64 and their ranges. A generic function
// asks for it in order to call find_with_intervals. No other type can be added.
pub trait Integer = integer.Integer

// The stretch that begins at sequences[sequence][start], and is as long as the example.
pub data Occurrence {
  sequence: Size,
  start: Size,
  mode: Mode,  // The strictest mode that it matches in, which may be stricter than was asked for.
  outlier: Outlier? = none,  // The exception that it needs, if it doesn't match as it stands.
}

// Has an offset from the stretch's start, and an other_offset if either of two could be blamed.
pub type Outlier = matching.Outlier

// A value that isn't equal to itself, such as a NaN, neither rises nor falls.
pub data UnorderedValue { sequence: Size, position: Size }

UnorderedValue is Shown {
  fn text(self) -> Text { "value {@position} of sequence {@sequence} can't be ordered" }
}

pub type BadExample = empty | unordered_value(Size)

BadExample is Shown {
  fn text(self) -> Text {
    match self {
      :empty => "the example is empty"
      :unordered_value(position) => "value {position} of the example can't be ordered"
    }
  }
}
