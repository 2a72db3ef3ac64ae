// This file is only here for its proofs. Generic code and laws are proved for the types that
// they're used with, so it uses them with each type that README.md names.

import ./direction_index { candidates_have_room }
import ./integer { Integer }
import ./laws/gaps { gaps_match_as_if_filled, results_avoid_gaps }
import ./laws/outlines { inserting_keeps_outline, repeating_keeps_outline }
import ./laws/peaks { no_turn_is_false, none_is_outdone_within_1 }
import ./laws/searches {
  both_calls_find_the_same, integer_ties_match_only_ties, intervals_are_exact, ties_match_only_ties,
}
import ./laws/transformations {
  are_transformed, is_transformed, transforming_changes_nothing, transforming_keeps_results,
}
import ./lemmas/reduction { held_points_are_runs }
import ./updown { Index, Mode, Pace, PacedIndex, PacedOccurrence, RelativeMode }

// Stands for any search that a caller could make.
pub data Search<T: Owned> {
  sequences: List<List<T>>,
  example: List<T>,
  mode: Mode,
  allow_outlier: Bool,
  pace: Pace,
  allow_missing: Bool,
  occurrence: PacedOccurrence,  // It may be from any index, or made up.
}

pub fn search_f32(search: Search<F32>) { by_order(search) }
pub fn search_f64(search: Search<F64>) { by_order(search) }
pub fn search_int(search: Search<Int>) { in_every_mode(search) }
pub fn search_i8(search: Search<i8>) { in_every_mode(search) }
pub fn search_i16(search: Search<i16>) { in_every_mode(search) }
pub fn search_i32(search: Search<i32>) { in_every_mode(search) }
pub fn search_u8(search: Search<u8>) { in_every_mode(search) }
pub fn search_u16(search: Search<u16>) { in_every_mode(search) }
pub fn search_u32(search: Search<u32>) { in_every_mode(search) }
pub fn search_u64(search: Search<u64>) { in_every_mode(search) }

// Freedom from panics is a claim here, and not a `must not panic` in updown.stet, since that would
// have each caller's release prove it again for their own types, and it can't for all of them.
fn by_order<T: Ordered + Owned + Copy>(search: Search<T>) {
  claim never panics
  claim terminates

  Search { sequences, example, mode, allow_outlier, pace, allow_missing, .. } = search
  if mode is :intervals { return }

  // This comes first, or a sequence with a missing value would be refused before it got here.
  paced = PacedIndex<T>.new(sequences, pace, allow_missing)
  _ = paced.point_positions(search.occurrence) catch _ {}

  // An index never refuses a result of its own.
  for found in paced.find(example, mode, allow_outlier) {
    _ = paced.point_positions(found) catch _ { never }
  }

  index = Index<T>.new(sequences)
  _ = index.find(example, mode, allow_outlier)

  // Citing a law has it proved for T, and for any arguments.
  proof {
    candidates_have_room(sequences, example, allow_outlier)
    ties_match_only_ties(index, example, mode, allow_outlier)
    transforming_changes_nothing(index, example, index, example, mode, allow_outlier)
    held_points_are_runs(example)
    none_is_outdone_within_1(example)
    no_turn_is_false(example, pace.reach, 0)
    repeating_keeps_outline(example, example, 0, pace)
    inserting_keeps_outline(example, example, 0)
    transforming_keeps_results(paced, example, paced, example, mode, allow_outlier)
    gaps_match_as_if_filled(paced, paced, example, mode, allow_outlier)
    results_avoid_gaps(paced, example, mode, allow_outlier)
  }
}

fn in_every_mode<T: Ordered + Owned + Copy + Integer>(search: Search<T>) {
  claim never panics
  claim terminates

  by_order(search)

  Search { sequences, example, mode, allow_outlier, pace, allow_missing, .. } = search
  index = Index<T>.new(sequences)
  _ = index.find_with_intervals(example, mode, allow_outlier)
  paced = PacedIndex<T>.new(sequences, pace, allow_missing)
  for found in paced.find_with_intervals(example, mode, allow_outlier) {
    _ = paced.point_positions(found) catch _ { never }
  }

  // Citing a law has it proved for T, and for any arguments.
  proof {
    integer_ties_match_only_ties(index, example, mode, allow_outlier)
    intervals_are_exact(index, example, mode, allow_outlier)
    if mode is not :intervals {
      both_calls_find_the_same(index, example, mode, allow_outlier)
    }
  }
}

// Values may also be transformed from integers to floats, or the other way.
pub proof fn ints_may_become_floats(
  ints: Index<Int>,
  int_example: [Int],
  floats: Index<F64>,
  float_example: [F64],
  mode: RelativeMode,
  allow_outlier: Bool,
) {
  require not int_example.is_empty(), is_transformed(int_example, float_example)
  require are_transformed(ints.sequences, floats.sequences)
  claim ints.find(int_example, mode, allow_outlier)
    == floats.find(float_example, mode, allow_outlier)

  transforming_changes_nothing(ints, int_example, floats, float_example, mode, allow_outlier)
}

// The same goes at a pace.
pub proof fn ints_may_become_floats_at_a_pace(
  ints: PacedIndex<Int>,
  int_example: [Int],
  floats: PacedIndex<F64>,
  float_example: [F64],
  mode: RelativeMode,
  allow_outlier: Bool,
) {
  require not int_example.is_empty(), is_transformed(int_example, float_example)
  require ints.pace == floats.pace, are_transformed(ints.sequences, floats.sequences)
  claim ints.find(int_example, mode, allow_outlier)
    == floats.find(float_example, mode, allow_outlier)

  transforming_keeps_results(ints, int_example, floats, float_example, mode, allow_outlier)
}
