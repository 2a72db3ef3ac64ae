// Finds the stretches of ordered values that rise and fall as a short example does, such as a
// melody in another key or a price pattern at another scale.

pub module

part paced_index

import ./definitions/guarantees {
  accepts_integers, accepts_relative, all_are_right, is_first_unordered_in, is_good_example,
  is_ranked, is_strictest, is_wrong_with, none_is_missed, none_is_repeated,
}
import ./definitions/pace_rules { are_apart, are_in_order, heights, points_of }
import ./definitions/rules { is_ordered, is_promising, same_directions }
import ./direction_index { DirectionIndex, Place, candidate_is_promising, match_is_a_candidate }
import ./integer
import ./lemmas/reduction { points_are_in_order, some_point_is_left }
import ./matching { Fit, Pattern }
import ./pace { Point, for_examples, reduce, values_at }

// From the loosest to the strictest. A stretch that matches in one mode matches in those before it.
pub type Mode =
  | directions  // Each step goes up, goes down or stays level as the example's does.
  | order  // Any two values compare as the example's do, so equal values match only equal ones.
  | intervals  // The stretch is the example with one integer added to every value.

// The modes that only compare values, and so suit any ordered type.
pub type RelativeMode = Mode where it is not :intervals

// The types that have intervals: Int, i8 to i32, u8 to u64 and their ranges. A generic function
// asks for it in order to call find_with_intervals. No other type can be added.
pub trait Integer = integer.Integer

// The stretch that begins at sequences[sequence][start], and is as long as the example.
pub data Occurrence {
  sequence: Size,
  start: Size,
  mode: Mode,  // The strictest mode that it matches in, which may be stricter than was asked for.
  outlier: Outlier? = none,  // The exception that it needs, if it doesn't match as it stands.
}

// Has an offset from the stretch's start, and an other_offset if either of two could be blamed.
pub type Outlier = matching.Outlier

// How well a stretch matches.
type Grade { mode: Mode, outlier: Outlier? }

// A value that isn't equal to itself, such as a NaN, neither rises nor falls.
pub data UnorderedValue { sequence: Size, position: Size }

UnorderedValue is Shown {
  fn text(self) -> Text { "value {@position} of sequence {@sequence} can't be ordered" }
}

pub type BadExample = empty | unordered_value(Size)

BadExample is Shown {
  fn text(self) -> Text {
    match self {
      :empty => "the example is empty"
      :unordered_value(position) => "value {position} of the example can't be ordered"
    }
  }
}

// Holds some sequences, ready for any number of searches.
pub type Index<T: Ordered + Owned> { pub readonly sequences: List<List<T>>, places: DirectionIndex }
  claim every values in @sequences { is_ordered(values) }
  claim @places.covers(@sequences)

pub fn Index.new(take sequences: List<List<T>>) -> Index<T> fails UnorderedValue {
  claim succeeds == every values in old sequences { is_ordered(values) }
  claim if succeeds { identical(result.sequences, old sequences) }
  claim if fails UnorderedValue { sequence, position } {
    is_first_unordered_in(old sequences, sequence, position)
  }

  check_sequences(sequences)

  places = DirectionIndex.new(sequences)
  Index { sequences, places }
}

// Returns every stretch that matches the example in the given mode. With allow_outlier, it also
// returns those that would match if one value were different.
//
// Exact matches come before those with an outlier, and within each the stricter modes come first.
// Those that tie are in order of sequence and then start.
//
// It never looks at intervals, so a strictly increasing transformation doesn't change the result.
pub fn Index.find(
  self,
  example: [T],
  mode: RelativeMode,
  allow_outlier: Bool = false,
) -> List<Occurrence> fails BadExample {
  claim succeeds == is_good_example(example)
  claim if fails problem { is_wrong_with(example, problem) }
  claim if succeeds {
    all_are_right(
      result,
      @sequences,
      example.size,
      allow_outlier,
      (stretch, each, left_out) => accepts_relative(example, mode, stretch, each, left_out),
    )
  }

  claim if succeeds {
    none_is_missed(
      result,
      @sequences,
      example.size,
      allow_outlier,
      (stretch, each, left_out) => accepts_relative(example, mode, stretch, each, left_out),
    )
  }

  claim if succeeds { none_is_repeated(result) and is_ranked(result) }

  // No time is spent on a stretch that the index could have ruled out.
  claim before relative_grade<T>(_, stretch, _) { is_promising(example, stretch, allow_outlier) }

  check_example(example)

  pattern = Pattern.new(example, allow_outlier)
  @search(pattern, (prepared, stretch) => relative_grade(prepared, stretch, mode))
}

// Like find, but for integers. A stretch with the example's exact intervals ranks above those that
// only have its order, which are returned too if a looser mode is given.
pub fn Index.find_with_intervals<T: Integer>(
  self,
  example: [T],
  mode: Mode = :intervals,
  allow_outlier: Bool = false,
) -> List<Occurrence> fails BadExample {
  claim succeeds == is_good_example(example)
  claim if fails problem { is_wrong_with(example, problem) }
  claim if succeeds {
    all_are_right(
      result,
      @sequences,
      example.size,
      allow_outlier,
      (stretch, each, left_out) => accepts_integers(example, mode, stretch, each, left_out),
    )
  }

  claim if succeeds {
    none_is_missed(
      result,
      @sequences,
      example.size,
      allow_outlier,
      (stretch, each, left_out) => accepts_integers(example, mode, stretch, each, left_out),
    )
  }

  claim if succeeds { none_is_repeated(result) and is_ranked(result) }
  claim before integer_grade<T>(_, stretch, _) { is_promising(example, stretch, allow_outlier) }

  check_example(example)

  pattern = Pattern.new(example, allow_outlier)
  @search(pattern, (prepared, stretch) => integer_grade(prepared, stretch, mode))
}

// Verifies each place that the index proposes, and ranks those that pass.
fn Index.search(
  self,
  pattern: Pattern<T>,
  verify: fn(Pattern<T>, [T]) -> Grade?,
) -> List<Occurrence> {
  require not pattern.example.is_empty()
  claim every each in result { @is_verified(each, pattern, verify) }
  claim every place: Place {
    every left_out: Size? {
      if @has_directions(place, pattern, left_out) { @is_settled(place, result, pattern, verify) }
    }
  }

  claim none_is_repeated(result) and is_ranked(result)

  candidates = @candidates(pattern)
  var found = List<Occurrence>()
  for at, place in candidates {
    // Only verified places are found.
    invariant every each in found { @is_verified(each, pattern, verify) }

    // No candidate that passes is skipped.
    invariant every done in candidates[..at] { @is_settled(done, found, pattern, verify) }

    // Each is found once, since the candidates that are still to come are at other places.
    invariant none_is_repeated(found)
    invariant every each in found {
      every later in candidates[at..] {
        later.sequence != each.sequence or later.start != each.start
      }
    }

    Grade { mode, outlier } = verify(pattern, @stretch(place, pattern)) else continue
    found.push(Occurrence { sequence: place.sequence, start: place.start, mode, outlier })
  }

  found.sort_by(each => (rank(each.mode, each.outlier), each.sequence, each.start))
  found
}

// Returns the places that the index proposes, apart from those too near the end of a sequence.
fn Index.candidates(self, pattern: Pattern<T>) -> List<Place> {
  require not pattern.example.is_empty()
  claim result.all_distinct(place => place)
  claim every place in result { @has_room(place, pattern) }
  claim every place in result {
    is_promising(pattern.example, @stretch(place, pattern), pattern.allow_outlier)
  }

  claim every place: Place {
    every left_out: Size? {
      if @has_directions(place, pattern, left_out) { result.has(place) }
    }
  }

  var places = @places.candidates(pattern.example, pattern.allow_outlier)
  prove every place: Place {
    every left_out: Size? {
      if @has_directions(place, pattern, left_out) { places.has(place) }
    }
  } by {
    match_is_a_candidate(
      @places, @sequences, places, pattern.example, pattern.allow_outlier, place, left_out,
    )
  }

  prove every place in places {
    if @has_room(place, pattern) {
      is_promising(pattern.example, @stretch(place, pattern), pattern.allow_outlier)
    }
  } by {
    candidate_is_promising(
      @places, @sequences, places, pattern.example, pattern.allow_outlier, place,
    )
  }

  places.retain(place => @has_room(place, pattern))
  places
}

fn Index.has_room(self, place: Place, pattern: Pattern<T>) -> Bool {
  place.sequence < @sequences.size
    and place.start + pattern.example.size <= @sequences[place.sequence].size
}

fn Index.stretch(self, place: Place, pattern: Pattern<T>) -> [T] {
  require @has_room(place, pattern)

  @sequences[place.sequence][place.start..place.start + pattern.example.size]
}

// The strictest rank is 0.
fn rank(mode: Mode, outlier: Outlier?) -> Int {
  looseness = Int(Mode.intervals) - Int(mode)
  if outlier is none { looseness } else { Mode.all.size + looseness }
}

// Returns the strictest way that a stretch matches, leaving intervals aside.
fn relative_grade<T: Ordered>(pattern: Pattern<T>, stretch: [T], loosest: RelativeMode) -> Grade? {
  require stretch.size == pattern.example.size
  proved require is_ordered(stretch)
  claim is_right_grade(
    result,
    pattern,
    (mode, left_out) => accepts_relative(pattern.example, loosest, stretch, mode, left_out),
  )

  by_order = graded(:order, pattern.fit_order(stretch))
  if loosest is not :directions { return by_order }
  better(by_order, graded(:directions, pattern.fit_directions(stretch)))
}

fn integer_grade<T: Ordered + Integer>(pattern: Pattern<T>, stretch: [T], loosest: Mode) -> Grade? {
  require stretch.size == pattern.example.size
  proved require is_ordered(stretch)
  claim is_right_grade(
    result,
    pattern,
    (mode, left_out) => accepts_integers(pattern.example, loosest, stretch, mode, left_out),
  )

  by_intervals = graded(:intervals, pattern.fit_intervals(stretch))
  if loosest is :intervals { return by_intervals }
  better(by_intervals, relative_grade(pattern, stretch, loosest))
}

fn graded(mode: Mode, fit: Fit?) -> Grade? { Grade { mode, outlier: (try fit).outlier } }

fn better(one: Grade?, other: Grade?) -> Grade? {
  a = one else return other
  b = other else return one
  if rank(a.mode, a.outlier) < rank(b.mode, b.outlier) { a } else { b }
}

fn check_sequences<T: Ordered>(sequences: [List<T>]) {
  claim succeeds == every values in sequences { is_ordered(values) }
  claim if fails UnorderedValue { sequence, position } {
    is_first_unordered_in(sequences, sequence, position)
  }

  for sequence, values in sequences {
    if find_unordered(values) is some(position) { fail UnorderedValue { sequence, position } }
  }
}

fn check_example<T: Ordered>(example: [T]) {
  claim succeeds == is_good_example(example)
  claim if fails problem { is_wrong_with(example, problem) }

  if example.is_empty() { fail BadExample.empty }
  if find_unordered(example) is some(position) { fail BadExample.unordered_value(position) }
}

fn find_unordered<T: Ordered>(values: [T]) -> Size? { values.find_where(value => value != value) }

// The claims above use these definitions, which are never compiled.

spec fn Index.has_directions(self, place: Place, pattern: Pattern<T>, left_out: Size?) -> Bool {
  @has_room(place, pattern)
    and pattern.allows(left_out)
    and same_directions(pattern.example, @stretch(place, pattern), left_out)
}

spec fn Index.is_verified(
  self,
  found: Occurrence,
  pattern: Pattern<T>,
  verify: fn(Pattern<T>, [T]) -> Grade?,
) -> Bool {
  place = Place { sequence: found.sequence, start: found.start }
  @has_room(place, pattern)
    and verify(pattern, @stretch(place, pattern))
      == Grade { mode: found.mode, outlier: found.outlier }
}

// If the stretch at this place passes, it's among those that were found.
spec fn Index.is_settled(
  self,
  place: Place,
  found: [Occurrence],
  pattern: Pattern<T>,
  verify: fn(Pattern<T>, [T]) -> Grade?,
) -> Bool {
  if @has_room(place, pattern) and verify(pattern, @stretch(place, pattern)) is not none {
    any each in found {
      each.sequence == place.sequence and each.start == place.start
    }
  }
}

spec fn is_right_grade<T: Ordered>(
  grade: Grade?,
  pattern: Pattern<T>,
  accepts: fn(Mode, Size?) -> Bool,
) -> Bool {
  if grade is some(Grade { mode, outlier }) {
    is_strictest(mode, outlier, pattern.example.size, pattern.allow_outlier, accepts)
  } else {
    every mode: Mode {
      every left_out: Size? {
        if pattern.allows(left_out) { not accepts(mode, left_out) }
      }
    }
  }
}
