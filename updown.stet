// Finds the stretches of ordered values that rise and fall as a short example does, such as a
// melody in another key or a price pattern at another scale.

pub module

import ./direction_index { DirectionIndex }
import ./integer { Integer }
import ./matching { Fit, Pattern }
import ./rules { is_ordered }

// From the loosest to the strictest. A stretch that matches in one mode matches in those before it.
pub type Mode =
  | directions  // Each step goes up, goes down or stays level as the example's does.
  | order  // Any two values compare as the example's do, so equal values match only equal ones.
  | intervals  // The stretch is the example with one integer added to every value.

// The modes that only compare values, and so suit any ordered type.
pub type RelativeMode = Mode where it is not :intervals

// The stretch that begins at sequences[sequence][start], and is as long as the example.
pub data Occurrence {
  sequence: Size,
  start: Size,
  mode: Mode,  // The strictest mode that it matches in, which may be stricter than was asked for.
  outlier: Outlier? = none,  // The exception that it needs, if it doesn't match as it stands.
}

// Has an offset from the stretch's start, and an other_offset if either of two could be blamed.
pub type Outlier = matching.Outlier

// How well a stretch matches.
type Grade { mode: Mode, outlier: Outlier? }

// A value that isn't equal to itself, such as a NaN, neither rises nor falls.
pub data UnorderedValue { sequence: Size, position: Size }

UnorderedValue is Shown {
  fn text(self) -> Text { "value {@position} of sequence {@sequence} can't be ordered" }
}

pub type BadExample = empty | unordered_value(Size)

BadExample is Shown {
  fn text(self) -> Text {
    match self {
      :empty => "the example is empty"
      :unordered_value(position) => "value {position} of the example can't be ordered"
    }
  }
}

// Holds some sequences, ready for any number of searches.
pub type Index<T: Ordered + Owned> { pub readonly sequences: List<List<T>>, places: DirectionIndex }
  claim every values in @sequences { is_ordered(values) }

pub fn Index.new(take sequences: List<List<T>>) -> Index<T> fails UnorderedValue {
  for sequence, values in sequences {
    if find_unordered(values) is some(position) { fail UnorderedValue { sequence, position } }
  }

  places = DirectionIndex.new(sequences)
  Index { sequences, places }
}

// Returns every stretch that matches the example in the given mode. With allow_outlier, it also
// returns those that would match if one value were different.
//
// Exact matches come before those with an outlier, and within each the stricter modes come first.
// Those that tie are in order of sequence and then start.
//
// It never looks at intervals, so a strictly increasing transformation doesn't change the result.
pub fn Index.find(
  self,
  example: [T],
  mode: RelativeMode,
  allow_outlier: Bool = false,
) -> List<Occurrence> fails BadExample {
  check_example(example)

  pattern = Pattern.new(example, allow_outlier)
  @search(example, allow_outlier, stretch => relative_grade(pattern, stretch, mode))
}

// Like find, but for integers. A stretch with the example's exact intervals ranks above those that
// only have its order, which are returned too if a looser mode is given.
pub fn Index.find_with_intervals<T: Ordered + Owned + Integer>(
  self,
  example: [T],
  mode: Mode = :intervals,
  allow_outlier: Bool = false,
) -> List<Occurrence> fails BadExample {
  check_example(example)

  pattern = Pattern.new(example, allow_outlier)
  @search(example, allow_outlier, stretch => integer_grade(pattern, stretch, mode))
}

// Verifies each place that the index proposes, and ranks those that pass.
fn Index.search(
  self,
  example: [T],
  allow_outlier: Bool,
  verify: fn([T]) -> Grade?,
) -> List<Occurrence> {
  var found = List<Occurrence>()
  for place in @places.candidates(example, allow_outlier) {
    values = @sequences[place.sequence]
    stretch = values.slice(place.start, place.start + example.size) else continue
    Grade { mode, outlier } = verify(stretch) else continue
    found.push(Occurrence { sequence: place.sequence, start: place.start, mode, outlier })
  }

  found.sort_by(each => (rank(each.mode, each.outlier), each.sequence, each.start))
  found
}

// The strictest rank is 0.
fn rank(mode: Mode, outlier: Outlier?) -> Int {
  looseness = Int(Mode.intervals) - Int(mode)
  if outlier is none { looseness } else { Mode.all.size + looseness }
}

fn relative_grade<T: Ordered>(pattern: Pattern<T>, stretch: [T], loosest: Mode) -> Grade? {
  proved require is_ordered(stretch)

  by_order = graded(:order, pattern.fit_order(stretch))
  if loosest is not :directions { return by_order }
  better(by_order, graded(:directions, pattern.fit_directions(stretch)))
}

fn integer_grade<T: Ordered + Integer>(pattern: Pattern<T>, stretch: [T], loosest: Mode) -> Grade? {
  proved require is_ordered(stretch)

  by_intervals = graded(:intervals, pattern.fit_intervals(stretch))
  if loosest is :intervals { return by_intervals }
  better(by_intervals, relative_grade(pattern, stretch, loosest))
}

fn graded(mode: Mode, fit: Fit?) -> Grade? { Grade { mode, outlier: (try fit).outlier } }

fn better(one: Grade?, other: Grade?) -> Grade? {
  a = one else return other
  b = other else return one
  if rank(a.mode, a.outlier) < rank(b.mode, b.outlier) { a } else { b }
}

fn check_example<T: Ordered>(example: [T]) {
  if example.is_empty() { fail BadExample.empty }
  if find_unordered(example) is some(position) { fail BadExample.unordered_value(position) }
}

fn find_unordered<T: Ordered>(values: [T]) -> Size? { values.find_where(value => value != value) }
