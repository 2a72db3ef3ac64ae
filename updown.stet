// Finds the stretches of ordered values that rise and fall as a short example does, such as a
// melody in another key or a price pattern at another scale.

pub module

import ./direction_index { DirectionIndex }
import ./integer { Integer }
import ./matching { Pattern }

// From the loosest to the strictest. A stretch that matches in one mode matches in those before it.
pub type Mode =
  | directions  // Each step goes up, goes down or stays level as the example's does.
  | order  // Any two values compare as the example's do, so equal values match only equal ones.
  | intervals  // The stretch is the example with one integer added to every value.

// The modes that only compare values, and so suit any ordered type.
pub type RelativeMode = Mode where it is not :intervals

// The stretch that begins at sequences[sequence][start], and is as long as the example.
pub data Occurrence {
  sequence: Size,
  start: Size,
  mode: Mode,  // The strictest mode that it matches in, which may be stricter than was asked for.
}

// A value that isn't equal to itself, such as a NaN, neither rises nor falls.
pub data UnorderedValue { sequence: Size, position: Size }

UnorderedValue is Shown {
  fn text(self) -> Text { "value {@position} of sequence {@sequence} can't be ordered" }
}

pub type BadExample = empty | unordered_value(Size)

BadExample is Shown {
  fn text(self) -> Text {
    match self {
      :empty => "the example is empty"
      :unordered_value(position) => "value {position} of the example can't be ordered"
    }
  }
}

// Holds some sequences, ready for any number of searches.
pub type Index<T: Ordered + Owned> { pub readonly sequences: List<List<T>>, places: DirectionIndex }

pub fn Index.new(take sequences: List<List<T>>) -> Index<T> fails UnorderedValue {
  for sequence, values in sequences {
    if find_unordered(values) is some(position) { fail UnorderedValue { sequence, position } }
  }

  places = DirectionIndex.new(sequences)
  Index { sequences, places }
}

// Returns every stretch that matches the example in the given mode. The strictest come first, and
// those that tie are in order of sequence and then start.
//
// It never looks at intervals, so a strictly increasing transformation doesn't change the result.
pub fn Index.find(self, example: [T], mode: RelativeMode) -> List<Occurrence> fails BadExample {
  check_example(example)

  pattern = Pattern.new(example)
  @search(example, stretch => grade(pattern, stretch, mode))
}

// Like find, but for integers. A stretch with the example's exact intervals ranks above the rest,
// which are only returned in a looser mode.
pub fn Index.find_with_intervals<T: Ordered + Owned + Integer>(
  self,
  example: [T],
  mode: Mode = :intervals,
) -> List<Occurrence> fails BadExample {
  check_example(example)

  pattern = Pattern.new(example)
  @search(example, stretch => {
    if pattern.same_intervals(stretch) { :intervals } else { grade(pattern, stretch, mode) }
  })
}

// Verifies each place that the index proposes, and ranks those that pass.
fn Index.search(self, example: [T], verify: fn([T]) -> Mode?) -> List<Occurrence> {
  var found = List<Occurrence>()
  for place in @places.candidates(example) {
    values = @sequences[place.sequence]
    stretch = values.slice(place.start, place.start + example.size) else continue
    mode = verify(stretch) else continue
    found.push(Occurrence { sequence: place.sequence, start: place.start, mode })
  }

  found.sort_by(each => (-Int(each.mode), each.sequence, each.start))
  found
}

// Returns the strictest relative mode that the stretch matches in, of those that are wanted.
fn grade<T: Ordered>(pattern: Pattern<T>, stretch: [T], loosest: Mode) -> Mode? {
  if loosest is not :intervals and pattern.same_order(stretch) { return :order }
  if loosest is :directions and pattern.same_directions(stretch) { return :directions }
  none
}

fn check_example<T: Ordered>(example: [T]) {
  if example.is_empty() { fail BadExample.empty }
  if find_unordered(example) is some(position) { fail BadExample.unordered_value(position) }
}

fn find_unordered<T: Ordered>(values: [T]) -> Size? { values.find_where(value => value != value) }
