// Finds the stretches of ordered values that rise and fall as a short example does, such as a
// melody in another key or a price pattern at another scale.

pub module

import ./direction_index { DirectionIndex }
import ./matching { Pattern }

// From the loosest to the strictest. A stretch that matches in one mode matches in those before it.
pub type Mode =
  | directions  // Each step goes up, goes down or stays level as the example's does.
  | order  // Any two values compare as the example's do, so equal values match only equal ones.

// The stretch that begins at sequences[sequence][start], and is as long as the example.
pub data Occurrence {
  sequence: Size,
  start: Size,
  mode: Mode,  // The strictest mode that it matches in, which may be stricter than was asked for.
}

// A value that isn't equal to itself, such as a NaN, neither rises nor falls.
pub data UnorderedValue { sequence: Size, position: Size }

UnorderedValue is Shown {
  fn text(self) -> Text { "value {@position} of sequence {@sequence} can't be ordered" }
}

pub type BadExample = empty | unordered_value(Size)

BadExample is Shown {
  fn text(self) -> Text {
    match self {
      :empty => "the example is empty"
      :unordered_value(position) => "value {position} of the example can't be ordered"
    }
  }
}

// Holds some sequences, ready for any number of searches.
pub type Index<T: Ordered + Owned> { pub readonly sequences: List<List<T>>, places: DirectionIndex }

pub fn Index.new(take sequences: List<List<T>>) -> Index<T> fails UnorderedValue {
  for sequence, values in sequences {
    if find_unordered(values) is some(position) { fail UnorderedValue { sequence, position } }
  }

  places = DirectionIndex.new(sequences)
  Index { sequences, places }
}

// Returns every stretch that matches the example in the given mode. The strictest come first, and
// those that tie are in order of sequence and then start.
pub fn Index.find(self, example: [T], mode: Mode) -> List<Occurrence> fails BadExample {
  check_example(example)

  pattern = Pattern.new(example)
  var found = List<Occurrence>()
  for place in @places.candidates(example) {
    values = @sequences[place.sequence]
    stretch = values.slice(place.start, place.start + example.size) else continue
    strictest = grade(pattern, stretch, mode) else continue
    found.push(Occurrence { sequence: place.sequence, start: place.start, mode: strictest })
  }

  found.sort_by(each => (-Int(each.mode), each.sequence, each.start))
  found
}

fn grade<T: Ordered>(pattern: Pattern<T>, stretch: [T], loosest: Mode) -> Mode? {
  if pattern.same_order(stretch) { return :order }
  if loosest is :directions and pattern.same_directions(stretch) { return :directions }
  none
}

fn check_example<T: Ordered>(example: [T]) {
  if example.is_empty() { fail BadExample.empty }
  if find_unordered(example) is some(position) { fail BadExample.unordered_value(position) }
}

fn find_unordered<T: Ordered>(values: [T]) -> Size? { values.find_where(value => value != value) }
