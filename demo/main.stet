// Looks for a tune among some melodies, and for a chart pattern among some prices.

import updown { Index, Occurrence }

data Melody { title: Text, notes: List<Int> }  // MIDI notes, where 60 is middle C.

const melodies: List<Melody> = [
  Melody { title: "Frère Jacques in F", notes: [65, 67, 69, 65, 65, 67, 69, 65] },
  Melody { title: "Mahler's minor version", notes: [62, 64, 65, 64, 62, 62, 64, 65, 62] },
  Melody { title: "A beginner's attempt", notes: [67, 69, 71, 67, 67, 66, 71, 67] },
  Melody { title: "A bugle's attempt", notes: [60, 64, 67, 60, 60, 64, 67, 60] },
  Melody { title: "A singer who drifts", notes: [60, 62, 64, 61, 61, 63, 65, 62] },
]

fn describe<T: Shown>(found: Occurrence, values: [T]) -> Text {
  summary = "same {found.mode.name} from position {found.start}"
  outlier = found.outlier else return summary
  blamed = "{summary}, except for {name_value(values, found.start + outlier.offset)}"
  other = outlier.other_offset else return blamed
  "{blamed} or {name_value(values, found.start + other)}"
}

fn name_value<T: Shown>(values: [T], position: Int) -> Text {
  "the {values[position]} at position {position}"
}

fn find_tune() {
  index = Index<Int>.new(melodies.map(melody => melody.notes))
  tune: List<Int> = [60, 62, 64, 60, 60, 62, 64, 60]
  Console.print("Frère Jacques, as played in C:")
  for found in index.find_with_intervals(tune, :directions, allow_outlier: true) {
    melody = melodies[found.sequence]
    Console.print("  {melody.title}: {describe(found, melody.notes)}")
  }
}

fn find_chart_pattern() {
  prices: List<F64> = [9.5, 11.2, 10.1, 14.8, 10.4, 11.9, 9.1, 48.0, 31.5, 95.0, 35.5, 52.5, 12.0]
  index = Index<F64>.new([prices])
  head_and_shoulders: List<F64> = [2.0, 5.0, 3.0, 7.0, 4.0, 6.0, 1.0]
  Console.print("Head and shoulders:")
  for found in index.find(head_and_shoulders, :order, allow_outlier: true) {
    Console.print("  {describe(found, prices)}")
  }
}

fn main() {
  find_tune()
  find_chart_pattern()
}
