// A slow model of searches across missing values, which fills the gaps in by hand as README.md
// describes. A missing value is none here.

import updown { Mode, Outlier, PacedOccurrence }
import ./paced { Marked, ModelPace, paced_model }

pub fn missing_model(
  sequences: [List<Int?>],
  pace: ModelPace,
  example: [Int],
  modes: [Mode],
  allow_outlier: Bool,
) -> List<Marked> {
  paced_model(sequences.map(values => filled_in(values)), pace, example, modes, allow_outlier)
    .map(((found, positions)) => on_known_values(found, positions, sequences[found.sequence]))
}

fn filled_in(values: [Int?]) -> List<Int> {
  var carried = values.filter_map(value => value).first() else return []
  values.map(value => {
    carried = value else carried
    carried
  })
}

// Moves each position that's in a gap to the nearest known value of the same point.
fn on_known_values(found: PacedOccurrence, positions: [Size], values: [Int?]) -> Marked {
  start = next_known(values, found.start)
  last = values[..found.last + 1].find_last_where(value => value is not none) else panic("all gap")
  outlier = found.outlier.map(blamed => Outlier {
    offset: next_known(values, found.start + blamed.offset) - start,
    other_offset: blamed.other_offset.map(
      other => Size(next_known(values, found.start + other) - start)
    ),
  })

  (PacedOccurrence { ..found, start, last, outlier }, positions.map(at => next_known(values, at)))
}

fn next_known(values: [Int?], from: Size) -> Size {
  from + (values[from..].find_where(value => value is not none) else panic("all gap"))
}
