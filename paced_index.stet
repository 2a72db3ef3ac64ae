// Searches at a pace. It indexes the values of the sequences' points, searches those as any others,
// and turns what's found back into the caller's positions.

part of updown

// Either Pace.held() or Pace.turns(reach: 0).
pub type Pace = pace.Pace

// How long a wiggle to ignore. It's any Int from 0 up.
pub type Reach = wiggles.Reach

// Some consecutive points of one sequence. It's a type of its own because one more field in
// Occurrence would break the callers who build that or take it apart, and cost them memory.
pub data PacedOccurrence {
  sequence: Size,
  start: Size,  // The first position of its first point.
  last: Size,   // The last position of its last point.
  mode: Mode,
  outlier: Outlier? = none,  // Its offsets lead from start to the blamed points' first positions.
}

// Holds some sequences, ready for any number of searches at one pace.
pub type PacedIndex<T: Ordered + Owned + Copy> {
  pub readonly sequences: List<List<T>>,
  pace: Pace,
  points: List<List<Point>>,  // For each sequence.
  reduced: Index<T>,          // Holds the value of each of those points.
}

pub fn PacedIndex.new(take sequences: List<List<T>>, pace: Pace) -> PacedIndex<T>
    fails UnorderedValue {
  check_sequences(sequences)

  points = sequences.map(values => reduce(values, pace))
  reduced = Index<T>.new(List.filled_by(sequences.size, at => values_at(sequences[at], points[at])))
  PacedIndex { sequences, pace, points, reduced }
}

// Like Index.find, but matches the example's points against consecutive points of a sequence.
pub fn PacedIndex.find(
  self,
  example: [T],
  mode: RelativeMode,
  allow_outlier: Bool = false,
) -> List<PacedOccurrence> fails BadExample {
  shape = @shape_of(example)
  @reduced.find(shape, mode, allow_outlier).map(found => @locate(found, shape.size))
}

// Like Index.find_with_intervals, in the same way.
pub fn PacedIndex.find_with_intervals<T: Ordered + Owned + Copy + Integer>(
  self,
  example: [T],
  mode: Mode = :intervals,
  allow_outlier: Bool = false,
) -> List<PacedOccurrence> fails BadExample {
  shape = @shape_of(example)
  @reduced.find_with_intervals(shape, mode, allow_outlier).map(found => @locate(found, shape.size))
}

// Returns the first position of each point of an occurrence that was found in this index.
pub fn PacedIndex.point_positions(self, found: PacedOccurrence) -> List<Size> {
  require found.sequence < @sequences.size, found.start <= found.last

  points = @points[found.sequence]
  from = points.partition_point(point => point.first < found.start)
  to = points.partition_point(point => point.first <= found.last)
  points[from..to].map(point => point.first)
}

// Returns the values of the example's points.
fn PacedIndex.shape_of(self, example: [T]) -> List<T> fails BadExample {
  // This comes first so that a NaN is reported at its position in what the caller gave.
  check_example(example)

  values_at(example, reduce(example, for_examples(@pace)))
}

// Takes an occurrence that's counted in points, and counts it in the caller's positions.
fn PacedIndex.locate(self, found: Occurrence, size: Size) -> PacedOccurrence {
  points = @points[found.sequence][found.start..found.start + size]
  start = points[0].first
  outlier = found.outlier.map(blamed => Outlier {
    offset: points[blamed.offset].first - start,
    other_offset: blamed.other_offset.map(other => Size(points[other].first - start)),
  })

  last = points[size - 1].last
  PacedOccurrence { sequence: found.sequence, start, last, mode: found.mode, outlier }
}
