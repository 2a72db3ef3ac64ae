// Searches at a pace. It indexes the values of the sequences' points, searches those as any others,
// and turns what's found back into the caller's positions.

part of updown

// How a sequence is reduced to points. Pace.held() makes a point of each run of equal values.
// Pace.turns(reach) keeps the peaks and valleys, and ignores the wiggles that its reach covers.
pub type Pace = pace.Pace

// How long a wiggle to ignore. It's any Int from 0 up.
pub type Reach = pace.Reach

// Some consecutive points of one sequence, which match the example's points. Its positions are in
// that sequence as the caller gave it, so it may be longer or shorter than the example.
pub data PacedOccurrence {
  sequence: Size,
  start: Size,  // The first position of its first point.
  last: Size,   // The last position of its last point.
  pace: Pace,   // That of the index which found it.
  mode: Mode,
  outlier: Outlier? = none,  // Its offsets lead from start to the blamed points' first positions.
}

// Why an index couldn't have found an occurrence.
pub type ForeignOccurrence = other_pace | missing_sequence | other_points

ForeignOccurrence is Shown {
  fn text(self) -> Text {
    match self {
      :other_pace => "the occurrence was found at another pace or reach"
      :missing_sequence => "the index lacks the occurrence's sequence"
      :other_points => "the occurrence doesn't run from one of the index's points to another"
    }
  }
}

// Holds some sequences, ready for any number of searches at one pace.
pub type PacedIndex<T: Ordered + Owned + Copy> {
  pub readonly sequences: List<List<T>>,
  pub readonly pace: Pace,
  points: List<List<Point>>,            // For each sequence.
  internal readonly reduced: Index<T>,  // Holds the value of each of those points.
}
  claim @points.size == @sequences.size and @reduced.sequences.size == @sequences.size
  claim every at, values in @sequences {
    @points[at] == points_of(values, @pace)
      and are_in_order(@points[at], values)
      and identical(@reduced.sequences[at], heights(values, @points[at]))
  }

// Fails on a NaN, unless allow_missing says to take it as a missing value. That matches as a repeat
// of the last known value before it, or at the start of a sequence, of the first. It keeps its
// position, but the positions in a result are always those of known values.
pub fn PacedIndex.new(
  take sequences: List<List<T>>,
  pace: Pace,
  allow_missing: Bool = false,
) -> PacedIndex<T> fails UnorderedValue {
  // A caller that must not panic relies on this claim, here and on each search. The helpers' guards
  // only hold for what these functions pass them, so they can't be proved one helper at a time.
  claim never panics
  claim succeeds == (allow_missing or every values in old sequences { is_ordered(values) })
  claim if succeeds {
    identical(result.sequences, old sequences) and result.pace == pace
  }

  claim if fails UnorderedValue { sequence, position } {
    is_first_unordered_in(old sequences, sequence, position)
  }

  if not allow_missing { check_sequences(sequences) }

  points = sequences.map(values => reduce(values, pace, allow_missing))
  prove every at, values in sequences { are_in_order(points[at], values) } by {
    points_are_in_order(values, pace)
  }

  reduced = Index<T>.new(List.filled_by(sequences.size, at => values_at(sequences[at], points[at])))
  PacedIndex { sequences, pace, points, reduced }
}

// Like Index.find, but matches the example's points against consecutive points of a sequence.
pub fn PacedIndex.find(
  self,
  example: [T],
  mode: RelativeMode,
  allow_outlier: Bool = false,
) -> List<PacedOccurrence> fails BadExample {
  claim never panics
  claim succeeds == is_good_example(example)
  claim if fails problem { is_wrong_with(example, problem) }
  claim if succeeds {
    @stand_for(
      result,
      @reduced.find(@shape_of(example), mode, allow_outlier),
      @shape_of(example).size,
    )
  }

  claim if succeeds {
    none_is_repeated(by_starts(result)) and is_ranked(by_starts(result))
  }

  shape = @shape_of(example)
  @locate_all(@reduced.find(shape, mode, allow_outlier), shape.size)
}

// Like Index.find_with_intervals, in the same way.
pub fn PacedIndex.find_with_intervals<T: Integer>(
  self,
  example: [T],
  mode: Mode = :intervals,
  allow_outlier: Bool = false,
) -> List<PacedOccurrence> fails BadExample {
  claim never panics
  claim succeeds == is_good_example(example)
  claim if fails problem { is_wrong_with(example, problem) }
  claim if succeeds {
    @stand_for(
      result,
      @reduced.find_with_intervals(@shape_of(example), mode, allow_outlier),
      @shape_of(example).size,
    )
  }

  claim if succeeds {
    none_is_repeated(by_starts(result)) and is_ranked(by_starts(result))
  }

  shape = @shape_of(example)
  @locate_all(@reduced.find_with_intervals(shape, mode, allow_outlier), shape.size)
}

// Returns the first position of each point of an occurrence. It fails for one that this index
// couldn't have found, but can't tell if one was found in other data and happens to fit.
pub fn PacedIndex.point_positions(self, found: PacedOccurrence) -> List<Size>
    fails ForeignOccurrence {
  spec points = points_of(@sequences[found.sequence], @pace)
  spec has_sequence = found.sequence < @sequences.size
  claim succeeds
    == (found.pace == @pace and has_sequence and are_ends(points, found.start, found.last))
  claim if succeeds { are_firsts_between(result, points, found.start, found.last) }
  claim if fails problem {
    match problem {
      :other_pace => found.pace != @pace
      :missing_sequence => not has_sequence
      :other_points => has_sequence and not are_ends(points, found.start, found.last)
    }
  }

  if found.pace != @pace { fail :other_pace }
  if found.sequence >= @sequences.size { fail :missing_sequence }
  firsts_between(@points[found.sequence], found.start, found.last) else fail :other_points
}

fn firsts_between(points: [Point], start: Size, last: Size) -> List<Size>? {
  claim if are_apart(points) { (result is not none) == are_ends(points, start, last) }
  claim if are_apart(points) and result is some(positions) {
    are_firsts_between(positions, points, start, last)
  }

  from = points.partition_point(point => point.first < start)
  to = points.partition_point(point => point.first <= last)
  if from >= to or points[from].first != start or points[to - 1].last != last { return none }
  points[from..to].map(point => point.first)
}

// Returns the values of the example's points.
internal fn PacedIndex.shape_of(self, example: [T]) -> List<T> fails BadExample {
  claim succeeds == is_good_example(example)
  claim if fails problem { is_wrong_with(example, problem) }
  claim if succeeds { is_good_example(result) }
  claim if succeeds {
    identical(result, heights(example, points_of(example, for_examples(@pace))))
  }

  // This comes first so that a NaN is reported at its position in what the caller gave.
  check_example(example)

  proof some_point_is_left(example, for_examples(@pace))
  values_at(example, reduce(example, for_examples(@pace)))
}

fn PacedIndex.locate_all(self, found: [Occurrence], size: Size) -> List<PacedOccurrence> {
  spec all_fit = every each in found { @fits(each, size) }
  claim if all_fit { @stand_for(result, found, size) }
  claim if all_fit and none_is_repeated(found) { none_is_repeated(by_starts(result)) }
  claim if all_fit and is_ranked(found) { is_ranked(by_starts(result)) }

  found.map(each => @locate(each, size))
}

// Takes an occurrence that's counted in points, and counts it in the caller's positions.
fn PacedIndex.locate(self, found: Occurrence, size: Size) -> PacedOccurrence {
  claim if @fits(found, size) { @stands_for(result, found, size) }

  points = @points[found.sequence][found.start..found.start + size]
  start = points[0].first
  outlier = found.outlier.map(blamed => Outlier {
    offset: points[blamed.offset].first - start,
    other_offset: blamed.other_offset.map(other => Size(points[other].first - start)),
  })

  last = points[size - 1].last
  PacedOccurrence { sequence: found.sequence, start, last, pace: @pace, mode: found.mode, outlier }
}

// The claims above use these definitions, which are never compiled.

// An occurrence that's counted in points lies inside its sequence, and its outlier inside it.
spec fn PacedIndex.fits(self, found: Occurrence, size: Size) -> Bool {
  found.sequence < @sequences.size
    and found.start < found.start + size <= points_of(@sequences[found.sequence], @pace).size
    and if found.outlier is some(blamed) {
      blamed.offset < size and if blamed.other_offset is some(other) { other < size }
    }
}

// The two lists have the same occurrences in the same order, counted in positions and in points.
internal spec fn PacedIndex.stand_for(
  self,
  found: [PacedOccurrence],
  in_points: [Occurrence],
  size: Size,
) -> Bool {
  found.size == in_points.size
    and every at in 0..found.size { @stands_for(found[at], in_points[at], size) }
}

spec fn PacedIndex.stands_for(
  self,
  found: PacedOccurrence,
  in_points: Occurrence,
  size: Size,
) -> Bool {
  if not @fits(in_points, size) { return false }
  points = points_of(@sequences[in_points.sequence], @pace)
  from = in_points.start
  found.sequence == in_points.sequence
    and found.pace == @pace
    and found.mode == in_points.mode
    and found.start == points[from].first
    and found.last == points[from + size - 1].last
    and leads_to(found.outlier?.offset, points, from, in_points.outlier?.offset)
    and leads_to(found.outlier?.other_offset, points, from, in_points.outlier?.other_offset)
}

// An offset leads from one point's first position to that of the point which is blamed, if any is.
spec fn leads_to(offset: Size?, points: [Point], from: Size, blamed: Size?) -> Bool {
  count = blamed else return offset is none
  offset is some(distance) and points[from].first + distance == points[from + count].first
}

// Some consecutive points go from start to last.
spec fn are_ends(points: [Point], start: Size, last: Size) -> Bool {
  any i in 0..points.size {
    points[i].first == start and any j in i..points.size { points[j].last == last }
  }
}

// If some consecutive points go from start to last, these are their first positions.
spec fn are_firsts_between(positions: [Size], points: [Point], start: Size, last: Size) -> Bool {
  every i in 0..points.size {
    every j in i..points.size {
      if points[i].first == start and points[j].last == last {
        positions.size == j + 1 - i
          and every at, position in positions { position == points[i + at].first }
      }
    }
  }
}

// Leaves out where each occurrence ends, which doesn't affect its rank.
spec fn by_starts(found: [PacedOccurrence]) -> [Occurrence] {
  found.map(each => Occurrence {
    sequence: each.sequence,
    start: each.start,
    mode: each.mode,
    outlier: each.outlier,
  })
}
