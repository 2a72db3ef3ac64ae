// Searches with no pace. It verifies each place that the index of directions proposes, and ranks
// those that match.

part of updown

// Holds some sequences, ready for any number of searches.
pub type Index<T: Ordered + Owned> { pub readonly sequences: List<List<T>>, places: DirectionIndex }
  claim every values in @sequences { is_ordered(values) }
  claim @places.covers(@sequences)

pub fn Index.new(take sequences: List<List<T>>) -> Index<T> fails UnorderedValue {
  claim succeeds == every values in old sequences { is_ordered(values) }
  claim if succeeds { identical(result.sequences, old sequences) }
  claim if fails UnorderedValue { sequence, position } {
    is_first_unordered_in(old sequences, sequence, position)
  }

  check_sequences(sequences)

  places = DirectionIndex.new(sequences)
  Index { sequences, places }
}

// Returns every stretch that matches the example in the given mode. With allow_outlier, it also
// returns those that would match if one value were different.
//
// Exact matches come before those with an outlier, and within each the stricter modes come first.
// Those that tie are in order of sequence and then start.
//
// It never looks at intervals, so a strictly increasing transformation doesn't change the result.
pub fn Index.find(
  self,
  example: [T],
  mode: RelativeMode,
  allow_outlier: Bool = false,
) -> List<Occurrence> fails BadExample {
  claim succeeds == is_good_example(example)
  claim if fails problem { is_wrong_with(example, problem) }
  claim if succeeds {
    all_are_right(
      result,
      @sequences,
      example.size,
      allow_outlier,
      (stretch, each, left_out) => accepts_relative(example, mode, stretch, each, left_out),
    )
  }

  claim if succeeds {
    none_is_missed(
      result,
      @sequences,
      example.size,
      allow_outlier,
      (stretch, each, left_out) => accepts_relative(example, mode, stretch, each, left_out),
    )
  }

  claim if succeeds { none_is_repeated(result) and is_ranked(result) }

  // No time is spent on a stretch that the index could have ruled out.
  claim before relative_grade<T>(_, stretch, _) { is_promising(example, stretch, allow_outlier) }

  check_example(example)

  pattern = Pattern.new(example, allow_outlier)
  @search(pattern, (prepared, stretch) => relative_grade(prepared, stretch, mode))
}

// Like find, but for integers. A stretch with the example's exact intervals ranks above those that
// only have its order, which are returned too if a looser mode is given.
pub fn Index.find_with_intervals<T: Integer>(
  self,
  example: [T],
  mode: Mode = :intervals,
  allow_outlier: Bool = false,
) -> List<Occurrence> fails BadExample {
  claim succeeds == is_good_example(example)
  claim if fails problem { is_wrong_with(example, problem) }
  claim if succeeds {
    all_are_right(
      result,
      @sequences,
      example.size,
      allow_outlier,
      (stretch, each, left_out) => accepts_integers(example, mode, stretch, each, left_out),
    )
  }

  claim if succeeds {
    none_is_missed(
      result,
      @sequences,
      example.size,
      allow_outlier,
      (stretch, each, left_out) => accepts_integers(example, mode, stretch, each, left_out),
    )
  }

  claim if succeeds { none_is_repeated(result) and is_ranked(result) }
  claim before integer_grade<T>(_, stretch, _) { is_promising(example, stretch, allow_outlier) }

  check_example(example)

  pattern = Pattern.new(example, allow_outlier)
  @search(pattern, (prepared, stretch) => integer_grade(prepared, stretch, mode))
}

// Verifies each place that the index proposes, and ranks those that pass.
fn Index.search(
  self,
  pattern: Pattern<T>,
  verify: fn(Pattern<T>, [T]) -> Grade?,
) -> List<Occurrence> {
  require not pattern.example.is_empty()
  claim every each in result { @is_verified(each, pattern, verify) }
  claim every place: Place {
    every left_out: Size? {
      if @has_directions(place, pattern, left_out) { @is_settled(place, result, pattern, verify) }
    }
  }

  claim none_is_repeated(result) and is_ranked(result)

  candidates = @candidates(pattern)
  var found = List<Occurrence>()
  for at, place in candidates {
    // Only verified places are found.
    invariant every each in found { @is_verified(each, pattern, verify) }

    // No candidate that passes is skipped.
    invariant every done in candidates[..at] { @is_settled(done, found, pattern, verify) }

    // Each is found once, since the candidates that are still to come are at other places.
    invariant none_is_repeated(found)
    invariant every each in found {
      every later in candidates[at..] {
        later.sequence != each.sequence or later.start != each.start
      }
    }

    Grade { mode, outlier } = verify(pattern, @stretch(place, pattern)) else continue
    found.push(Occurrence { sequence: place.sequence, start: place.start, mode, outlier })
  }

  found.sort_by(each => (rank(each.mode, each.outlier), each.sequence, each.start))
  found
}

// Returns the places that the index proposes, apart from those too near the end of a sequence.
fn Index.candidates(self, pattern: Pattern<T>) -> List<Place> {
  require not pattern.example.is_empty()
  claim result.all_distinct(place => place)
  claim every place in result { @has_room(place, pattern) }
  claim every place in result {
    is_promising(pattern.example, @stretch(place, pattern), pattern.allow_outlier)
  }

  claim every place: Place {
    every left_out: Size? {
      if @has_directions(place, pattern, left_out) { result.has(place) }
    }
  }

  var places = @places.candidates(pattern.example, pattern.allow_outlier)
  prove every place: Place {
    every left_out: Size? {
      if @has_directions(place, pattern, left_out) { places.has(place) }
    }
  } by {
    match_is_a_candidate(
      @places, @sequences, places, pattern.example, pattern.allow_outlier, place, left_out,
    )
  }

  prove every place in places {
    if @has_room(place, pattern) {
      is_promising(pattern.example, @stretch(place, pattern), pattern.allow_outlier)
    }
  } by {
    candidate_is_promising(
      @places, @sequences, places, pattern.example, pattern.allow_outlier, place,
    )
  }

  places.retain(place => @has_room(place, pattern))
  places
}

fn Index.has_room(self, place: Place, pattern: Pattern<T>) -> Bool {
  place.sequence < @sequences.size
    and place.start + pattern.example.size <= @sequences[place.sequence].size
}

fn Index.stretch(self, place: Place, pattern: Pattern<T>) -> [T] {
  require @has_room(place, pattern)

  @sequences[place.sequence][place.start..place.start + pattern.example.size]
}

// The claims above use these definitions, which are never compiled.

spec fn Index.has_directions(self, place: Place, pattern: Pattern<T>, left_out: Size?) -> Bool {
  @has_room(place, pattern)
    and pattern.allows(left_out)
    and same_directions(pattern.example, @stretch(place, pattern), left_out)
}

spec fn Index.is_verified(
  self,
  found: Occurrence,
  pattern: Pattern<T>,
  verify: fn(Pattern<T>, [T]) -> Grade?,
) -> Bool {
  place = Place { sequence: found.sequence, start: found.start }
  @has_room(place, pattern)
    and verify(pattern, @stretch(place, pattern))
      == Grade { mode: found.mode, outlier: found.outlier }
}

// If the stretch at this place passes, it's among those that were found.
spec fn Index.is_settled(
  self,
  place: Place,
  found: [Occurrence],
  pattern: Pattern<T>,
  verify: fn(Pattern<T>, [T]) -> Grade?,
) -> Bool {
  if @has_room(place, pattern) and verify(pattern, @stretch(place, pattern)) is not none {
    any each in found {
      each.sequence == place.sequence and each.start == place.start
    }
  }
}
