// Finds the places where a run of directions may start, without scanning the sequences.
//
// Each place has a key, which packs the directions of the steps that follow it, with the first step
// in the highest bits. The places are sorted by key, so those that start with the same steps are
// side by side, and a binary search finds them.

import ./definitions/rules { is_ordered, is_promising, same_directions }
import ./direction { Direction, direction }

// A key has two bits for each step. A longer example is looked up by its first steps.
const key_steps = 16

// The code for a step past the end of a sequence. No direction has it, so no example looks it up.
const no_step = 0

type StepCount = Int where 0 <= it <= key_steps

pub data Place { sequence: Size, start: Size }

type Entry { key: u32, place: Place }

pub type DirectionIndex { entries: List<Entry> }
  claim @entries.sorted((a, b) => a.key < b.key)
  claim @entries.all_distinct(entry => entry.place)

pub fn DirectionIndex.new<T: Ordered>(sequences: [List<T>]) -> DirectionIndex {
  claim result.covers(sequences)

  var entries = List<Entry>()
  for sequence, values in sequences {
    invariant every s in 0..sequence {
      every at in 0..sequences[s].size { lists(entries, sequences, s, at) }
    }

    invariant entries.all_distinct(entry => entry.place)
    invariant every entry in entries { entry.place.sequence < sequence }
    invariant every entry in entries { is_inside(entry.place, sequences) }

    for start, key in keys_of(values) {
      invariant entries.all_distinct(entry => entry.place)
      invariant every entry in entries {
        entry.place.sequence < sequence
          or (entry.place.sequence == sequence and entry.place.start < start)
      }

      entries.push(Entry { key, place: Place { sequence, start } })
    }
  }

  entries.sort_by_int(entry => entry.key)
  DirectionIndex { entries }
}

// Returns every place that has the example's directions, once each and in no particular order. With
// allow_outlier, the two steps that touch any one value may differ. It only compares keys, so the
// caller has to verify each place, and to check that it has room for an example longer than a key.
pub fn DirectionIndex.candidates<T: Ordered>(
  self,
  example: [T],
  allow_outlier: Bool = false,
) -> List<Place> {
  require not example.is_empty()
  claim @has_all_like(result, example, allow_outlier)
  claim @has_only_like(result, example, allow_outlier)
  claim result.all_distinct(place => place)

  steps = min(example.size - 1, key_steps)
  key = keys_of(example)[0]
  wanted = prefix(key, steps)

  // A prefix's last code says whether its key has all the steps, as the example's own key does.
  prove every entry in @entries {
    has_steps(entry.key, steps) == (steps == 0 or last_step(prefix(entry.key, steps)) != no_step)
  } by {
    prefix_ends_with_its_last_step(entry.key, steps)
  }

  proof prefix_ends_with_its_last_step(key, steps)

  var places = List<Place>()
  @add_places(wanted, steps, edit places)
  if not allow_outlier {
    prove every entry in @entries {
      if spells(entry.key, example, 0, none) { prefix(entry.key, steps) == wanted }
    }

    prove every entry in @entries {
      if prefix(entry.key, steps) == wanted { spells(entry.key, example, 0, none) }
    } by {
      same_prefix_same_steps(entry.key, key, steps)
    }

    return places
  }

  nearby = nearby_prefixes(wanted, steps)
  for at, other in nearby {
    invariant places.all_distinct(place => place)
    invariant every place in places {
      any entry in @entries { entry.place == place }
    }

    invariant every entry in @entries {
      places.has(entry.place)
        == (prefix(entry.key, steps) == wanted
          or (nearby[..at].has(prefix(entry.key, steps)) and has_steps(entry.key, steps)))
    }

    // An outlier can turn the last step, but it can't stand in for one that's missing.
    if last_step(other) != no_step { @add_places(other, steps, edit places) }
  }

  prove every entry in @entries {
    every left_out: Size? {
      if spells(entry.key, example, 0, left_out) {
        prefix(entry.key, steps) == wanted or nearby.has(prefix(entry.key, steps))
      }
    }
  } by {
    outlier_prefix_is_nearby(entry.key, key, steps, left_out else 0, nearby)
  }

  prove every entry in @entries {
    if places.has(entry.place) { could_be(entry.key, example, allow_outlier) }
  } by {
    if prefix(entry.key, steps) == wanted {
      same_prefix_same_steps(entry.key, key, steps)
      prove spells(entry.key, example, 0, none)
    } else {
      nearby_prefix_is_an_outlier(entry.key, key, steps)
    }
  }

  places
}

fn DirectionIndex.add_places(self, wanted: u64, steps: StepCount, edit places: List<Place>) {
  // This isn't a `proved require`, which each importer's release would have to prove again.
  spec is_new = every entry in @entries {
    if prefix(entry.key, steps) == wanted { not (old places).has(entry.place) }
  }

  claim if is_new and (old places).all_distinct(place => place) {
    places.all_distinct(place => place)
  }

  claim every place in places {
    (old places).has(place) or any entry in @entries { entry.place == place }
  }

  claim every entry in @entries {
    places.has(entry.place) == ((old places).has(entry.place) or prefix(entry.key, steps) == wanted)
  }

  prove every a: u32 {
    every b: u32 {
      if a <= b { prefix(a, steps) <= prefix(b, steps) }
    }
  }

  from = @entries.partition_point(entry => prefix(entry.key, steps) < wanted)
  to = @entries.partition_point(entry => prefix(entry.key, steps) <= wanted)
  for entry in @entries[from..to] { places.push(entry.place) }
}

// Returns the prefixes that differ from the wanted one in one step, or in two that are adjacent.
// Each is listed once, under the last step in which it differs.
fn nearby_prefixes(wanted: u64, steps: StepCount) -> List<u64> {
  claim has_nearby(result, wanted, steps)
  claim result.all_distinct(other => other) and not result.has(wanted)
  claim every other in result { is_nearby(other, wanted, steps) }

  var nearby = List<u64>()
  for from_end in 0..steps {
    for flips in 1..16 {
      // The next prefix is new. Each one so far differs in a later step, or by smaller flips.
      invariant every other in nearby {
        differs_within(other, wanted, from_end)
          or (differs_within(other, wanted, from_end + 1)
            and (other ^ wanted) >> (2 * from_end) < flips)
      }

      if flips % 4 != 0 { nearby.push(flipped(wanted, flips, from_end)) }
    }
  }

  nearby
}

fn flipped(wanted: u64, flips: Int, from_end: Int) -> u64 {
  require 0 <= flips < 16, 0 <= from_end < key_steps
  claim differs_only_from(result, wanted, from_end)
  claim (result ^ wanted) >> (2 * from_end) == flips
  claim not differs_within(result, wanted, from_end)
  claim differs_within(result, wanted, from_end + 1) == (flips % 4 != 0)

  wanted ^ (u64(flips) << (2 * from_end))
}

// Returns the key of each position.
fn keys_of<T: Ordered>(values: [T]) -> List<u32> {
  claim result.size == values.size
  claim every start in 0..values.size { spells(result[start], values, start, none) }
  claim every start in 0..values.size { ends_after(result[start], values.size - 1 - start) }

  var keys = List.filled(values.size, u32(no_step))
  for at in reverse 1..values.size {
    code = code_of(direction(values[at - 1], values[at]))
    keys[at - 1] = with_first_step(code, keys[at])
  }

  keys
}

fn code_of(step: Direction) -> u32 { u32(Int(step) + 1) }

// Puts a step in front of a key's, and drops the last of those.
fn with_first_step(code: u32, key: u32) -> u32 {
  require code < 4
  claim step_in(result, 0) == code
  claim every step in 1..key_steps { step_in(result, step) == step_in(key, step - 1) }

  (code << (2 * key_steps - 2)) | (key >> 2)
}

// The first steps of a key, as a number.
fn prefix(key: u32, steps: StepCount) -> u64 { u64(key) >> (2 * (key_steps - steps)) }

// The code of a prefix's last step.
fn last_step(codes: u64) -> u64 { codes & 3 }

// The claims above use these definitions, which are never compiled.

// Every place in the sequences has an entry with the right key, and no other place has one.
pub spec fn DirectionIndex.covers<T: Ordered>(self, sequences: [List<T>]) -> Bool {
  (every sequence in 0..sequences.size {
    every start in 0..sequences[sequence].size { lists(@entries, sequences, sequence, start) }
  }) and every entry in @entries { is_inside(entry.place, sequences) }
}

spec fn is_inside<T>(place: Place, sequences: [List<T>]) -> Bool {
  place.sequence < sequences.size and place.start < sequences[place.sequence].size
}

// The places include those of all the entries whose keys could be the example's.
pub spec fn DirectionIndex.has_all_like<T: Ordered>(
  self,
  places: [Place],
  example: [T],
  allow_outlier: Bool,
) -> Bool {
  every entry in @entries {
    every left_out: Size? {
      if (allow_outlier or left_out is none)
          and has_steps(entry.key, min(example.size - 1, key_steps))
          and spells(entry.key, example, 0, left_out) {
        places.has(entry.place)
      }
    }
  }
}

// Each place is that of an entry whose key could be the example's.
pub spec fn DirectionIndex.has_only_like<T: Ordered>(
  self,
  places: [Place],
  example: [T],
  allow_outlier: Bool,
) -> Bool {
  every place in places {
    any entry in @entries {
      entry.place == place and could_be(entry.key, example, allow_outlier)
    }
  }
}

// The key has the example's steps, or all but those that an outlier could change.
spec fn could_be<T: Ordered>(key: u32, example: [T], allow_outlier: Bool) -> Bool {
  has_steps(key, min(example.size - 1, key_steps))
    and (spells(key, example, 0, none)
      or (allow_outlier and any offset in 0..example.size { spells(key, example, 0, offset) }))
}

// A stretch that has the example's directions is among the candidates.
pub proof fn match_is_a_candidate<T: Ordered>(
  index: DirectionIndex,
  sequences: [List<T>],
  candidates: [Place],
  example: [T],
  allow_outlier: Bool,
  place: Place,
  left_out: Size?,
) {
  require index.covers(sequences), index.has_all_like(candidates, example, allow_outlier)
  require not example.is_empty(), allow_outlier or left_out is none
  require place.sequence < sequences.size,
    place.start + example.size <= sequences[place.sequence].size
  require same_directions(
    example,
    sequences[place.sequence][place.start..place.start + example.size],
    left_out,
  )
  claim candidates.has(place)

  prove lists(index.entries, sequences, place.sequence, place.start)
}

// A candidate has the example's directions, as far as a key can tell.
pub proof fn candidate_is_promising<T: Ordered>(
  index: DirectionIndex,
  sequences: [List<T>],
  candidates: [Place],
  example: [T],
  allow_outlier: Bool,
  place: Place,
) {
  require index.covers(sequences), index.has_only_like(candidates, example, allow_outlier)
  require not example.is_empty(), candidates.has(place)
  require place.sequence < sequences.size,
    place.start + example.size <= sequences[place.sequence].size
  require is_ordered(example), is_ordered(sequences[place.sequence])

  spec stretch = sequences[place.sequence][place.start..place.start + example.size]
  claim is_promising(example, stretch, allow_outlier)

  // A place has only one entry, so the key that was looked up is this stretch's own.
  prove lists(index.entries, sequences, place.sequence, place.start)
}

// A lookup spends no time on a place that's outside the sequences, or too near the end of one to
// have the example's first 16 steps.
pub proof fn candidates_have_room<T: Ordered>(
  sequences: [List<T>],
  example: [T],
  allow_outlier: Bool,
) {
  require not example.is_empty()
  claim every place in DirectionIndex.new(sequences).candidates(example, allow_outlier) {
    place.sequence < sequences.size
      and place.start + min(example.size - 1, 16) < sequences[place.sequence].size
  }

  index = DirectionIndex.new(sequences)
  prove every place in index.candidates(example, allow_outlier) {
    is_inside(place, sequences) and lists(index.entries, sequences, place.sequence, place.start)
  }
}

spec fn lists<T: Ordered>(
  entries: [Entry],
  sequences: [List<T>],
  sequence: Int,
  start: Int,
) -> Bool {
  any entry in entries {
    entry.place.sequence == sequence
      and entry.place.start == start
      and spells(entry.key, sequences[sequence], start, none)
      and ends_after(entry.key, sequences[sequence].size - 1 - start)
  }
}

// The key has the steps that follow a start, apart from those that touch the offset left out.
spec fn spells<T: Ordered>(key: u32, values: [T], start: Int, left_out: Size?) -> Bool {
  every step in 0..key_steps {
    start + step + 1 >= values.size
      or left_out == step
      or left_out == step + 1
      or step_in(key, step) == code_of(direction(values[start + step], values[start + step + 1]))
  }
}

// The key has this many steps, or as many of them as fit.
spec fn ends_after(key: u32, count: Int) -> Bool {
  every step in 0..key_steps { (step_in(key, step) == no_step) == (step >= count) }
}

// The key has at least this many steps.
spec fn has_steps(key: u32, count: Int) -> Bool {
  count <= 0 or (count <= key_steps and step_in(key, count - 1) != no_step)
}

spec fn step_in(key: u32, step: Int) -> u32 { (key >> (2 * (key_steps - 1 - step))) & 3 }

proof fn prefix_ends_with_its_last_step(key: u32, steps: StepCount) {
  claim has_steps(key, steps) == (steps == 0 or last_step(prefix(key, steps)) != no_step)
}

proof fn same_steps_same_prefix(a: u32, b: u32, steps: StepCount) {
  require every step in 0..key_steps { step >= steps or step_in(a, step) == step_in(b, step) }
  claim prefix(a, steps) == prefix(b, steps)
}

proof fn same_prefix_same_steps(a: u32, b: u32, steps: StepCount) {
  require prefix(a, steps) == prefix(b, steps)
  claim every step in 0..key_steps { step >= steps or step_in(a, step) == step_in(b, step) }
}

proof fn nearby_prefix_is_an_outlier(a: u32, b: u32, steps: StepCount) {
  require is_nearby(prefix(a, steps), prefix(b, steps), steps)
  claim any offset in 0..steps { differ_only_at(a, b, steps, offset) }

  prove every from_end in 0..steps {
    if differs_only_from(prefix(a, steps), prefix(b, steps), from_end) {
      differ_only_at(a, b, steps, steps - 1 - from_end)
    }
  }
}

// Two keys have the same first steps, apart from those that touch one offset.
spec fn differ_only_at(a: u32, b: u32, steps: Int, offset: Int) -> Bool {
  every step in 0..key_steps {
    step >= steps or step == offset or step + 1 == offset or step_in(a, step) == step_in(b, step)
  }
}

// Two prefixes are the same but for one step, or two that are adjacent.
spec fn is_nearby(a: u64, b: u64, steps: StepCount) -> Bool {
  any from_end in 0..steps { differs_only_from(a, b, from_end) }
}

spec fn differs_only_from(a: u64, b: u64, from_end: Int) -> Bool {
  0 <= from_end < key_steps and (a ^ b) & ~(u64(15) << (2 * from_end)) == 0
}

proof fn outlier_prefix_is_nearby(a: u32, b: u32, steps: StepCount, offset: Size, nearby: [u64]) {
  require differ_only_at(a, b, steps, offset), has_nearby(nearby, prefix(b, steps), steps)
  claim prefix(a, steps) == prefix(b, steps) or nearby.has(prefix(a, steps))

  prove prefix(a, steps) == prefix(b, steps) ^ prefix(a ^ b, steps)

  change = prefix(a ^ b, steps)
  if offset > steps {
    same_steps_same_prefix(a, b, steps)
  } else if change != 0 {
    changes_are_adjacent(a ^ b, steps, offset)
    from_end = last_change(a ^ b, steps, offset)
    flips = Int(change >> (2 * from_end))
    prove nearby.has(flipped(prefix(b, steps), flips, from_end))
  }
}

// How far the last changed step is from the end of the prefix.
spec fn last_change(changes: u32, steps: Int, offset: Int) -> Int {
  if offset < steps and step_in(changes, offset) != 0 { steps - 1 - offset } else { steps - offset }
}

proof fn changes_are_adjacent(changes: u32, steps: StepCount, offset: StepCount) {
  require offset <= steps, prefix(changes, steps) != 0
  require every step in 0..key_steps {
    step >= steps or step == offset or step + 1 == offset or step_in(changes, step) == 0
  }

  spec from_end = last_change(changes, steps, offset)
  spec flips = prefix(changes, steps) >> (2 * from_end)
  claim 0 <= from_end < steps
  claim flips < 16 and flips % 4 != 0 and flips << (2 * from_end) == prefix(changes, steps)
}

spec fn has_nearby(nearby: [u64], wanted: u64, steps: StepCount) -> Bool {
  every from_end in 0..steps {
    every flips in 1..16 {
      if flips % 4 != 0 { nearby.has(flipped(wanted, flips, from_end)) }
    }
  }
}

// Two prefixes differ in one of their last few steps.
spec fn differs_within(a: u64, b: u64, count: Int) -> Bool {
  0 <= count <= key_steps and (a ^ b) & ((u64(1) << (2 * count)) - 1) != 0
}
