// Finds the places where a run of directions may start, without scanning the sequences.
//
// Each place has a key, which packs the directions of the steps that follow it, with the first step
// in the highest bits. The places are sorted by key, so those that start with the same steps are
// side by side, and a binary search finds them.

import ./direction { direction }

// A key has two bits for each step. A longer example is looked up by its first steps.
const key_steps = 16

type StepCount = Int where 0 <= it <= key_steps

pub data Place { sequence: Size, start: Size }

type Entry { key: u32, place: Place }

pub type DirectionIndex { entries: List<Entry> }

pub fn DirectionIndex.new<T: Ordered>(sequences: [List<T>]) -> DirectionIndex {
  var entries = List<Entry>()
  for sequence, values in sequences {
    for start, key in keys_of(values) {
      entries.push(Entry { key, place: Place { sequence, start } })
    }
  }

  entries.sort_by_int(entry => entry.key)
  DirectionIndex { entries }
}

// Returns every place that has the example's directions, once each and in no particular order. With
// allow_outlier, the two steps that touch any one value may differ. It may return other places too,
// even ones that are too near the end of their sequence, so the caller has to verify them.
pub fn DirectionIndex.candidates<T: Ordered>(
  self,
  example: [T],
  allow_outlier: Bool = false,
) -> List<Place> {
  require not example.is_empty()

  steps = min(example.size - 1, key_steps)
  wanted = prefix(keys_of(example)[0], steps)
  var places = List<Place>()
  @add_places(wanted, steps, edit places)
  if allow_outlier {
    for nearby in nearby_prefixes(wanted, steps) { @add_places(nearby, steps, edit places) }
  }

  places
}

fn DirectionIndex.add_places(self, wanted: u64, steps: StepCount, edit places: List<Place>) {
  from = @entries.partition_point(entry => prefix(entry.key, steps) < wanted)
  to = @entries.partition_point(entry => prefix(entry.key, steps) <= wanted)
  for entry in @entries[from..to] { places.push(entry.place) }
}

// Returns the prefixes that differ from the wanted one in one step, or in two that are adjacent.
// Each is listed once, under the last step in which it differs.
fn nearby_prefixes(wanted: u64, steps: StepCount) -> List<u64> {
  var nearby = List<u64>()
  for from_end in 0..steps {
    for flips in 1..16 {
      if flips % 4 != 0 { nearby.push(wanted ^ (u64(flips) << (2 * from_end))) }
    }
  }

  nearby
}

// Returns the key of each position. Steps past the last value are left as zeros.
fn keys_of<T: Ordered>(values: [T]) -> List<u32> {
  var keys = List.filled(values.size, u32(0))
  for at in reverse 1..values.size {
    code = u32(Int(direction(values[at - 1], values[at])))
    keys[at - 1] = (code << (2 * key_steps - 2)) | (keys[at] >> 2)
  }

  keys
}

// The first steps of a key, as a number.
fn prefix(key: u32, steps: StepCount) -> u64 { u64(key) >> (2 * (key_steps - steps)) }
