// Finds the places where a run of directions may start, without scanning the sequences.
//
// Each place has a key, which packs the directions of the steps that follow it, with the first step
// in the highest bits. The places are sorted by key, so those that start with the same steps are
// side by side, and a binary search finds them.

import ./direction { direction }

// A key has two bits for each step. A longer example is looked up by its first steps.
const key_steps = 16

pub data Place { sequence: Size, start: Size }

type Entry { key: u32, place: Place }

pub type DirectionIndex { entries: List<Entry> }

pub fn DirectionIndex.new<T: Ordered>(sequences: [List<T>]) -> DirectionIndex {
  var entries = List<Entry>()
  for sequence, values in sequences {
    for start, key in keys_of(values) {
      entries.push(Entry { key, place: Place { sequence, start } })
    }
  }

  entries.sort_by_int(entry => entry.key)
  DirectionIndex { entries }
}

// Returns every place that has the example's directions, in no particular order. It may return
// others too, even ones that are too near the end of their sequence, so the caller has to verify
// them.
pub fn DirectionIndex.candidates<T: Ordered>(self, example: [T]) -> List<Place> {
  require not example.is_empty()

  steps = min(example.size - 1, key_steps)
  wanted = prefix(keys_of(example)[0], steps)
  from = @entries.partition_point(entry => prefix(entry.key, steps) < wanted)
  to = @entries.partition_point(entry => prefix(entry.key, steps) <= wanted)
  @entries[from..to].map(entry => entry.place)
}

// Returns the key of each position. Steps past the last value are left as zeros.
fn keys_of<T: Ordered>(values: [T]) -> List<u32> {
  var keys = List.filled(values.size, u32(0))
  for at in reverse 1..values.size {
    code = u32(Int(direction(values[at - 1], values[at])))
    keys[at - 1] = (code << (2 * key_steps - 2)) | (keys[at] >> 2)
  }

  keys
}

// The first steps of a key, as a number.
fn prefix(key: u32, steps: Int) -> u64 {
  require 0 <= steps <= key_steps

  u64(key) >> (2 * (key_steps - steps))
}
