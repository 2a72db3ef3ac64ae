// A slow model of an Index's searches, which is written from SPEC.md and scans every stretch. It
// shares no logic with the package, so that one slip can't change both.

import updown { Index, Mode, Occurrence, Outlier }

fn compares_alike(example: [i128], stretch: [i128], i: Int, j: Int) -> Bool {
  (example[i] < example[j]) == (stretch[i] < stretch[j])
    and (example[i] == example[j]) == (stretch[i] == stretch[j])
}

fn matches(example: [i128], stretch: [i128], mode: Mode) -> Bool {
  for i in 0..example.size {
    for j in 0..i {
      agrees = match mode {
        :directions => j != i - 1 or compares_alike(example, stretch, i, j)
        :order => compares_alike(example, stretch, i, j)
        :intervals => stretch[i] - example[i] == stretch[j] - example[j]
      }

      if not agrees { return false }
    }
  }

  true
}

// Whether some other value at the offset would make the stretch match. It tries every value that
// could matter: each of the stretch's own, one on either side of those, and those that have the
// example's intervals. Doubling everything first leaves room between any two values.
fn can_mend(example: [i128], stretch: [i128], mode: Mode, offset: Int) -> Bool {
  wanted = example.map(value => 2 * value)
  doubled = stretch.map(value => 2 * value)
  var mended = copy doubled
  for at, value in doubled {
    for replacement in [value - 1, value, value + 1, value + wanted[offset] - wanted[at]] {
      mended[offset] = replacement
      if matches(wanted, mended, mode) { return true }
    }
  }

  false
}

fn blame(example: [i128], stretch: [i128], mode: Mode) -> Outlier? {
  var offsets = List<Size>()
  for offset in 0..example.size {
    if can_mend(example, stretch, mode, offset) { offsets.push(offset) }
  }

  expect offsets.size <= 2
  Outlier { offset: try offsets.first(), other_offset: offsets.get(1) }
}

// The modes are listed from the strictest to the loosest that's wanted.
pub fn model(
  index: Index<Int>,
  example: [Int],
  modes: [Mode],
  allow_outlier: Bool,
) -> List<Occurrence> {
  wanted = example.map(value => i128(value))
  var found = List<Occurrence>(), seen = Set<(Int, Int)>()
  for exceptions in 0..=Int(allow_outlier) {
    for mode in modes {
      for sequence, values in index.sequences {
        for start in 0..values.size - example.size + 1 {
          if seen.has((sequence, start)) { continue }
          stretch = values[start..start + example.size].map(value => i128(value))
          outlier = if exceptions == 0 { none } else { blame(wanted, stretch, mode) }
          if outlier is none and not matches(wanted, stretch, mode) { continue }
          found.push(Occurrence { sequence, start, mode, outlier })
          seen.add((sequence, start))
        }
      }
    }
  }

  found
}
