// This file is only here for its proofs. Generic code is proved for the types that it's used with.

import ./updown { Index, Mode, Occurrence }

pub fn search_ints(
  index: Index<Int>,
  example: [Int],
  mode: Mode,
  allow_outlier: Bool,
) -> List<Occurrence> {
  index.find_with_intervals(example, mode, allow_outlier)
}
