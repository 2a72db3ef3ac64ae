// The values and helpers that several test files share. The slow models are in models/.

import updown { Index, Pace, PacedIndex, PacedOccurrence }
import ./models/paced { Marked, ModelPace }

pub const nan = 0.0 / 0.0

// README.md's head and shoulders, which has wiggles on its legs.
pub const noisy_chart: List<Int> = [
  20, 30, 28, 40, 50, 44, 37, 30, 45, 43, 58, 70, 60, 62, 50, 40, 47, 54, 60, 45, 47, 25, 10,
]

// Generated values of this type often tie, and often match by chance.
pub type Small = Int where 0 <= it <= 4

pub fn widened(values: [Small]) -> List<Int> { values.map(value => Int(value)) }

// A strictly increasing transformation, which changes every interval.
pub fn exponential(value: Small) -> F64 { F64(value).exp() - 20.0 }

// Every list of the given size whose values are below the base.
pub fn all_lists(size: Int, base: Int) -> List<List<Int>> {
  List.filled_by(base.pow(size), n => List.filled_by(size, digit => n / base.pow(digit) % base))
}

pub fn each_pace() -> ModelPace {
  each(:held, :turns(0), :turns(1), :turns(2), :turns(3), :turns(5), :turns(Int.max_value()))
}

// For a case whose last value a reach would drop as a wiggle.
pub fn each_pace_without_reach() -> Pace { each(Pace.held(), Pace.turns(reach: 0)) }

// These three index a single sequence.

pub fn plain_index(values: [Int]) -> Index<Int> { Index<Int>.new([values.list()]) }

pub fn paced_index(values: [Int], pace: Pace) -> PacedIndex<Int> {
  PacedIndex<Int>.new([values.list()], pace)
}

pub fn index_allowing_missing(values: [F64], pace: Pace) -> PacedIndex<F64> {
  PacedIndex<F64>.new([values.list()], pace, allow_missing: true)
}

// Where each occurrence starts and ends.
pub fn extents(found: [PacedOccurrence]) -> List<(Int, Int)> {
  found.map(each => (Int(each.start), Int(each.last)))
}

// Pairs each occurrence with its points' positions, as the models do.
pub fn marked<T: Ordered + Owned + Copy>(
  index: PacedIndex<T>,
  found: [PacedOccurrence],
) -> List<Marked> {
  found.map(each => (each, index.point_positions(each)))
}
