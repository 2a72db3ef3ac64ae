// Which way a step from one value to another goes.

pub type Direction = down | level | up

pub fn direction<T: Ordered>(from: T, to: T) -> Direction {
  if from < to { :up } else if to < from { :down } else { :level }
}

// Whether a value is a peak or a valley.
pub fn is_turn<T: Ordered>(values: [T], at: Size) -> Bool {
  require 0 < at < values.size - 1

  steps = (direction(values[at - 1], values[at]), direction(values[at], values[at + 1]))
  steps is (:up, :down) | (:down, :up)
}
