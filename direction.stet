// Which way a step from one value to another goes.

pub type Direction = down | level | up

pub fn direction<T: Ordered>(from: T, to: T) -> Direction {
  if from < to { :up } else if to < from { :down } else { :level }
}
