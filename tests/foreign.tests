// Asks one index for the positions of a result that another found.

import updown { Pace, PacedIndex, PacedOccurrence }
import ./paces { index_of, noisy_chart }

fn head_and_shoulders() -> PacedOccurrence {
  [found] = index_of(noisy_chart, Pace.turns(reach: 2)).find([2, 5, 3, 7, 4, 6, 1], :order) else {
    panic("the chart has one")
  }

  found
}

test "a second index of the same prices and reach gives a result's positions" {
  index = index_of(noisy_chart, Pace.turns(reach: 2))
  expect index.point_positions(head_and_shoulders()) == [0, 4, 7, 11, 15, 18, 22]
}

test "an index at another pace or reach refuses a result" {
  index = index_of(noisy_chart, each(Pace.turns(reach: 0), Pace.turns(reach: 3), Pace.held()))
  expect index.point_positions(head_and_shoulders()) fails _
}

test "an index that lacks a result's sequence refuses it" {
  index = PacedIndex<Int>.new([], Pace.turns(reach: 2))
  expect index.point_positions(head_and_shoulders()) fails _
}

test "an index that lacks a result's points refuses it" {
  index = index_of(noisy_chart[..12], Pace.turns(reach: 2))
  expect index.point_positions(head_and_shoulders()) fails _
}
