// Asks one index for the positions of a result that another found.

import updown { ForeignOccurrence, Pace, PacedIndex, PacedOccurrence }
import ./helpers { all_lists, each_pace, noisy_chart, paced_index }
import ./models/paced { paced_model }

fn head_and_shoulders() -> PacedOccurrence {
  index = paced_index(noisy_chart, Pace.turns(reach: 2))
  [found] = index.find([2, 5, 3, 7, 4, 6, 1], :order) else panic("the chart has one")
  found
}

test "a second index of the same prices and reach gives a result's positions" {
  index = paced_index(noisy_chart, Pace.turns(reach: 2))
  expect index.point_positions(head_and_shoulders()) == [0, 4, 7, 11, 15, 18, 22]
}

test "an index at another pace or reach refuses a result" {
  index = paced_index(noisy_chart, each(Pace.turns(reach: 0), Pace.turns(reach: 3), Pace.held()))
  expect index.point_positions(head_and_shoulders()) fails :other_pace
}

test "an index that lacks a result's sequence refuses it" {
  index = PacedIndex<Int>.new([], Pace.turns(reach: 2))
  expect index.point_positions(head_and_shoulders()) fails :missing_sequence
}

test "an index that has another pace and lacks the sequence too gives the pace as its reason" {
  found = paced_index([1, 2], Pace.held()).find([1, 2], :order)
  expect found.size == 1
  expect PacedIndex<Int>.new([], Pace.turns(reach: 2)).point_positions(found[0]) fails :other_pace
}

test "an index that lacks a result's points refuses it" {
  index = paced_index(noisy_chart[..12], Pace.turns(reach: 2))
  expect index.point_positions(head_and_shoulders()) fails :other_points
}

test "a result from another pace or reach is refused, even if its points are the same" {
  paces = [Pace.held(), Pace.turns(reach: 0), Pace.turns(reach: 1)]
  (finder, asked) = (paces[each(0..3)], paces[each(0..3)])
  found = paced_index([1, 2], finder).find([1, 2], :order)[0]
  if asked == finder {
    expect paced_index([1, 2], asked).point_positions(found) == [0, 1]
  } else {
    expect paced_index([1, 2], asked).point_positions(found) fails :other_pace
  }
}

test "a result from other data is accepted if it happens to fit" {
  found = paced_index([1, 2, 3, 4], Pace.turns()).find([1, 2], :order)[0]
  expect paced_index([4, 1, 3, 2], Pace.turns()).point_positions(found) == [0, 1, 2, 3]
}

test "a start and a last position are accepted just if they're those of points, in order" {
  set_time_limit(120s)
  pace = each_pace()
  for values in all_lists(each(0..=5), 3) {
    index = paced_index(values, pace.real())
    points = paced_model([values], pace, [0], [:order], false).map(((point, _)) => point)
    for start in 0..=values.size {
      for last in 0..=values.size {
        asked = PacedOccurrence { sequence: 0, start, last, pace: index.pace, mode: :order }
        inside = points.filter(point => start <= point.start and point.last <= last)
        if inside.first()?.start == start and inside.last()?.last == last {
          expect index.point_positions(asked) == inside.map(point => point.start)
        } else {
          expect index.point_positions(asked) fails :other_points
        }
      }
    }
  }
}

test "each refusal says why" {
  expect ForeignOccurrence.all.map(problem => "{problem}") == [
    "the occurrence was found at another pace or reach",
    "the index lacks the occurrence's sequence",
    "the occurrence doesn't run from one of the index's points to another",
  ]
}
