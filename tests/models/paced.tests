// A slow model of a PacedIndex's searches, which reduces each sequence as README.md describes. It
// shares no logic with the package, so that one slip can't change both.

import updown { Index, Mode, Outlier, Pace, PacedOccurrence, Reach }
import ./plain { model }

pub type ModelPace = held | turns(Reach)

pub fn ModelPace.real(self) -> Pace {
  match self {
    :held => Pace.held()
    :turns(reach) => Pace.turns(reach)
  }
}

data Point { value: Int, first: Size, last: Size }

fn join(points: [Point]) -> List<Point> {
  points
    .chunks_by(point => point.value)
    .map(run => Point { ..run[0], last: run[run.size - 1].last })
}

// A point that isn't a wiggle, and so is a high or else a low.
data Extreme { point: Point, is_high: Bool }

fn best_of_each_row(left: [Extreme]) -> List<Point> {
  var kept = List<Point>()
  for row in left.chunks_by(each => each.is_high) {
    values = row.map(each => each.point.value)
    best = if row[0].is_high { values.max() } else { values.min() }
    for each in row {
      is_at_an_end = each == left[0] or each == left[left.size - 1]
      if is_at_an_end or each.point.value == best { kept.push(each.point) }
    }
  }

  kept
}

fn reduce(values: [Int], pace: ModelPace) -> List<Point> {
  held = join(List.filled_by(values.size, at => Point { value: values[at], first: at, last: at }))
  :turns(reach) = pace else return held

  var left = List<Extreme>()
  for at, point in held {
    var has_higher = false, has_lower = false
    for other_at, other in held {
      if (other_at - at).abs() > reach { continue }
      if other.value > point.value { has_higher = true }
      if other.value < point.value { has_lower = true }
    }

    if not (has_higher and has_lower) { left.push(Extreme { point, is_high: not has_higher }) }
  }

  joined = join(if reach > 0 { best_of_each_row(left) } else { left.map(each => each.point) })
  var turns = List<Point>()
  for at, point in joined {
    neighbors = [joined.get(at - 1), joined.get(at + 1)].filter_map(other => other?.value)
    if neighbors.all(value => value < point.value) or neighbors.all(value => value > point.value) {
      turns.push(point)
    }
  }

  turns
}

// An occurrence, and the first position of each of its points.
pub type Marked = (PacedOccurrence, List<Size>)

pub fn paced_model(
  sequences: [List<Int>],
  pace: ModelPace,
  example: [Int],
  modes: [Mode],
  allow_outlier: Bool,
) -> List<Marked> {
  points = sequences.map(values => reduce(values, pace))
  index = Index<Int>.new(points.map(each => each.map(point => point.value)))
  shape = reduce(example, if pace is :held { :held } else { :turns(0) }).map(point => point.value)
  model(index, shape, modes, allow_outlier).map(found => {
    matched = points[found.sequence][found.start..found.start + shape.size]
    offsets = matched.map(point => Size(point.first - matched[0].first))
    occurrence = PacedOccurrence {
      sequence: found.sequence,
      start: matched[0].first,
      last: matched[shape.size - 1].last,
      pace: pace.real(),
      mode: found.mode,
      outlier: found.outlier.map(blamed => Outlier {
        offset: offsets[blamed.offset],
        other_offset: blamed.other_offset.map(other => offsets[other]),
      }),
    }

    (occurrence, matched.map(point => point.first))
  })
}
