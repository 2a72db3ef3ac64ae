// Reduces a sequence to points, so that a shape can be found however long its parts last.

import ./direction { is_turn }

// How to reduce a sequence.
pub type Pace { keeps_only_turns: Bool }

// For tunes. Each run of equal neighboring values is one point.
pub fn Pace.held() -> Pace { Pace { keeps_only_turns: false } }

// For prices. Of the held points, it keeps the first, the last, the peaks and the valleys.
pub fn Pace.turns() -> Pace { Pace { keeps_only_turns: true } }

// Two positions in a sequence, which both hold the point's value.
pub data Point { first: Size, last: Size }

pub fn reduce<T: Ordered + Copy>(values: [T], pace: Pace) -> List<Point> {
  held = join_equal(values, List.filled_by(values.size, at => Point { first: at, last: at }))
  if pace.keeps_only_turns { turning_points(values, held) } else { held }
}

pub fn values_at<T: Copy>(values: [T], points: [Point]) -> List<T> {
  points.map(point => values[point.first])
}

// Makes one point of each run of neighbors that have equal values.
fn join_equal<T: Ordered>(values: [T], points: [Point]) -> List<Point> {
  var runs = List<Point>()
  for point in points {
    if edit runs.last() is some(run) and values[run.first] == values[point.first] {
      run.last = point.last
    } else {
      runs.push(point)
    }
  }

  runs
}

// Keeps the first point, the last, the peaks and the valleys.
fn turning_points<T: Ordered + Copy>(values: [T], points: [Point]) -> List<Point> {
  heights = values_at(values, points)
  keep_where(points, at => at == 0 or at == points.size - 1 or is_turn(heights, at))
}

fn keep_where(points: [Point], keeps: fn(Size) -> Bool) -> List<Point> {
  var kept = List<Point>()
  for at, point in points {
    if keeps(at) { kept.push(point) }
  }

  kept
}
