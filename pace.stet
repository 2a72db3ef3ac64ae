// Reduces a sequence to points, so that a shape can be found however long its parts last.

import ./direction { is_turn }
import ./wiggles { Reach, find_wiggles }

// How to reduce a sequence.
pub type Pace { keeps_only_turns: Bool, reach: Reach = 0 }

// For tunes. Each run of equal neighboring values is one point.
pub fn Pace.held() -> Pace { Pace { keeps_only_turns: false } }

// For prices. Of the held points, it keeps the first, the last, the peaks and the valleys. But
// first it drops each that has both a higher and a lower one within the reach, which is counted in
// held points on either side, and joins the equal neighbors that this leaves.
pub fn Pace.turns(reach: Reach = 0) -> Pace { Pace { keeps_only_turns: true, reach } }

// An example has no noise to ignore, so it's reduced with a reach of 0.
pub fn for_examples(pace: Pace) -> Pace { Pace { ..pace, reach: 0 } }

// Two positions in a sequence, which both hold the point's value.
pub data Point { first: Size, last: Size }

pub fn reduce<T: Ordered + Copy>(values: [T], pace: Pace) -> List<Point> {
  held = join_equal(values, List.filled_by(values.size, at => Point { first: at, last: at }))
  if not pace.keeps_only_turns { return held }
  turning_points(values, join_equal(values, drop_wiggles(values, held, pace.reach)))
}

pub fn values_at<T: Copy>(values: [T], points: [Point]) -> List<T> {
  points.map(point => values[point.first])
}

// Makes one point of each run of neighbors that have equal values.
fn join_equal<T: Ordered>(values: [T], points: [Point]) -> List<Point> {
  var runs = List<Point>()
  for point in points {
    if edit runs.last() is some(run) and values[run.first] == values[point.first] {
      run.last = point.last
    } else {
      runs.push(point)
    }
  }

  runs
}

fn drop_wiggles<T: Ordered + Copy>(values: [T], points: [Point], reach: Reach) -> List<Point> {
  is_wiggle = find_wiggles(values_at(values, points), reach)
  keep_where(points, at => not is_wiggle[at])
}

// Keeps the first point, the last, the peaks and the valleys.
fn turning_points<T: Ordered + Copy>(values: [T], points: [Point]) -> List<Point> {
  heights = values_at(values, points)
  keep_where(points, at => at == 0 or at == points.size - 1 or is_turn(heights, at))
}

fn keep_where(points: [Point], keeps: fn(Size) -> Bool) -> List<Point> {
  var kept = List<Point>()
  for at, point in points {
    if keeps(at) { kept.push(point) }
  }

  kept
}
