// Reduces a sequence to points, so that a shape can be found however long its parts last.

// How to reduce a sequence.
pub type Pace {}

// For tunes. Each run of equal neighboring values is one point.
pub fn Pace.held() -> Pace { Pace {} }

// Two positions in a sequence, which both hold the point's value.
pub data Point { first: Size, last: Size }

pub fn reduce<T: Ordered>(values: [T], _pace: Pace) -> List<Point> {
  join_equal(values, List.filled_by(values.size, at => Point { first: at, last: at }))
}

pub fn values_at<T: Copy>(values: [T], points: [Point]) -> List<T> {
  points.map(point => values[point.first])
}

// Makes one point of each run of neighbors that have equal values.
fn join_equal<T: Ordered>(values: [T], points: [Point]) -> List<Point> {
  var runs = List<Point>()
  for point in points {
    if edit runs.last() is some(run) and values[run.first] == values[point.first] {
      run.last = point.last
    } else {
      runs.push(point)
    }
  }

  runs
}
