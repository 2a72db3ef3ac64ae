// What it means to match, in the plainest terms. The claims are written in these definitions, which
// are never compiled. In each, the stretch is as long as the example, and left_out is an offset
// that isn't compared.

import ../integer { Integer }

// There's no NaN among the values.
pub spec fn is_ordered<T: Exact + Ordered>(values: [T]) -> Bool {
  every value in values { value == value }
}

pub spec fn compares_alike<T: Exact + Ordered>(example: [T], stretch: [T], i: Int, j: Int) -> Bool {
  (stretch[i] < stretch[j]) == (example[i] < example[j])
    and (stretch[i] == stretch[j]) == (example[i] == example[j])
    and (stretch[i] > stretch[j]) == (example[i] > example[j])
}

pub spec fn same_order<T: Exact + Ordered>(example: [T], stretch: [T], left_out: Size?) -> Bool {
  every i in 0..example.size {
    every j in 0..example.size {
      left_out == i or left_out == j or compares_alike(example, stretch, i, j)
    }
  }
}

// The step across a gap counts too, unless the example has a peak or a valley there.
pub spec fn same_directions<T: Exact + Ordered>(
  example: [T],
  stretch: [T],
  left_out: Size?,
) -> Bool {
  (every i in 1..example.size {
    left_out == i - 1 or left_out == i or compares_alike(example, stretch, i - 1, i)
  })
    and if left_out is some(gap) and 0 < gap < example.size - 1 {
      (example[gap - 1] < example[gap] and example[gap + 1] < example[gap])
        or (example[gap] < example[gap - 1] and example[gap] < example[gap + 1])
        or compares_alike(example, stretch, gap - 1, gap + 1)
    }
}

// Only such a stretch is worth verifying. Its first 16 steps go the example's way, apart from the
// two that touch one value if an outlier is allowed.
pub spec fn is_promising<T: Exact + Ordered>(
  example: [T],
  stretch: [T],
  allow_outlier: Bool,
) -> Bool {
  starts_alike(example, stretch, none)
    or (allow_outlier and any offset in 0..example.size { starts_alike(example, stretch, offset) })
}

pub spec fn starts_alike<T: Exact + Ordered>(example: [T], stretch: [T], left_out: Size?) -> Bool {
  every i in 1..example.size {
    i > 16 or left_out == i - 1 or left_out == i or compares_alike(example, stretch, i - 1, i)
  }
}

pub spec fn same_distance<T: Integer>(example: [T], stretch: [T], i: Int, j: Int) -> Bool {
  stretch[j].number() - stretch[i].number() == example[j].number() - example[i].number()
}

pub spec fn same_intervals<T: Integer>(example: [T], stretch: [T], left_out: Size?) -> Bool {
  every i in 0..example.size {
    every j in 0..example.size {
      left_out == i or left_out == j or same_distance(example, stretch, i, j)
    }
  }
}

// This is why the index of directions serves a search for intervals too.
pub proof fn intervals_imply_order<T: Integer>(example: [T], stretch: [T], left_out: Size?) {
  require stretch.size == example.size, same_intervals(example, stretch, left_out)

  about same_intervals(example, stretch, left_out)
  claim same_order(example, stretch, left_out)

  // Equal intervals have the same sign, and the sign says how the two values compare.
  prove every i in 0..example.size {
    every j in 0..example.size {
      if same_distance(example, stretch, i, j) { compares_alike(example, stretch, i, j) }
    }
  } by {
    // It's interval_to that claims what the sign means.
    prove stretch[i].interval_to(stretch[j]) == example[i].interval_to(example[j])
  }
}
