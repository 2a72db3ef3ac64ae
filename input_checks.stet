// Refuses the sequences and examples that can't be searched, and says where the first fault is.

import ./definitions/guarantees { is_first_unordered_in, is_good_example, is_wrong_with }
import ./definitions/rules { is_ordered }
import ./updown { BadExample, UnorderedValue }

internal fn check_sequences<T: Ordered>(sequences: [List<T>]) {
  claim succeeds == every values in sequences { is_ordered(values) }
  claim if fails UnorderedValue { sequence, position } {
    is_first_unordered_in(sequences, sequence, position)
  }

  for sequence, values in sequences {
    if find_unordered(values) is some(position) { fail UnorderedValue { sequence, position } }
  }
}

internal fn check_example<T: Ordered>(example: [T]) {
  claim succeeds == is_good_example(example)
  claim if fails problem { is_wrong_with(example, problem) }

  if example.is_empty() { fail BadExample.empty }
  if find_unordered(example) is some(position) { fail BadExample.unordered_value(position) }
}

fn find_unordered<T: Ordered>(values: [T]) -> Size? { values.find_where(value => value != value) }
