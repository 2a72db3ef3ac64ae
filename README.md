# updown: Same Ups and Downs

A Stet package that finds the stretches of any ordered values that rise and fall as a short example
does, such as a melody in another key or a price pattern at another scale.

Add it to your project with `stet add DIR scope/updown`, where DIR is this folder.

```stet
import scope/updown { Index }

fn main() {
  // Index the sequences once, and search them as often as you like.
  melodies = Index<Int>.new([[67, 69, 71, 72], [60, 64, 67, 72], [62, 64, 61, 67]])

  for found in melodies.find_with_intervals([60, 62, 64, 65], :order, allow_outlier: true) {
    exception = if found.outlier is some(outlier) { ", but for note {outlier.offset}" } else { "" }
    Console.print("melody {found.sequence} has the same {found.mode.name}{exception}")
  }

  // Any ordered type will do, if you don't need intervals.
  prices = Index<F64>.new([[9.5, 11.2, 10.1, 14.8, 10.4]])
  for found in prices.find([1.0, 3.0, 2.0], :directions) {
    Console.print("the prices have the same {found.mode.name} from day {found.start}")
  }
}
```
```text
melody 0 has the same intervals
melody 1 has the same order
melody 2 has the same intervals, but for note 2
the prices have the same order from day 0
the prices have the same order from day 2
```

demo/main.stet is a longer example. Build it with `stet build demo/main.stet -o tmp/demo`.

## Calls

| Call | What it does |
|-|-|
| `Index<T>.new(sequences)` | Indexes a list of sequences, which you can read back as `index.sequences`. It fails on a NaN, and says where that is. |
| `index.find(example, mode, allow_outlier: false)` | Searches by `:directions` or `:order`. |
| `index.find_with_intervals(example, mode: :intervals, allow_outlier: false)` | Searches integers of up to 64 bits, in any of the three modes, and ranks exact intervals first. |

A search fails if the example is empty or holds a NaN. Positions count from 0.

`find_with_intervals` takes Int, i8 to i32, u8 to u64 and their ranges, such as
`u8 where it <= 127`. Convert a distinct type first, and for a Decimal use its `units`.

| Mode | A stretch matches if | For the example 1 3 2 |
|-|-|-|
| `:directions` | each step goes up, goes down or stays level as the example's does | 5 9 0 |
| `:order` | any two values compare as the example's do, ties included | 5 90 7 |
| `:intervals` | it's the example with one integer added to every value | 5 7 6 |

Each `Occurrence` has its `sequence` and `start`, the strictest `mode` that it matches in, and an
`outlier` if it needs one. Exact matches come first, from the strictest mode to the loosest, and then
those with an outlier, in the same way. Ties are in order of sequence and start.

An **outlier** is one value that keeps a stretch from matching. Its `offset` counts from the start of
the stretch, so the value is `index.sequences[found.sequence][found.start + outlier.offset]`. If
either of two values could be blamed, as when they've changed places, `other_offset` names the later.

## Speed

The index sorts every position by the directions of its next 16 steps. A search looks up the
example's directions, and those that an outlier could leave, and verifies just those candidates. So
its time grows with the number of candidates times the example's length, and a very short example or
very repetitive data costs the most.

bench/main.stet measured these on ten million Ints in random walks. Indexing took 0.85 s. The index
keeps 24 bytes for each value, besides the value, and the whole run peaked at 590 MB.

| Values in the example | Order | Order with an outlier |
|-:|-:|-:|
| 5 | 8 ms | 420 ms |
| 8 | 0.6 ms | 74 ms |
| 12 | 0.01 ms | 5 ms |

## What's proved

These are proved for searches of Int, i8 to i32 and u8 to u64 in every mode, and of F32 and F64 by
directions or order. rules.stet defines a match, and proved.stet names the types.

- Every stretch that matches is returned exactly once, including ones that overlap and, if it's
  allowed, ones with an outlier.
- Whatever is returned lies inside one sequence, and matches in the mode that it names and in no
  stricter way that the call looks for.
- An outlier is named only if the stretch needs one. The stretch matches in the mode that it names
  once that position is left out, and every position for which that's so is named. One that would
  only mend a looser mode isn't.
- No occurrence is ranked before a stricter one, and those that tie are in order of sequence and
  start.
- Nothing is refused but a NaN or an empty example, and no call panics or runs forever. A failure for
  a NaN holds the position of the first.
- A search verifies only the stretches whose first 16 steps have the example's directions. If an
  outlier is allowed, one of those steps or two adjacent ones may differ. A lookup never proposes a
  place that's too near the end of its sequence to have those steps.

So are these laws, in laws.stet.

- A strictly increasing transformation of the sequences, the example or both never changes the list
  that `find` returns: it has the same occurrences, modes and outliers, in the same order. That's
  proved within each type, and between Int and F64. A formula that rounds two different floats to
  the same one isn't strictly increasing.
- By directions or order, `find_with_intervals` returns the same stretches as `find`, and the same
  ones need an outlier. So a transformation doesn't change those either, though it can change their
  modes, their ranks and the positions that are blamed.
- In order mode, equal values match only equal values, apart from an outlier.
- Intervals are exact, however large the integers are.

These are proved for Int, in every mode, in outliers.stet.

- If another Int at one position would make a stretch match, it matches with that position left out.
- If it matches with a position left out, some number there would make it match. That may have to lie
  between two integers, or outside Int's range.

## What's only tested

- The wording of each failure.
- That a search verifies each candidate just once, and that a lookup doesn't scan the index. No limit
  on time or memory is proved.
- Searches of other types: text, decimals, tuples, lists, records and ranged integers.
  test/importer.sh also checks that a program which searches those can be released.

Whole results are also compared with a slow model: on every short pattern, on generated and long
ones, across each integer type's range, and on floats that are very close or very large.

One thing is checked at run time: if you give `find` a variable of type `Mode`, your call panics when
that holds `:intervals`. Use the type `RelativeMode` to rule it out. `RelativeMode.of(mode)` converts
a mode that a user chose, and is none for `:intervals`.
