# updown: Same Ups and Downs

This is a Stet package for finding a shape in sequences of values. You give it your sequences and a
short example, and it returns every stretch that rises and falls as the example does, whatever the
values are. So it finds a melody in another key, or a price pattern at another scale. It can also
forgive one wrong value, and find a shape whose parts last longer than the example's.

## A first search

Make a program and add the package to it. Here DIR is the folder that this file is in.

```sh
stet new tunes tool empty
cd tunes
stet add DIR scope/updown
```

Put this in src/main.stet, and run it with `stet run`. It prints the lines that follow it.

```stet
import scope/updown { Index }

fn main() {
  // Index the sequences once, and search them as often as you like.
  melodies = Index<Int>.new([[67, 69, 71, 72], [60, 64, 67, 72], [62, 64, 61, 67]])

  for found in melodies.find_with_intervals([60, 62, 64, 65], :order, allow_outlier: true) {
    exception = if found.outlier is some(outlier) { ", but for note {outlier.offset}" } else { "" }
    Console.print("melody {found.sequence} has the same {found.mode.name}{exception}")
  }

  // Any ordered type will do, if you don't need intervals.
  prices = Index<F64>.new([[9.5, 11.2, 10.1, 14.8, 10.4]])
  for found in prices.find([1.0, 3.0, 2.0], :directions) {
    Console.print("the prices have the same {found.mode.name} from day {found.start}")
  }
}
```
```text
melody 0 has the same intervals
melody 1 has the same order
melody 2 has the same intervals, but for note 2
the prices have the same order from day 0
the prices have the same order from day 2
```

demo/main.stet is a longer example, which `stet run demo/main.stet` runs from this folder.

## Searching an index

| Call | What it does |
|-|-|
| `Index<T>.new(sequences)` | Indexes a list of sequences, which you can read back as `index.sequences`. It fails on a NaN, and says where that is. |
| `index.find(example, mode, allow_outlier: false)` | Searches by `:directions` or `:order`. It never looks at intervals, even to rank the results. |
| `index.find_with_intervals(example, mode: :intervals, allow_outlier: false)` | Searches integers of up to 64 bits, in any of the three modes, and ranks exact intervals first. |

A search fails if the example is empty or holds a NaN. Positions count from 0.

`find_with_intervals` takes Int, i8 to i32, u8 to u64 and their ranges, such as
`u8 where it <= 127`. Convert a distinct type first, and for a Decimal use its `units`.

To call it from a generic function, with or without a pace, import the trait `Integer`. You can't give
that trait to any other type.

```stet
fn count_transpositions<T: Integer>(index: Index<T>, example: [T]) -> Size {
  index.find_with_intervals(example).size
}
```

| Mode | A stretch matches if | For the example 1 3 2 |
|-|-|-|
| `:directions` | each step goes up, goes down or stays level as the example's does | 5 9 0 |
| `:order` | any two values compare as the example's do, ties included | 5 90 7 |
| `:intervals` | it's the example with one integer added to every value | 5 7 6 |

Each `Occurrence` has its `sequence` and `start`, the strictest `mode` that it matches in, and an
`outlier` if it needs one. Exact matches come first, from the strictest mode to the loosest, and then
those with an outlier, in the same way. Ties are in order of sequence and start.

An **outlier** is one value that keeps a stretch from matching. Its `offset` counts from the start of
the stretch, so the value is `index.sequences[found.sequence][found.start + outlier.offset]`. If
either of two values could be blamed, as when they've changed places, `other_offset` names the later.

## At any pace

An `Index` only finds stretches that are exactly as long as the example. A `PacedIndex` first reduces
each sequence to **points**, so that a note may be held, or a price may take any time to rise.

```stet
import scope/updown { Pace, PacedIndex }

fn main() {
  tunes = PacedIndex<Int>.new([[55, 67, 67, 69, 71, 71, 71, 60]], Pace.held())
  for found in tunes.find_with_intervals([60, 62, 62, 64]) {
    Console.print("the tune is sung from note {found.start} to note {found.last}")
  }

  prices: List<F64> = [
    20.0, 30.0, 28.0, 40.0, 50.0, 44.0, 37.0, 30.0, 45.0, 43.0, 58.0, 70.0,
    60.0, 62.0, 50.0, 40.0, 47.0, 54.0, 60.0, 45.0, 47.0, 25.0, 10.0,
  ]

  charts = PacedIndex<F64>.new([prices], Pace.turns(reach: 2))
  for found in charts.find([2.0, 5.0, 3.0, 7.0, 4.0, 6.0, 1.0], :order) {
    days = charts.point_positions(found)
    Console.print("the head is on day {days[3]}, and the shoulders on {days[1]} and {days[5]}")
  }
}
```
```text
the tune is sung from note 1 to note 6
the head is on day 11, and the shoulders on 4 and 18
```

There are two paces. **`Pace.held()`** is for tunes, and makes one point of each run of equal
neighboring values.

**`Pace.turns(reach)`** is for prices, and keeps their peaks and valleys. Its reach says how far to look
on each side of a point for noise, and is 0 if you leave it out. It starts from the held points, and
then takes these steps.

1. It drops each **wiggle**, which is a point that has both a higher and a lower one within the reach.
2. With a reach above 0, each point that's left is a high, with none higher within the reach, or a
   low, with none lower. Of several highs in a row it keeps only the highest, and of several lows only
   the lowest, along with any that tie. The first and last points that are left always stay.
3. It joins neighbors that are equal.
4. It keeps the first point, the last, the peaks and the valleys.

The example is reduced at the same pace, but always with a reach of 0, so draw it without noise. Its
points are matched against consecutive points of one sequence, with the same modes, outliers, ranking
and failures as above. An outlier is one point, so a wrong note counts once however long it's held.

| Call | What it does |
|-|-|
| `PacedIndex<T>.new(sequences, pace, allow_missing: false)` | Indexes the sequences' points. `index.sequences` reads back as it was given. It takes the same types as `Index`, though generic code has to ask for `T: Ordered + Owned + Copy`. |
| `index.find(…)`, `index.find_with_intervals(…)` | Take the same arguments as above, and return a `PacedOccurrence` for each match. |
| `index.point_positions(found)` | Returns the first position of each point of an occurrence. It fails if this index couldn't have found it. |

Every position is in your own sequence. A `PacedOccurrence` has an `Occurrence`'s fields, where `start`
is its first point's first position. It also has `last`, which is its last point's last position, and
the `pace` that it was found at. An outlier's offsets count from `start` to the blamed point's first
position.

`point_positions` fails with a `ForeignOccurrence` in these cases, and accepts any other. So **a result
from other data which happens to fit can't be told apart,** and gets this index's positions.

| Failure | The occurrence |
|-|-|
| `:other_pace` | was found at another pace or reach |
| `:missing_sequence` | is in a sequence that this index lacks |
| `:other_points` | doesn't run from the first position of one of that sequence's points to the last position of the same or a later one |

### Choosing a reach

A reach is a length and not a height, and may be any Int from 0 up. It's counted in held points, on
each side, so a flat spell counts once. Apart from a sequence's first and last points, a point is a
peak only if nothing within the reach is higher, and a valley only if nothing is lower.

- **Use 0 for clean data.** A reach of 1 gives the same points.
- **Make it as long as a wiggle lasts,** from where the price turns back until it passes that level
  again. A dip of one day that's made up on the next, as in 30 28 40, needs 2. A dip that's lower
  than everything within the reach isn't a wiggle, and may stay as a valley.
- **Keep it no longer than the shortest leg that you want to find.** Beyond that, a shoulder may be
  dropped because the slope of the head is within its reach. The chart above, whose shortest leg is 3
  days, is found with a reach of 2 to 4. With less the wiggles are in the way, and with more only the
  head and the two ends are left.
- **To see the points that a reach leaves,** search for an example of one value, which matches at each
  of them. To find shapes of very different lengths, make an index for each of several reaches.

### Missing values

A NaN in a sequence is refused, unless you index at a pace with `allow_missing: true`. Then it's a
missing value, such as a holiday or a breath.

```stet
import scope/updown { Pace, PacedIndex }

fn main() {
  missing = 0.0 / 0.0  // This is a NaN.
  prices: List<F64> = [10.0, 12.0, 15.0, missing, 13.0, 16.0, 20.0, 17.0, 14.0, 17.0, 11.0, 9.0]

  charts = PacedIndex<F64>.new([prices], Pace.turns(), allow_missing: true)
  for found in charts.find([2.0, 5.0, 3.0, 7.0, 4.0, 6.0, 1.0], :order) {
    days = charts.point_positions(found)
    Console.print("the head is on day {days[3]}, and the shoulders on {days[1]} and {days[5]}")
  }
}
```
```text
the head is on day 6, and the shoulders on 2 and 9
```

- **It matches as a repeat** of the last known value before it, or at the start of a sequence, of the
  first. So a gap of any length makes no point, and uses up neither the reach nor the outlier. A
  sequence with no known value has no points.
- **It keeps its position,** and `index.sequences` reads back with its NaNs.
- **Results point only at known values.** A point runs from its first known value to its last, so a
  result may have a gap inside it but not at either end. In NaN 1 2 NaN, the example 1 2 is found from
  position 1 to 2.
- An infinity isn't missing, and a NaN in the example is still refused.

## Limits

### What a search at a pace can miss

- **A wrong value that joins its neighbor, splits a run or removes a turn isn't one outlier,** since it
  changes how many points there are. Held, 60 62 62 65 67 doesn't match the example 60 62 64 65 67,
  even with an outlier allowed. At turns, 2 5 3 0 4 6 1 doesn't match 2 5 3 7 4 6 1. An `Index` finds
  both.
- **A reach can drop a sequence's first values and its latest ones.** With a reach of 2, the points of
  10 20 30 40 50 40 30 20 25 22 are at 0, 4 and 7, so the last two days are in no result. The first
  point of 25 27 22 30 40 50 40 30 is at 2.
- **With a reach, an excerpt of noisy data seldom finds itself,** because an example keeps its wiggles.
  Use the values of the excerpt's points as the example. With a reach of 2, the chart of 23 days above
  doesn't find itself, but 20 50 30 70 40 60 10 finds it.
- **At turns, a leg is taken whole,** from one turn to the next. So an excerpt that's cut in mid-leg
  may not match its source. The excerpt 5 9 3 ends lower than it starts, but in 1 5 9 3 that leg starts
  at the 1, so a search by order doesn't find it. Cut an example at peaks and valleys.

### Mistakes that panic

- **Giving `find` a `Mode` variable that holds `:intervals`** panics. Use the type `RelativeMode` to rule
  it out. `RelativeMode.of(mode)` converts a mode that a user chose, and is none for `:intervals`.
- **Giving a pace a reach from a variable that's negative** panics.
- **Building a held `Pace` by hand, with a reach from a variable,** panics unless that's 0, as in
  `Pace { keeps_only_turns: false, reach }`. Use `Pace.held()` instead.

### Releasing a program

A program with no claims of its own can be released with any ordered type, at a pace or with none.
There are two limits, which are the same for both kinds of index.

- **If your program has any claim,** its release proves this package's claims again for your types.
  That works for numbers, text, lists and arrays of them, frozen values, and tuples and records of
  those. It fails where floats are nested more deeply, as in `List<List<F64>>`, `[[F64; 2]; 2]`,
  `Box<List<F64>>` or a tree of floats.
- **If it says `must not panic`,** it's released for integers and floats. With other types, it may be
  refused.

## Speed

The index sorts every position by the directions of its next 16 steps. A search looks up the
example's directions, and those that an outlier could leave, and verifies just those candidates. So
its time grows with the number of candidates times the example's length, and a very short example or
very repetitive data costs the most.

bench/main.stet measured these on ten million Ints in random walks. Indexing took 0.85 s. The index
keeps 24 bytes for each value, besides the value, and the whole run peaked at 590 MB.

| Values in the example | Order | Order with an outlier |
|-:|-:|-:|
| 5 | 8 ms | 420 ms |
| 8 | 0.6 ms | 74 ms |
| 12 | 0.01 ms | 5 ms |

bench/paces.stet measured these on one random walk of ten million Ints, searching for a head and
shoulders of 7 points. A `PacedIndex` keeps the sequences, and for each point a copy of its value and
40 bytes. The whole run peaked at 880 MB.

| Pace | Indexing | Order | Order with an outlier |
|-|-:|-:|-:|
| Held | 0.7 s | 9 ms | 240 ms |
| Turns | 1.0 s | 42 ms | 79 ms |
| Turns, with a reach of 10 | 0.8 s | 4 ms | 9 ms |

A long reach takes no longer to index than a reach of 2. At turns, the points always rise and fall alternately, so the
index can only rule out about half of them. There a search's time grows with the number of points,
and a longer example doesn't make it faster.

bench/missing.stet indexed ten million floats in about a second at either pace, with none, half or all
of them missing.

## What's proved

Unless a line says otherwise, it's proved for searches of Int, i8 to i32 and u8 to u64 in every mode,
and of F32 and F64 by directions or order. A `PacedIndex` is proved to match points just as an `Index`
matches values, at both paces and every reach, with or without missing values. So where a line speaks
of stretches and their values, it holds of points too.

### What's found, and in what order

- Every stretch that matches is returned exactly once, including ones that overlap and, if it's
  allowed, ones with an outlier.
- Whatever is returned lies inside one sequence, and matches in the mode that it names and in no
  stricter way that the call looks for.
- In order mode, equal values match only equal values, apart from an outlier.
- Intervals are exact, however large the integers are.
- No occurrence is ranked before a stricter one, and those that tie are in order of sequence and
  start.
- By directions or order, `find_with_intervals` returns the same stretches as `find`, and the same
  ones need an outlier.

### Outliers

- An outlier is named only if the stretch needs one. Apart from that value, the stretch matches in the
  mode that it names. Every position that could be blamed in that mode is named, and no other.
- If another value at one position would make a stretch match, it counts as matching apart from that
  one. This is proved only for Int.
- If a stretch matches apart from one position, some number there would make it match. That number may
  have to lie between two integers, or outside Int's range. This too is proved only for Int.

### Points and positions

- Sequences and examples are reduced to just the points that are described above. Points are in order
  and don't overlap, and each has its value at both its first and its last position.
- At turns, apart from a sequence's first and last points, no peak has anything higher within its
  reach, and no valley has anything lower.
- Each start, last position and outlier's offset is that of the right point in your own sequence, and
  so is each of `point_positions`.
- No result starts on a missing value, ends on one or blames one.

### Changes to the data that make no difference

- A strictly increasing transformation of the sequences, the example or both never changes the list
  that `find` returns, at a pace or with none. It has the same occurrences, modes and outliers, in the
  same order. That's proved within each type, and between Int and F64. A formula that rounds two
  different floats to the same one isn't strictly increasing.
- Nor does it change which stretches `find_with_intervals` returns by directions or order, though it
  can change their modes, their ranks and the positions that are blamed.
- At a pace, repeating a value in place doesn't change the points' values, which are all that a search
  compares. At turns with a reach of 0, nor does inserting a value that lies between its two neighbors.
- Across gaps, `find` finds the same shapes as if you had filled the gaps in by hand, with the same
  modes and ranking, and blames the same points. How their positions compare is only tested.

### Failures and work

- Indexing and searching refuse nothing but an empty example or a NaN, and a NaN in a sequence is
  accepted if you allow missing values. A failure for a NaN says where the first one is in what you
  gave.
- `point_positions` refuses just the occurrences that are listed above, for a reason that's true, and
  never one that the same index found.
- No call runs forever, and none panics unless you make one of the three mistakes listed above.
- A search compares a stretch with the example only if their first 16 steps go the same way. If an
  outlier is allowed, one of those steps or two adjacent ones may differ.

## What's only tested

- The wording of each failure is only tested. So is the reason that `point_positions` gives when
  several are true, in the one case of another pace and a missing sequence.
- Tests check that a search verifies each candidate just once, and that a lookup doesn't scan the
  index. No limit on time or memory is proved.
- test/large.sh checks that a long reach or a long gap doesn't slow indexing, on ten million values at
  each pace.
- Tests check that the positions in a result are those that filling the gaps in by hand would give,
  except that one in a gap moves to the nearest known value of its point.
- Tests check that whole results differ only in their positions after a value is repeated or inserted
  in mid-leg. What's proved is that the points' values are the same.
- Searches of text, decimals, tuples, lists, records and ranged integers are only tested.
- Which programs can be released is only tested. The scripts in test/ and slow/ try those types,
  arrays, boxes, frozen values and trees, generic helpers, and `must not panic` for each integer and
  float type.

Whole results are also compared with a slow model: on every short pattern, on generated and long
ones, across each integer type's range, and on floats that are very close or very large. At each pace,
they're compared on generated sequences and random walks, and so are the points of every short one,
both with and without gaps.

## Working on the package

The running code is at the top of this folder, and each function's claims are in its own body.

| Where | What's there |
|-|-|
| updown.stet | This is what callers import. Its parts index.stet and paced_index.stet have the two kinds of index. |
| input_checks.stet, direction_index.stet, matching.stet, grading.stet | A search checks its input, looks up candidates, compares each with the example and grades it, in that order. direction.stet and integer.stet say what a step and an interval are. |
| pace.stet, noise.stet, standing.stet | These reduce a sequence to points. |
| definitions/ | The claims are written in these terms. rules.stet defines a match, pace_rules.stet the points, and guarantees.stet a right list of results. |
| lemmas/ | These are facts about points, which the code's own proofs may cite. |
| laws/ | These are the rules that are proved from the caller's side, with a file for each subject. The running code mustn't import them, or an importer's release might have to prove them again. |
| proved.stet | This names the types that everything is proved for. A new generic law has to be cited there. proofs/ has the long proofs that Stet has saved. |
| tests/ | These tests use the package as its callers do. They share helpers.tests, and the slow models in tests/models/. A module's own tests are beside it, as noise.tests is. |
| test/, slow/ | These scripts release programs that import the package, and run the largest inputs. |
| bench/, demo/ | These are the benchmarks and the longer example. |

Run `stet test --fix` after an edit. Before a change lands, run `stet prove --thorough` and then
`stet test --thorough --scripts`, which includes the scripts in test/.

Those commands leave out slow/, whose scripts take a few minutes each. Run `sh slow/claims.sh` and
`sh slow/no_panic.sh` from this folder whenever you change the running code or its claims, definitions/
or lemmas/, and when you upgrade Stet. Any of those can stop an importer's release, even though the
package's own proofs still pass.
