# Reviews

## 2027-01-08, at 7140895

One bug was found, which stops a release. No search gave a wrong answer.

### Bug: a program that searches lists of floats at a pace can't be released

**Input.** Make a project with `stet new importer tool empty`, add this package as README.md says, put
this in src/main.stet, and run `stet release`.

```stet
import scope/updown { Pace, PacedIndex }

fn main() {
  low: List<F64> = [1.0]
  high: List<F64> = [2.0]
  index = PacedIndex<List<F64>>.new([[low, high]], Pace.held())
  Console.print("{index.find([low, high], :order).size}")
}
```

**The right answer** is a release that prints 1. README.md says that a `PacedIndex` "takes the same
types as `Index`", and names lists among them. NOTES.md has a rule for a list that holds a NaN. The
same program with `Index<List<F64>>` is released, and prints 1.

**What it did.** No release is built, with an empty cache or a warm one. The message blames the
package's own claims. `stet build` does work, and its program prints 1.

| Element type | With `PacedIndex`, the release fails with |
|-|-|
| `List<F64>`, `[F64; 2]` | `the claim at deps/scope.updown/wiggles.stet:14 isn't proved` |
| `Frozen<Text>`, `Frozen<List<Int>>` | `the claim at deps/scope.updown/paced_index.stet:29 isn't proved` |

All four can be released with `Index`. `List<F64>` fails at turns with `allow_missing: true` too. The
first three also fail at 579231d, before missing values were added. These were released at a pace:
`F32`, `F64`, `(F64, F64)`, `Box<F64>`, `[Int; 3]`, `[u8; 4]`, `List<Text>`, `List<(Text, F64)>` and two
records with floats.

### For the owner to decide

These are as README.md, NOTES.md or the types say, but could hurt a user.

1. **`point_positions` accepts an occurrence from another index,** and README.md suggests keeping an
   index for each of several reaches. Find the head and shoulders in its noisy chart with a reach of 2,
   and ask the index with a reach of 0 for the positions. It returns 15 of them and not 7, without
   warning, so `days[3]` puts the head on day 4 and not 11. If that index lacks the sequence, it panics.
2. **A reach can drop the latest prices.** In 10 20 30 40 50 40 30 20 25 22, with a reach of 2, the
   points are at 0, 4 and 7, so no result can include the last two days. Only NOTES.md spells this out.
3. **A result leaves out a gap at its edge.** In NaN 1 2 NaN, the example 1 2 is found from 1 to 2, and
   not 0 to 3. A caller who asks whether a shape lasts until today gets no when today is missing. This
   is the open question in NOTES.md.
4. **A negative reach panics,** if it comes from a variable, as does giving `find` a `Mode` that holds
   `:intervals`. Either could come from a user's settings.
5. **A long example on flat data is slow.** With ten million equal values in an `Index`, an example of
   99 equal values and then a rise took 3.6 s to find nothing by order, and one of 999 took 30 s. The
   first took 17 s by directions with an outlier, which matches everywhere.

### What was tried

- 60,000 generated searches, against a separate model that fills gaps in by hand and finds outliers by
  trying replacements. All agreed on results, ranking, blame, positions and refusals, apart from gaps
  at the edges as in 3 above. They covered every mode, both paces and none, reaches up to the largest
  Int, many ties, planted matches, examples on either side of 16 steps, empty sequences, extreme Ints,
  both zeros, infinities and NaNs. The types were Int, i128, F32, F64, text and durations, and tuples,
  lists, arrays, records and frozen lists that hold floats.
- Ten million values, as ramps, zigzags, sawteeth and long gaps, held and with reaches of 5 and the
  largest Int, and as five million short sequences. Each was indexed in under 1.5 s.
- README.md's three programs and its advice on reaches, which are right, and the demo.

## 2027-01-08, a second review, at e0972b6

No new bug was found. The bug above is still there: its program still can't be released.

### For the owner to decide

Each of these follows the rules that were asked for, or breaks no promise, but could hurt a user. They
are numbered on from those above.

6. **A reach can report a dip as a peak.** The prices 10 20 21 22 15 23 24 25 14 26 27 rise, but for
   two dips of one day. With a reach of 2 or 3, the points are 10, 15, 14 and 27. So the example 1 3 2
   is found by order with its peak on day 4, which is lower than the days on both sides. The points
   are as the rule defines them, but README.md's advice falls short here. It says that a dip of one
   day which is made up on the next needs a reach of 2, and these need 4, since a dip's depth counts
   too. It's rare in a random walk: 21 of 60,824 such results at a reach of 2.
7. **With a reach, a stretch that's cut from the data seldom finds itself,** even if it's cut at peaks
   and valleys as README.md advises, because an example keeps its wiggles. Of 200 excerpts of seven
   points from a random walk, all found their source at a reach of 0, 14 at 2, and none at 5. README.md's
   noisy chart doesn't find itself at 2. README.md does say to draw an example without noise.
8. **A program that says `must not panic` can't be released with a `PacedIndex`,** though README.md
   lists freedom from panics as proved. `stet release` says that `new` and `find` "may panic", at
   pace.stet:58, with or without `--fresh`. The same program with `Index<Int>` is released, and
   README.md's programs are released under `must only panic explicitly`.

   ```stet
   must not panic

   import scope/updown { Pace, PacedIndex }

   fn main() {
     index = PacedIndex<Int>.new([[1, 2]], Pace.held())
     Console.print("{index.find([1, 2], :order).size}")
   }
   ```
9. **At a pace, one wrong value isn't always forgiven.** Held, 60 62 62 65 67 doesn't match the example
   60 62 64 65 67 with an outlier, since the wrong note joins its neighbor. At turns, 2 5 3 0 4 6 1
   doesn't match 2 5 3 7 4 6 1. An `Index` finds both, and blames the wrong value.
10. **A caller's generic function can't call `find_with_intervals`.** The compiler asks for a trait
    that the package doesn't export, so such a helper has to be written for each integer type.

### What was tried

- A library that wraps the package, built for JavaScript and for WebAssembly. Each agreed with a
  separate model on 12,000 generated searches, in every mode and pace, with outliers and gaps. They
  had Ints and u64s around 2^53 and their limits, both zeros, the smallest float, and text that sorts
  differently in UTF-8 and UTF-16. Indexing and searching ten million floats took under 2 s in
  WebAssembly, and 19 to 36 s in JavaScript.
- Releases with both kinds of index for Bool, Char, Moment, a date, distinct types, and floats, text
  and a record that have a `where`. Also an index in a constant, and `must terminate`. All worked.
- `stet release` of the package itself, and `stet prove deps` in an importer. Each passed, in about
  six and a half minutes.
- 2,000 searches of one index from several threads, which agreed with the same searches in turn.
- On ten million values, examples of up to ten million by order (2.2 s at most), searches that return
  over nine million results (4.4 s), and text at turns (4 s). At turns, a search by directions matches
  at every other point, and an example of 2,000 values took 5.6 s.
