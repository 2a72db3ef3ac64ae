# Notes

## Open questions about the spec
- **What is one exception when only directions are matched?** It's taken to be one wrong *value*, as
  in the other modes, and not one wrong step. So the two steps that touch it may both differ, but
  some value in its place has to mend them. For the example 1 2 3 4, the stretch 5 9 7 8 has an
  outlier, and 5 6 1 2 doesn't match, since no single value would make it rise throughout.
- **Should an order search rank a transposition first?** An increasing transformation must never
  change direction or order matches, and it can turn a transposition into a mere order match. So
  `find` never looks at intervals, and `find_with_intervals` is there for a caller who wants that.
- **Which is stricter, an exact match in a loose mode or a strict one with an outlier?** The exact
  one, so that allowing an outlier only adds to the end of the results.
- **Should giving `find` a `Mode` be a compile error?** Today it compiles and releases, and the
  caller panics if the mode is `:intervals`, as in `for mode in Mode.all { index.find(example, mode) }`.
  Making `RelativeMode` a separate type would rule that out, but would break the callers who pass a
  `Mode` safely, or give one `RelativeMode` to both searches.
- **Should callers' own integer types have intervals?** Today a `distinct u8`, a Decimal or an i128
  is refused at compile time, and callers can't write generic code over `find_with_intervals`, since
  they can't name the `Integer` trait. Exporting it would let them write that code, and add their
  distinct types, but then exact intervals would depend on their code too.

## Rules that must always hold
1. Every occurrence is found, once, even if it overlaps another.
2. Whatever is returned really matches in the mode that it names, and lies inside one sequence.
3. A strictly increasing transformation of the values never changes the direction or order matches.
4. In order mode, equal values match only equal values.
5. The position that's blamed is the offending one: the stretch matches apart from it, and doesn't
   match as it stands.
6. A stricter occurrence is never ranked after a looser one, and those that tie are in order of
   sequence and then start.
7. Intervals are exact, however large the integers are.
8. A search verifies only the stretches that the index can't rule out, and a lookup never proposes a
   place whose sequence ends before the steps that it looks up.

## Other rules
- An example of one value matches at every position.
- A float's two zeros are equal, and its infinities are ordinary values.
- An outlier's replacement needn't be of the values' type. Between 3 and 4 there's taken to be room
  for another value, or doubling every value would change the matches. It may be out of the type's
  range too, so among u8s, 250 255 0 has the intervals of 0 5 10 but for its last value.
- Each stretch is returned once, under its best rank. So one that has the exact directions, and the
  intervals but for one value, is an exact `:directions` match when that mode is asked for.
