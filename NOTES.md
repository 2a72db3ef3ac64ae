# Notes

## Open questions about the spec
None.

## Rules that must always hold
1. Every occurrence is found, once, even if it overlaps another.
2. Whatever is returned really matches in the mode that it names, and lies inside one sequence. In
   order mode, that means that equal values match only equal values. Intervals are exact, however
   large the integers are.
3. A strictly increasing transformation of the values never changes the direction or order matches.
4. The position that's blamed is the offending one: the stretch matches apart from it, and doesn't
   match as it stands.
5. A stricter occurrence is never ranked after a looser one, and those that tie are in order of
   sequence and then start.
6. A search verifies only the stretches that the index can't rule out, and a lookup never proposes a
   place whose sequence ends before the steps that it looks up.
7. At any pace and reach, the rules above hold of points in place of values. Every position is in the
   caller's own sequence, and points at a value that matched or is to blame, and never at a missing
   one.
8. At either pace, repeating a value in place, in a sequence or the example, changes only the
   positions in the results. At turns with a reach of 0, so does inserting a value that lies between
   its two neighbors.
9. A NaN is refused unless the caller allows missing values. Then the shapes that are found, their
   modes, their ranking and the points that are blamed are the same as if the caller had filled each
   gap with the last known value before it, or at the start of a sequence with the first.
10. At turns, apart from a sequence's first and last points, no point is a peak if something within
    its reach is higher, or a valley if something is lower.
11. `point_positions` refuses an occurrence that its index couldn't have found, by a failure and never
    by a panic. It accepts every one that the index did find.
12. A program pays nothing for an option that it doesn't choose. Paces cost it no time, memory or
    code, and missing values cost it no time or code.
13. At any pace or none, a program with no claims of its own can be released with any ordered type,
    and one that says `must not panic` can be released with integers and floats.

## Other rules
- An outlier is one wrong *value* in every mode, and not one wrong step. So among directions, the two
  steps that touch it may both differ, but some value in its place has to mend them. For the example
  1 2 3 4, the stretch 5 9 7 8 has an outlier, and 5 6 1 2 doesn't match.
- An example of one value matches at every position. At a pace, one that reduces to a single point
  matches at every point.
- A float's two zeros are equal, and its infinities are ordinary values.
- An outlier's replacement needn't be of the values' type. Between 3 and 4 there's taken to be room
  for another value, or doubling every value would change the matches. It may be out of the type's
  range too, so among u8s, 250 255 0 has the intervals of 0 5 10 but for its last value.
- Each stretch is returned under its best rank. So one that has the exact directions, and the
  intervals but for one value, is an exact `:directions` match when that mode is asked for.
- A point that's joined across dropped ones covers their positions, so only its first and last
  positions are sure to hold its value.
- The first and last points that are left after the wiggles count in their row of highs or lows, so
  they can outdo the others, though they're never dropped themselves.
- Points are settled before matching. An outlier's replacement may equal its neighbor, or not be a
  turn, and it's still one point.
- A value is taken for a NaN if it isn't equal to itself. So a tuple, list or record that holds a NaN
  is missing, or refused, as a whole.
