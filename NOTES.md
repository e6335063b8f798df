# Notes

## Open questions for the owner

The spec is silent on these. Each says what the service does until someone decides otherwise.

1. **What is "simultaneous"?** Time moves in whole minutes, and every cord owes one reading for
   each. A time that isn't a whole minute is refused, and no reading is carried forward. Meters
   that report less often would leave most minutes unknown.
2. **Do meters measure each cord?** They're taken to. A single figure for a rack would need a guess
   at how it splits, and a breaker's load would no longer be exact.
3. **Which wiring does a recommendation answer to?** All of them: the wiring in place at each minute
   replayed, today's, and each one that's already dated in the future. So a breaker that was
   upgraded during the window still counts at its old rating for the minutes before.
4. **How much of a rating may be used?** All of it: a load equal to the rating isn't an overload.
   A site that keeps to 80% should post the derated figure.
5. **Should a replay follow a trip?** It doesn't. One component is removed, and a breaker that this
   overloads is reported, but isn't removed in turn.

## Rules that must always hold

1. A breaker's load is the exact sum of what it fed at that minute, under the wiring then in place.
2. A missing reading is never treated as zero.
3. No single failure is worse for a breaker than the one reported as its worst.
4. A rack is recommended only if the new server keeps its power, and overloads nothing that feeds
   it, in every single failure replayed.
5. At every date, the wiring is at most two trees, with no loop and nothing fed from a breaker that
   isn't there.
6. A reading or a change that was acknowledged is never lost or silently replaced.
7. Only meters post readings, only electricians change the wiring, and strangers see nothing.
