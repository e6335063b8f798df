# Notes

## Rules that must always hold

1. A breaker's load is the exact sum of what it fed at that minute, under the wiring then in place.
2. A missing reading is never treated as zero. Nothing shows when an unwired rack misses one, so in
   judging room, every minute counts the highest total of unwired power that its window has.
3. No single failure is worse for a breaker than the one reported as its worst.
4. A rack is recommended only if the new server keeps its power, and overloads nothing that feeds
   it, in every single failure replayed, however an unread rack's maximum was split between its
   cords.
5. At every date, the wiring is at most two trees, with no loop and nothing fed from a breaker that
   isn't there.
6. A reading or a change that was acknowledged is never lost or silently replaced. Only a strike
   removes a reading, and only one for the rack and the minutes that it names.
7. Only meters post readings, only electricians change the wiring or strike readings, only planners
   reserve, install, cancel or restore, and strangers see nothing.
8. No report calls a highest or worst load exact if a missing reading could have made it higher.
9. A load whose readings are all there is called exact.
10. A request with anything in it that its route doesn't take gets no report, and changes nothing.
11. No recommendation rests on a maximum that the window's readings disprove.
12. Room is never promised twice. A server is recommended or reserved only if it survives every
    single failure replayed together with every reservation that counts, however requests overlap.
    So is one restored, if another reservation that's in force was made or restored since it was
    cancelled.
13. A request reserves all its servers or none, and an acknowledged reservation is never lost.
14. A reservation never alters a measured load, and never gets a change or a reading refused.
15. A restore alters nothing on record but that one reservation's `cancelled` and `restored`, and
    its place in the order of events.
16. An acknowledged restore is never lost.
17. Installing a server frees no room where an older maximum stands in for its rack.
18. Cancelling a reservation and restoring it straight away always works, and leaves every room as
    it was.

## Other rules

- Time moves in whole minutes, and every cord owes one reading for each. A time that isn't a whole
  minute is refused, and no reading is carried forward.
- A time that's already on record and outside the years 0000 to 9999 stays, and is shown with a sign
  and a six-digit year. Such a change can still be withdrawn.
- Meters measure each cord, and not a rack as a whole.
- A recommendation answers to the wiring in place at each minute replayed, to today's, and to each
  one that's already dated in the future. So a breaker that was upgraded during the window still
  counts at its old rating for the minutes before.
- A load equal to the rating isn't an overload. A site that keeps to 80% should post the derated
  figure.
- A replay doesn't follow a trip. One component is removed, and a breaker that this overloads is
  reported, but isn't removed in turn.
- When a cord loses power, all that it drew moves to the rack's other cord. If both have lost it,
  the rack goes dark. A cord counts as a component that can fail.
- A rack may have one cord, or both on one tree. It's replayed as it is, and is never recommended if
  it's wired like that at any minute of the window, today or at a planned date.
- A rack that would be recommended, but isn't in the wiring at some future date, is refused as
  `removal_planned`, even if it comes back later. One that's removed and added again in the same
  minute never leaves.
- A new server is taken to draw all its power through either cord. Only the breakers above its rack
  can rule it out. Each recommendation is for one server, and reserves nothing.
- A missing reading anywhere under those breakers rules a rack out, unless the unread rack has a
  `max_watts`, which stands in for recommendations alone. It's dated like any edit, so it has to be
  backdated to cover an old gap.
- A rack's unread cords together draw at most `max_watts`, less its other cord's reading if there is
  one. In each failure, a breaker that carries one or both of them counts that whole amount, once.
- `max_watts` may stand in for a window that has no readings at all. `assumed_minutes` shows it.
- A rack is over its maximum at a minute if the readings that there are for its plugged cords add up
  to more than the `max_watts` in force at that minute. If that's any minute of the window, no
  `max_watts` stands in for that rack anywhere in the report, under any wiring. Its readings stay
  missing, and don't count toward `assumed_minutes`. Minutes outside the window don't matter.
- Readings don't disprove a maximum that's dated after them, since the rack may have been emptied
  since. It stands in under the later wiring, and the gap is still replayed under its own minute's
  wiring too, with the old maximum or none.
- A later wiring's `max_watts` doesn't stand in for a cord in a minute when the rack's other cord
  drew more than it. That reading stays missing.
- A rack that's installed or planned after a minute counts as unread for that minute, when it's
  replayed under the later wiring.
- Under each wiring replayed that has its rack, a reservation's watts come off the room of every
  breaker above either of that rack's cords, once. That's on top of a `max_watts` that stands in,
  and never counts toward `over_max`. Under a wiring without its rack, it counts nowhere.
- A reservation may use any window that `/placements` takes, however old or short.
- A reservation counts in every window, and not just its own. While it's cancelled, it counts
  nowhere. Whether an installed one counts is decided for each minute, under each wiring that the
  minute is tried on, by that wiring's maximum.
- A maximum is dated by the latest `set_max_watts` for its rack, even one that repeats the figure.
  Moving the rack doesn't renew it.
- Whether a reservation was made or restored since a cancellation goes by the order that they were
  saved in, and not by the clock. It may be in any rack. Two that were both saved before that order
  was kept go by their times, and a tie has the restore judged.
- A judged restore is replayed as the readings, the wiring and the other reservations now are. With
  it counted again, its rack has to be one that `/placements` would recommend for 0 more watts, or
  refuse only as `removal_planned`. One that was installed by the start of its window, and counts in
  none of its minutes, isn't refused for its rack.
- Once their names and racks have passed, a request's servers are taken in order, each as
  `/placements` would judge it with the earlier ones reserved. One with no `rack` gets the head of
  `recommended`, and no other arrangement is tried.
- A server's name is taken while its reservation isn't cancelled, even once it's installed. A
  restore gets `already_reserved` before any refusal about its rack.
- Requests to reserve and judged restores take turns, so a short one can wait for a long one.
  Nothing else waits for them. One is judged again if, before it's saved, the wiring is changed, a
  reservation is restored, or an installation is corrected to a later minute. Like a report, it
  reads each hour's readings as it reaches them.
- A retry that's sent before the first is saved keeps its place in the queue, and is answered with
  no replay when its turn comes. A refusal isn't remembered, so its retry is judged afresh.
- `installed_at` may be any minute up to the current one, with no allowance for a fast clock. A
  future minute gets 400 before a 404 or a 409. `installed` is from the latest post, `restored` from
  the latest restore that took a cancellation back, and `cancelled` from the first post since then.
  Cancelling keeps `installed_at`, `installed` and `restored`.
- A reading is accepted for a rack or a cord that isn't wired, since the paperwork may come later.
  Until then its watts are in no breaker's load, but come off the room of every rack.
- Unwired power comes off every minute alike, so a verdict's `at` isn't the minute that it was read.
- Unwired power is shown beside a load, and doesn't make it inexact.
- Any meter may post for any rack, with no quota.
- The service is for about 1,000 racks, with the limits that README.md gives.
- A batch gets 409 if it adds a rack that's in no change, past or planned, to an hour that would
  then have over 20,000 racks. Striking all of a rack's readings in that hour frees its place.
- A reading may be posted again with the same watts. Other watts get 409, and a minute that's more
  than five minutes ahead of the server's clock gets 400.
- Changes for the same minute take effect in the order they were posted. A change or a withdrawal
  gets 409 if any change, at any date, could then no longer be made.
- A breaker's worst failure is the one with the least margin under the rating of its minute. Ties go
  to the earliest minute, and `without` is empty if no failure adds to the load.
- In `/peaks`, a peak or a worst failure is only `at_least` if any minute of the window lacks one of
  its readings.
- An overload is listed if the readings that there are already exceed the rating.
- A run's worst load is `exactly` just if every minute of the run, as it's listed on its page, has
  every reading that the breaker could carry in any single failure. A reading that's missing outside
  the run, or for a rack that the breaker never carries, doesn't count against it.
- A page of overloads or gaps ends between minutes, so it can pass its `limit`, and a run can go on
  in the next page.
- A report uses the changes that were on record when it began. It reads each hour's readings as it
  reaches them, so it may include some that were posted while it ran.
- A batch of readings may take 4 MB of JSON, and any other body 2 MB. A larger one gets 413, even on
  a route that takes none.
- `{}` may have white space in or around it, but white space alone isn't an empty body. A query name
  with no `=` has an empty value. A cursor from another list counts as garbled.
- A token has one role. The server doesn't start if the same one is in two lists.
- A name has 1 to 64 letters, digits, hyphens or underscores, and case matters. A name that's
  removed and added again is the same rack or breaker. Watts are whole numbers, up to a gigawatt.
