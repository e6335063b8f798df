# Notes

## Rules that must always hold

### Loads

1. A breaker's load is the exact sum of what it fed at that minute, under the wiring then in place.
2. A missing reading is never treated as zero.
3. No single failure is worse for a breaker than the one reported as its worst.
4. A load is called exact just if it has all its readings. For a highest or worst load, that's every
   reading that could have made it higher.

### Room

5. A rack is recommended only if the new server keeps its power, and overloads nothing that feeds
   it, in every single failure replayed, however an unread rack's maximum was split between its
   cords.
6. No recommendation rests on a maximum that the window's readings disprove.
7. Room is never promised twice. A server is recommended, reserved, or restored past a rival, only
   if it survives every single failure replayed together with every reservation that counts, however
   requests overlap.
8. Installing a server frees no room where an older maximum stands in for its rack.
9. Cancelling a reservation and restoring it straight away always works, and leaves every room as it
   was.
10. A reservation never alters a measured load, and never gets a change or a reading refused.

### What's saved

11. A reading, a change, a reservation or a restore that was acknowledged is never lost or silently
    replaced. Only a strike removes a reading, and only one for the rack and the minutes that it
    names.
12. At every date, the wiring is at most two trees, with no loop and nothing fed from a breaker that
    isn't there.
13. A request reserves all its servers or none.
14. A restore alters nothing on record but that one reservation's `cancelled` and `restored`, and
    its place in the order of events.

### Requests

15. Only meters post readings, only electricians change the wiring or strike readings, only planners
    reserve, install, cancel or restore, and strangers see nothing.
16. A request with anything in it that its route doesn't take gets no report, and changes nothing.

## Other rules

### Readings

- Every cord owes one reading for each minute, and no reading is carried forward.
- Any meter may post for any rack, with no quota.
- A reading may be posted again with the same watts. Other watts get 409, and a minute that's more
  than five minutes ahead of the server's clock gets 400.
- A batch gets 409 if it adds a rack that's in no change, past or planned, to an hour that would
  then have over 20,000 racks. Striking all of a rack's readings in that hour frees its place.

### The wiring

- Changes for the same minute take effect in the order they were posted. A change or a withdrawal
  gets 409 if any change, at any date, could then no longer be made.
- A name that's removed and added again is the same rack or breaker. A rack that's removed and added
  again in the same minute never leaves.

### Replays

- A replay doesn't follow a trip. One component is removed, and a breaker that this overloads is
  reported, but isn't removed in turn.
- A rack with one cord, or with both on one tree, is replayed as it is.
- A report uses the changes that were on record when it began. Any replay, even one for reserving or
  restoring, reads each hour's readings as it reaches them, so it may include some that were posted
  while it ran.

### Peaks and overloads

- A load equal to the rating isn't an overload. A site that keeps to 80% should post the derated
  figure.
- A breaker's worst failure is the one with the least margin under the rating of its minute. Ties go
  to the earliest minute, and `without` is empty if no failure adds to the load.
- An overloaded run's worst load answers only to the run as it's listed on its page. A reading
  that's missing outside those minutes, or for a rack that the breaker never carries in any single
  failure, doesn't make it inexact.

### Maxima

- A rack's unread cords together draw at most `max_watts`, less its other cord's reading if there is
  one. In each failure, a breaker that carries one or both of them counts that whole amount, once.
- A maximum is dated by the latest `set_max_watts` for its rack, even one that repeats the figure.
  Moving the rack doesn't renew it.

### Reservations

- Under each wiring replayed that has its rack, a reservation's watts come off the room of every
  breaker above either of that rack's cords, once. That's on top of a `max_watts` that stands in,
  and never counts toward `over_max`. Under a wiring without its rack, it counts nowhere.
- Whether an installed one counts is decided for each minute, under each wiring that the minute is
  tried on, by that wiring's maximum.
- `installed_at` may be any minute up to the current one, with no allowance for a fast clock. A
  future minute gets 400 before a 404 or a 409.
- `installed` is from the latest post, `restored` from the latest restore that took a cancellation
  back, and `cancelled` from the first post since then. Cancelling keeps `installed_at`, `installed`
  and `restored`.
- A retry that's sent before the first is saved keeps its place in the queue, and is answered with
  no replay when its turn comes. A refusal isn't remembered, so its retry is judged afresh.

### Input

- A name has 1 to 64 letters, digits, hyphens or underscores, and case matters. Watts are whole
  numbers, up to a gigawatt.
- A time that's already on record and outside the years 0000 to 9999 is shown with a sign and a
  six-digit year. Such a change can still be withdrawn.
- A batch of readings may take 4 MB of JSON, and any other body 2 MB. A larger one gets 413, even on
  a route that takes none.
- `{}` may have white space in or around it, but white space alone isn't an empty body. A query name
  with no `=` has an empty value. A cursor from another list counts as garbled.
- A token has one role. The server doesn't start if the same one is in two lists.
