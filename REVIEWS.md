# Reviews

## 2027-01-08, at 5613b5f

Every example was run on the built server. Each starts afresh from the site in the restoring
ticket, on 2027-01-01. Supplies A and B of 10,000 watts feed a1 and a2, and b1 and b2, all of 5,000.
Racks r1 and r2 are on a1 and b1, and r3 is on a2 and b2. At 12:00 and 12:01, each cord of r1 and r2
reads 500, and each of r3 reads 750.

### Bug 1: a mistaken cancellation can't be undone, though nothing has happened since

In each of these, s1 of 2,000 watts is first reserved in r1, by the window 12:00 to 12:02. At the
end it's cancelled, and the very next request is to restore it.

- **A rack was added since it was reserved.** From 12:00 the next day, add r4 on a2 and b2, with no
  `max_watts`. Post that minute: r4 reads 0, and the others as before. By that minute, r1 has 1,000
  of room beside s1, and nothing is at risk. Cancel and restore s1: 409, `missing_readings`. It goes
  through once an electrician gives r4 a `max_watts`, which a planner can't do.
- **The server is running.** Install s1 at 12:02, when r1 reads 1,000 and the others as before.
  Reserve s2 of 1,500 in r2, by 12:02 to 12:03. Cancel and restore s1: 409, `too_little_room`. Now
  s3 of 1,500 in r1, by 12:00 to 12:02, gets 201, where before the cancellation it got 409. With s1
  still running, that would put 6,000 watts on b1's 5,000 if A failed.
- **A reading was struck.** Strike r3's at 12:00. Cancel and restore s1: 409, `missing_readings`.

**The right answer** is 204, with s1 counting as it did a moment before. The ticket refuses only a
name that's taken, and README.md says that a restore works "if the name and the room are still
free". NOTES.md does describe judging by the old window, but its reason, and its question to the
owner, are about room that went to another server during the cancellation. Here none did. Adding
racks is routine, so the first case can reach any reservation that's older than the newest rack.

### Bug 2: a route that takes no body ignores the names in one, and acts anyway

| Request | JSON body | What it did |
|-|-|-|
| `DELETE /racks/r3/readings`, 12:00 to 12:01 | `{"cord": "a"}` | 204, and both cords' readings are gone for good |
| `POST /reservations/ID/cancel` | `{"watts": 500}` | 204, and all 2,000 watts are freed |
| `POST /reservations/ID/restore` | `{"rack": "r3"}` | 204, and it's restored in r1 |
| `POST /changes/ID/withdraw` | `{"dry_run": true}` | 204, and the change is withdrawn |
| `GET /load`, at 12:01 | `{"without": "A"}` | 200, and b1 is exactly 1,000. Without A it's 2,000 |

**The right answer** is 400, `unknown_name`, with nothing changed. README.md says so of "a name that
a route doesn't take, in its query or its body", and the same strike with `&cord=a` does get that.

### For the owner to decide

These look deliberate, but each could hurt someone.

1. **Should a restore be able to take room that was promised by another window?** Reserve s1 of
   2,000 in r1 by 12:00 to 12:02, and cancel it. At 12:02 r1 reads 1,400, and the others as before.
   Reserve s2 of 1,000 in r1 by 12:00 to 12:03. Restoring s1 gets 204, and r1 has -1,800 in s2's
   window. One that was installed by the start of its own window isn't judged at all, and can do
   the same. Only a later `at_risk` shows it, though rule 12 says that room is never promised twice.
2. **Should `installed_at` be allowed before the reservation was made?** Reserve s1 of 3,000 in r1,
   and install it with the year mistyped as 2026. Its room is free at once, and s2 of 3,000 in r1
   gets 201. Correcting the date gets 204 too, and leaves r1 at -3,000.
3. **Should an empty `without` be refused?** `/load?at=…&without=`, as from a script's unset
   variable, gets 200 and the load with nothing removed. The reply doesn't say what was removed.
4. **Should a strike that removes nothing say so?** Striking `R1` for `r1` gets 204, and r1's bad
   readings stay.

### Tried, with nothing found

- 300 random histories of 30 steps, against a separate model that removes every component in turn.
  They covered all five reports, `at_risk`, paging, backdated and withdrawn changes, strikes,
  maxima, reserving, installing, cancelling and restoring as NOTES.md describes it.
- Strangers and wrong roles, repeated idempotency keys, repeated or escaped query names, and odd
  times, numbers and windows.
- 140 restores, reservations and changes at once. Just the ten servers that fitted got room.
- Ten kills during restores, which lost none that was acknowledged. A second server on the same
  folder doesn't start, and nor does one whose journal is cut short or damaged.
- 366 days of one rack, with each report on them and a strike in under a second. 1,000 racks with
  20,000 reservations, late readings across 1,500 hours, and 300 changes in one day.

Not tried: slow/month.sh, a full disk, and the sizes that README.md says it can't serve.

## 2027-01-08, at 7d4713e

This looked where the review above didn't. The code hasn't changed since, so that one's two bugs
still stand. Every example was run on the built server, and the small ones start from the same site.

### Bug: a retried or mistyped reservation takes minutes, and holds up every other planner

The site is test/large_site.py's 1,000 racks, each with a `max_watts` of 4,000, and a reading an
hour for 366 days. Reserving s1 of 100 watts by those 366 days, with an `idempotency-key`, gets 201
in 200 seconds. That's in line with README.md. Then, by the same window:

| Request | Reply | It took |
|-|-|-|
| The same again, with the same key | the first reply | 197 s |
| s1 again, with no key | 409, `already_reserved` | 174 s |
| s2 in `R1`, for `r1` | 409, `no_such_rack` | 193 s |

Each has its turn meanwhile, even after its client has hung up. A client that waited 60 seconds for
a new reservation, and tried five times with one key, never got a reply, though its server had been
saved before the fifth try. After it gave up, another planner's request by a one-hour window waited
**606 seconds**. Alone, that takes 0.2.

**The right answer** is the same replies in a second or so, since none of them depends on a reading.
A restore whose name is taken is refused at once. NOTES.md lets a short request wait for a long one,
but here it waits for repeats of one that's already saved. A request this long is the likeliest to
be retried, and the reservations ticket expects retries. No wrong answer was given, and nothing was
booked twice.

### For the owner to decide

These follow NOTES.md, but each could hurt someone.

1. **Should a `max_watts` stand in for a rack whose installed servers are larger than it?** Give r1
   a `max_watts` of 1,200. Reserve s1 of 3,000 in r1, which leaves r1 and r2 no room, and install it
   at 12:02. That minute r1 is unread, and the others read as before. By 12:02 to 12:03, r1 and r2
   have 2,800, and s2 of 2,500 in r2 gets 201. With r1's earlier load, that's 7,500 watts on b1's
   5,000 if A fails. `over_max` and `at_risk` are empty. With maxima on all three racks and a window
   that has no readings, I reserved and installed four of 3,000 in r1, and it still had 3,000.
2. **Should a gap in an unwired rack's readings count as zero?** It does, though SPEC.md says that a
   missing reading never is. At 12:02 and 12:04, r1, r2 and r3 read 100, and r4, which is in no
   change yet, reads 1,500. At 12:03, r1 and r2 read 1,000, r3 reads 100, and r4 is unread. By 12:02
   to 12:05, 1,000 watts in r1 is recommended and reserved, with no `assumed_minutes` and nothing
   `missing` in `/gaps`. Once r4's 1,500 for 12:03 arrives, r1 has -3,000.
3. **Should routine changes be able to hold off every reservation?** On 1,000 racks, a reservation
   by a month takes 15 seconds. While one breaker's rating was posted again, unchanged, every 10
   seconds for three minutes, it didn't finish, and nor did a one-hour request behind it. Both took
   about 215 seconds. By a year's window, a change every few minutes should be enough.
4. **Is a disproved maximum meant to stand in for other windows?** README.md says that "until an
   electrician corrects it, that maximum stands in for no missing reading", but NOTES.md and the
   program mean only that window. Give r2 a `max_watts` of 1,000. It reads 1,900 at 12:02, is unread
   at 12:03, and the others read as before. By 12:02 to 12:04 it's in `over_max`. By 12:03 to 12:04
   it's recommended with 3,000, where its draw of a minute before would leave 200.

### Tried, with nothing found

- slow/month.sh, which passes. Peaks, overloads and a reservation on 366 days of 1,000 racks, all at
  once, in about 110 MB. A strike and a late batch across all 8,784 of those hours, in under a
  second each.
- A full disk, imitated by a limit on file size. Writes get 507, reads go on, it recovers without a
  restart, and just what was acknowledged is there after a kill.
- Fifteen kills while two meters posted the same racks' two cords. No batch was lost or half saved.
  A file of readings that's altered, cut short or missing gives a 500 or stops the start.
- Data from the builds at ae6bd3d and 237671d, upgraded in turn, with times outside 0000 to 9999.
  The older build refuses data that has a restore in it.
- A reservation that's stopped by the CPU limit gives up its turn. SIGTERM during one saves nothing.
- Unknown and repeated names deep in a body, one key for different requests, and odd token lists.

Two small things. A cursor that's garbled, or from another list, gets the first page and no error.
And README.md's 1.3 million edits isn't the only limit on changes: replacing all 2,000 circuits for
the 22nd time, at about 110,000 edits, got 422, `over_cpu`. Few sites would get that far.

Not tried: a clock that's set back, and a year with every minute read.
