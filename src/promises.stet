// The proof that room is never promised twice. Each lemma counts one more reservation in a replay,
// and shows that a rack can still take all that's reserved.
import ./circuit { Circuit }
import ./holds { Hold }
import ./replay { Snapshot }
import ./replayed { most_unwired, passes_under, Replayed }

// Once a server that passed is reserved, its own rack can take it.
pub proof fn a_server_that_passes_fits(before: Replayed, hold: Hold) {
  require hold.until is none and before.passes(hold.rack, hold.watts)
  claim before.plus([hold]).keeps_its_promises(hold.rack)
}

// This is for a new reservation or a restored one, which may be installed. A breaker above both
// racks has room for it, and no other above `rack` gets any more load.
pub proof fn a_hold_that_fits_takes_no_one_elses_room(before: Replayed, hold: Hold, rack: Size) {
  require before.plus([hold]).keeps_its_promises(hold.rack) and before.keeps_its_promises(rack)
  claim before.plus([hold]).keeps_its_promises(rack)
}

// A server that's always part of its rack's load is never counted on top of it.
pub proof fn an_included_server_takes_no_room(before: Replayed, hold: Hold, rack: Size) {
  require hold.until is some(start) and before.always_includes(hold.rack, start)
  require before.keeps_its_promises(rack)
  claim before.plus([hold]).keeps_its_promises(rack)
}
