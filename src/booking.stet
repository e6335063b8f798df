// Finds racks for a request's servers, one after another, from a single replay, and judges
// whether a cancelled reservation still has its room.
import ./history
import ./holds { Hold }
import ./layout { Roster }
import ./placements { has_room, has_room_while_it_stays, Reason }
import ./promises
import ./replay
import ./replayed { Replayed }
import ./state { Change, Reservation }
import ./survey { Survey }
import ./units { Name, SomeWatts, Window }
import ./upcoming { stays }
import ./wiring { Wiring }

pub data Server { name: Name, watts: SomeWatts, rack: Name? }

pub type Problem = already_reserved | refused(Reason) | none_recommended

// The first server that can't be reserved.
pub data Refusal { name: Name, problem: Problem }

spec fn is_for(hold: Hold, server: Server, roster: Roster) -> Bool {
  hold.watts == server.watts
    and hold.until is none
    and hold.rack < roster.racks.size
    and (server.rack is none or server.rack == roster.racks[hold.rack])
}

spec fn is_taken(name: Name, reservations: [Reservation], earlier: [Server]) -> Bool {
  (any made in reservations { made.cancelled is none and made.name == name })
    or any server in earlier { server.name == name }
}

// Returns the first server whose name is taken or whose rack isn't there, which needs no readings.
pub fn first_mistake(today: Wiring, reservations: [Reservation], servers: [Server]) -> Refusal? {
  claim (result is none) == every i, server in servers {
    not is_taken(server.name, reservations, servers[..i])
      and (server.rack is none or (server.rack is some(rack) and today.racks.has(rack)))
  }

  var names =
    Set.of(reservations.filter(made => made.cancelled is none).map(made => copy made.name))
  for done, Server { name, rack, .. } in servers {
    invariant every other: Name {
      names.has(other) == is_taken(other, reservations, servers[..done])
    }

    if not names.add(name) { return Refusal { name, problem: :already_reserved } }
    if rack is some(named) and not today.racks.has(named) {
      return Refusal { name, problem: :refused(:no_such_rack) }
    }
  }

  none
}

// Returns the rack for each server, and reserves it in the survey.
pub fn book(edit found: Survey, servers: [Server]) -> List<Hold> {
  spec before = old found.replayed
  claim found.roster == old found.roster
  claim found.replayed == Replayed { ..before, held: found.replayed.held }
  claim if succeeds {
    result.size == servers.size and found.replayed == before.plus(result)
  }

  // Each server is in the rack that it asked for, if any. That's there from today on, and the
  // server survives in it beside every earlier reservation, including this request's.
  claim if succeeds {
    every i, hold in result {
      is_for(hold, servers[i], found.roster)
        and stays(found.upcoming, hold.rack)
        and before.plus(result[..i]).passes(hold.rack, hold.watts)
    }
  }

  // Room is never promised twice. No server takes any that was kept for another, in any rack.
  claim if succeeds {
    every rack: Size {
      if before.keeps_its_promises(rack) or any hold in result { hold.rack == rack } {
        found.replayed.keeps_its_promises(rack)
      }
    }
  }

  var booked = List<Hold>()
  for done, server in servers {
    invariant found.roster == old found.roster
      and booked.size == done
      and found.replayed == before.plus(booked)

    replay.pause()
    hold = Hold { rack: rack_for(found, server), watts: server.watts }
    proof promises.a_server_that_passes_fits(found.replayed, hold)
    prove every rack: Size {
      if found.replayed.keeps_its_promises(rack) {
        found.replayed.plus([hold]).keeps_its_promises(rack)
      }
    } by {
      promises.a_hold_that_fits_takes_no_one_elses_room(found.replayed, hold, rack)
    }

    found.reserve(hold)
    booked.push(hold)
  }

  booked
}

// Returns the rack's number on the roster.
fn rack_for(found: Survey, server: Server) -> Size {
  claim if succeeds {
    result < found.roster.racks.size
      and (server.rack is none or server.rack == found.roster.racks[result])
      and stays(found.upcoming, result)
      and found.replayed.passes(result, server.watts)
  }

  // It's refused only if no rack that it could have has the room.
  claim if fails {
    every name: Name {
      if server.rack is none or server.rack == name { not has_room(found, name, server.watts) }
    }
  }

  rack = server.rack
    else placements.roomiest(found, server.watts)
    else fail Refusal { name: server.name, problem: :none_recommended }
  if placements.reason_against(found, rack, server.watts) is some(reason) {
    fail Refusal { name: server.name, problem: :refused(reason) }
  }

  found.roster.rack_number(rack) else panic("a rack that would be recommended is on the roster")
}

// Returns why `made` can't count again beside the `reservations` on record, where it's cancelled.
// Its room may have gone since, so it's judged by its own window once more.
pub fn reason_against_restoring(
  changes: [Change],
  reservations: [Reservation],
  made: Reservation,
  read_hour: replay.ReadHour,
  now: Moment,
) -> Reason? {
  spec again = Reservation { ..made, cancelled: none }

  // It's let through just if it takes no room in that window, or its rack is there today and
  // survives with every reservation counted, including this one. And then it takes no room that was
  // kept for another, in any rack.
  claim if succeeds {
    any found: Survey {
      spec before = Replayed { ..found.replayed, held: holds.of(reservations, found.roster) }
      found.roster == history.roster(changes)
        and found.replayed.is_of(
          changes,
          found.roster,
          Window { from: made.from, to: made.to },
          now,
        )
        and found.replayed.held == holds.of(reservations + [again], found.roster)
        and (result is none)
          == (takes_no_room(found, made) or has_room_while_it_stays(found, made.rack, 0))
        and every rack: Size {
          if result is none and before.keeps_its_promises(rack) {
            found.replayed.keeps_its_promises(rack)
          }
        }
    }
  }

  counted = reservations + [Reservation { ..made, cancelled: none }]
  found = Survey(changes, counted, read_hour, Window { from: made.from, to: made.to }, now)
  reason = objection_to(found, made)
  if reason is not none { return reason }

  spec before = Replayed { ..found.replayed, held: holds.of(reservations, found.roster) }
  spec number = found.roster.rack_number(made.rack)
  spec hold = Hold { rack: number else 0, watts: made.watts, until: made.installed_at }
  prove found.replayed == if number is none { before } else { before.plus([hold]) }
  prove every rack: Size {
    if number is not none and before.keeps_its_promises(rack) {
      found.replayed.keeps_its_promises(rack)
    }
  } by {
    if takes_no_room(found, made) {
      promises.an_included_server_takes_no_room(before, hold, rack)
    } else {
      promises.a_hold_that_fits_takes_no_one_elses_room(before, hold, rack)
    }
  }

  none
}

// Whether the server was running by the start of its window, and no older maximum left it out.
spec fn takes_no_room(found: Survey, made: Reservation) -> Bool {
  made.installed_at is some(start)
    and start <= made.from
    and every rack, name in found.roster.racks {
      name != made.rack or found.replayed.always_includes(rack, start)
    }
}

fn is_in_every_load(found: Survey, made: Reservation) -> Bool {
  proved require found.stand_ins.from == made.from
  claim result == takes_no_room(found, made)

  start = made.installed_at else return false
  rack = found.roster.rack_number(made.rack) else return start <= made.from
  start <= found.stand_ins.earliest[rack]
}

// `found` is of this reservation's window, and has it counted again.
fn objection_to(found: Survey, made: Reservation) -> Reason? {
  proved require found.stand_ins.from == made.from
  claim (result is none)
    == (takes_no_room(found, made) or has_room_while_it_stays(found, made.rack, 0))

  if is_in_every_load(found, made) { return none }

  // A rack that's due to go has the room until then, and `at_risk` will say that it's going.
  reason = placements.reason_against(found, made.rack, 0)
  if reason == :removal_planned { none } else { reason }
}
