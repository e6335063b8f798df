// Finds racks for a request's servers, one after another, from a single replay.
import ./holds { Hold }
import ./placements { Reason }
import ./replay
import ./state { Reservation }
import ./survey { always_passes, stays, Survey }
import ./units { Name, SomeWatts }

pub data Server { name: Name, watts: SomeWatts, rack: Name? }

pub type Problem = already_reserved | refused(Reason) | none_recommended

// The first server that can't be reserved.
pub data Refusal { name: Name, problem: Problem }

// Returns the rack for each server, and reserves it in the survey. `reservations` are those that
// the survey was made with.
pub fn book(edit found: Survey, reservations: [Reservation], servers: [Server]) -> List<Hold> {
  var names =
    Set.of(reservations.filter(made => made.cancelled is none).map(made => copy made.name))
  var booked = List<Hold>()
  for server in servers {
    replay.pause()
    if not names.add(server.name) {
      fail Refusal { name: server.name, problem: :already_reserved }
    }

    hold = Hold { rack: rack_for(found, server), watts: server.watts }
    found.reserve(hold)
    booked.push(hold)
  }

  booked
}

// Returns the rack's number on the roster.
fn rack_for(found: Survey, server: Server) -> Size {
  rack = server.rack
    else placements.roomiest(found, server.watts)
    else fail Refusal { name: server.name, problem: :none_recommended }
  if placements.reason_against(found, rack, server.watts) is some(reason) {
    fail Refusal { name: server.name, problem: :refused(reason) }
  }

  found.roster.rack_number(rack) else panic("a rack that would be recommended is on the roster")
}
