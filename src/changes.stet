// The routes for the wiring, and the dated changes to it.
import error
import json { Json }
import server/http { Created, Reply, Request, Response }
import server/verbs { Verbs }
import ./access { Electrician, Reader }
import ./history
import ./inputs { NoBody, Paging }
import ./state { Change, database, Signature, State }
import ./units { Name, SentMinute, SomeWatts }
import ./wiring { Breaker, Edit }

pub fn add_routes(edit router: http.Router<Text>) {
  router.write("POST /changes", post)
  router.write("POST /changes/:id/withdraw", withdraw)
  router.read("GET /changes", list)
  router.read("GET /wiring", show_wiring)
}

type Edits = List<Edit> where not it.is_empty(), "can't be empty"

data NewChange is Json { at: SentMinute, edits: Edits }
data Posted is Json { id: Text }

fn post(electrician: Electrician, request: Request, new: NewChange) -> Response {
  database.write(request, electrician.caller, (state, tx) => {
    id = tx.new_id()
    posted = Signature(tx)
    state.changes.insert(id, Change { at: new.at, edits: new.edits, posted })
    check_history(state)
    Created(Posted { id }).respond()
  })
}

// Withdrawing a change again does nothing.
fn withdraw(electrician: Electrician, request: Request, _: NoBody, id: Str) -> Response {
  database.write(request, electrician.caller, (state, tx) => {
    if error.found(state.changes.get(id)).withdrawn is none {
      withdrawn = Signature(tx)
      _ = state.changes.update(id, change => { change.withdrawn = withdrawn })
      check_history(state)
    }

    http.empty(204)
  })
}

fn check_history(state: State) {
  (at, fault) = history.first_fault(state.changes_in_force()) else return
  refusal = error.conflict(code: "{fault.problem}")
  fail error.with_sentence(refusal, fault.problem.message, [("name", fault.name), ("at", "{at}")])
}

data ListedChange {
  id: Text,
  at: Moment,
  edits: List<Edit>,
  posted: Signature,
  withdrawn: Signature?,
}

data ChangeList is Json { changes: List<ListedChange>, next: Text? }

fn list(_: Reader, request: Request, _: NoBody, paging: Paging) -> ChangeList {
  database.read(request, state => {
    page = paging.page(
      () => state.changes.all_by(it => it.at),
      (id, change) => {
        Change { at, edits, posted, withdrawn } = change
        ListedChange { id, at, edits, posted, withdrawn }
      },
    )

    ChangeList { changes: page.items, next: page.next }
  })
}

data When is http.Query { at: SentMinute? }
data ListedRack { a: Name?, b: Name?, max_watts: SomeWatts? }
data WiringReply is Json { breakers: Map<Name, Breaker>, racks: Map<Name, ListedRack> }

fn show_wiring(_: Reader, request: Request, _: NoBody, when: When) -> WiringReply {
  at: Moment = when.at else Clock.now()
  database.read(request, state => {
    wired = history.wiring_at(state.changes_in_force(), at)
    var racks = Map<Name, ListedRack>()
    for name, rack in wired.racks {
      racks[name] = ListedRack { a: rack.a, b: rack.b, max_watts: rack.maximum?.watts }
    }

    WiringReply { breakers: wired.breakers, racks }
  })
}
