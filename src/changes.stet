// The routes for dated changes to the wiring.
import error
import json { Json }
import server/http { Created, Reply, Request, Response }
import server/verbs { Verbs }
import ./access { Electrician }
import ./state { Change, database, State }
import ./units { Minute }
import ./wiring { Edit, Wiring }

pub fn add_routes(edit router: http.Router<Text>) { router.write("POST /changes", post) }

type Edits = List<Edit> where not it.is_empty(), "can't be empty"

data NewChange is Json { at: Minute, edits: Edits }
data Posted is Json { id: Text }

fn post(electrician: Electrician, request: Request, new: NewChange) -> Response {
  database.write(request, electrician.caller, (state, tx) => {
    id = tx.new_id()
    change = Change { at: new.at, edits: new.edits, posted_by: tx.user_id, posted_at: tx.now }
    state.changes.insert(id, change)
    check_history(state)
    Created(Posted { id }).respond()
  })
}

// A backdated change can undo what a later one relies on, so this tries every change again.
fn check_history(state: State) {
  var wiring = Wiring()
  for row in state.changes.all_by(it => it.at) {
    change = row.value()
    wiring.apply(change.edits) catch fault {
      details: List<(Text, Text)> = [("name", fault.name), ("at", "{change.at}")]
      fail error.with_sentence(
        error.conflict(code: "{fault.problem}"),
        fault.problem.message,
        details,
      )
    }
  }
}
