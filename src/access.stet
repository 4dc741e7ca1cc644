// Who may change what. Everyone who is signed in may read everything.
import error
import server/http { Request, Response, SignedIn }
import server/saved_state { Tx }
import ./state { database, Role, State }

type Change = saved_state.Edit<State, Response>

// This runs inside the change, so a request that's under way when its caller loses the role saves
// nothing.
fn permit(state: State, tx: Tx, role: Role) {
  if not state.has_role(tx.user_id, role) {
    fail error.forbidden("only a {role} may do that", code: "wrong_role")
  }
}

pub inline fn write_as_legal(caller: SignedIn<Text>, request: Request, change: Change) -> Response {
  database.write(request, caller, (state, tx) => {
    permit(state, tx, :legal_reviewer)
    change(edit state, edit tx)
  })
}

pub inline fn write_as_brand(caller: SignedIn<Text>, request: Request, change: Change) -> Response {
  database.write(request, caller, (state, tx) => {
    permit(state, tx, :brand_manager)
    change(edit state, edit tx)
  })
}

// The name of the person who is making one of those changes.
pub fn caller_name(state: State, tx: Tx) -> Text {
  state.people.get(tx.user_id)?.name else panic("whoever has a role is a person")
}
