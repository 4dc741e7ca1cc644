// Logging in and out, and the admin's routes for people. Nobody can sign themselves up.
import error
import json { Json }
import server/account
import server/http { Anyone, NoLimit, Request, Response, SignedIn, Staff }
import server/members
import server/verbs { Verbs }
import ./records { Entry, Page, Paging }
import ./state { admin_role, database, Person, Role }

pub fn add_routes(edit router: http.Router<Text>) {
  router.write("POST /logout", log_out)
  router.read("GET /people", list_people)
  router.write("PUT /people/:id/role", set_role)
  router.write("DELETE /people/:id", remove_person)

  // These hash a password, so they get a longer time limit.
  router.with(members.slow, group => {
    group.write("POST /login", log_in)
    group.write("POST /password", change_password)
    group.write("POST /people", add_person)
  })
}

// Does nothing unless the settings add a new admin. The earlier ones are removed in the change that
// adds them, so a crash can't leave both, or neither.
pub fn replace_admins_from_env() {
  members.add_admin_from_env_with(
    "ADMIN_NAME",
    "ADMIN_PASSWORD",
    database,
    admin_role,
    (draft, admin) => {
      for member in draft.tx.members.list().items {
        if member.role >= admin_role and member.id != admin.id {
          // Whoever starts the server outranks every admin.
          members.remove_account(edit draft.tx, member.id, members.allowed_by_app(), database)
        }
      }
    },
  )
}

// server/members limits the rate of these itself.
fn log_in(_: Anyone<NoLimit>, request: Request) -> Response {
  members.log_in_by_name(request, database)
}

fn log_out(caller: SignedIn<Text>, request: Request) -> Response {
  members.log_out(request, caller, database)
}

data Passwords is Json { password: account.Password, new_password: account.Password }

fn change_password(caller: SignedIn<Text>, request: Request, sent: Passwords) -> Response {
  members.new_password(request, caller, sent.password, sent.new_password, database, (_, member) => {
    member.to_response()
  })
}

fn list_people(_: SignedIn<Text>, request: Request, paging: Paging) -> Page<Entry<Person>> {
  database.read(request, state => records.list(state.people, paging))
}

data NewPerson is Json { name: Text, password: Text, role: Role }

fn add_person(admin: Staff<Text>, request: Request, new: NewPerson) -> Response {
  hash = members.hash_password(new.password, database)
  database.write(request, admin, (state, tx) => {
    member = members.add_account(edit tx, new.name, hash, database)
    records.put(edit state.people, member.id, Person { name: member.name, role: new.role })
  })
}

data NewRole is Json { role: Role }

fn set_role(admin: Staff<Text>, request: Request, id: Text, new: NewRole) -> Response {
  database.write(request, admin, (state, _) => {
    person = error.found(state.people.get(id))
    records.put(edit state.people, id, Person { ..person, role: new.role })
  })
}

// What they entered belongs to the company, so it stays.
fn remove_person(admin: Staff<Text>, request: Request, id: Text) -> Response {
  database.write(request, admin, (state, tx) => {
    response = records.remove(edit state.people, id)
    members.remove_account(edit tx, id, members.as_staff(admin), database)
    response
  })
}
