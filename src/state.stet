// The stored data, and the rules that every change to it has to keep.
import json { Json }
import server/saved_state { Tx }
import server/store
import ./fields { Code, Words }

// The admin, who adds people, is a member with this role in server/members, and isn't a Person.
pub const admin_role = 1

pub type Role = legal_reviewer | brand_manager | reader

pub data Person is Json { name: Text, role: Role }

pub data Market is Json { name: Words }

pub type State {
  pub people: store.Table<Text, Person> = store.Table(),
  pub markets: store.Table<Code, Market> = store.Table(),
}

pub State is store.Tables

pub const database = saved_state.Database<State>.new()

pub fn State.has_role(self, user_id: Str, role: Role) -> Bool { @people.get(user_id)?.role == role }

pub State is saved_state.Stored {
  keeps_members = true

  fn rules(before: State, after: State, edit tx: Tx) {
    // A new table won't compile until it's listed here.
    State { people, markets } = after

    is_admin = tx.role >= admin_role
    tx.guard_rule(
      "only the admin changes people",
      people.all_changes(before.people, (_, _, _) => is_admin),
    )

    is_legal = before.has_role(tx.user_id, :legal_reviewer)
    by_legal = markets.all_changes(before.markets, (_, _, _) => is_legal)
    kept_by_legal = tx.keeps_rule("only legal reviewers change the evidence", by_legal)
    proved require kept_by_legal
  }
}
