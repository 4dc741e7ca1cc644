// The stored data, and the rules that every change to it has to keep.
part state/rows, state/indexes, state/roles, state/times, state/approved, state/references

import json { Json }
import server/saved_state { Tx }
import server/store
import ./evidence { Study }
import ./fields { Code, Codes, Days, PalletSize, Words }
import ./recipe_changes { Changes }
import ./stock { Stock }
import ./supply { Order }

// The admin, who adds people, is a member with this role in server/members, and isn't a Person.
pub const admin_role = 1

pub type State {
  pub people: store.Table<Text, Person> = store.Table(),
  pub markets: store.Table<Code, Market> = store.Table(),
  pub claims: store.Table<Code, Claim> = store.Table(),
  pub studies: store.Table<Code, Study, store.InMemory, StudyIndexes> = store.Table(),
  pub links: store.Table<LinkKey, Link, store.InMemory, LinkIndexes> = store.Table(),
  pub recipes: store.Table<Code, Recipe> = store.Table(),
  pub products: store.Table<Code, Product, store.InMemory, ProductIndexes> = store.Table(),
  pub designs: store.Table<Code, Design, store.InMemory, DesignIndexes> = store.Table(),
  pub listings: store.Table<ListingKey, Listing, store.InMemory, ListingIndexes> = store.Table(),
  pub orders: store.Table<OrderKey, Order> = store.Table(),

  // When a claim last lost a link in a market. It stands in for the times that went with the link.
  pub unlinked: store.Table<(Code, Code), Moment> = store.Table(),

  // These keep what was last removed under each id, so that the id can't come back as something
  // else. No route shows them.
  pub removed_claims: store.Table<Code, Claim> = store.Table(),
  pub removed_recipes: store.Table<Code, Recipe> = store.Table(),
  pub removed_designs: store.Table<Code, Design> = store.Table(),

  // The last `saved_at` of each removed study, so that a copy of it can't match a later one.
  pub removed_studies: store.Table<Code, Moment> = store.Table(),
}

pub State is store.Tables

pub const database = saved_state.Database<State>.new()

pub fn State.has_role(self, user_id: Str, role: Role) -> Bool { @people.get(user_id)?.role == role }

// The time of the id's latest version, whether or not the study has been removed.
pub fn State.last_saved_at(self, id: Code) -> Moment? {
  @studies.get(id)?.saved_at else @removed_studies.get(id)
}

pub State is saved_state.Stored {
  keeps_members = true

  fn rules(before: State, after: State, edit tx: Tx) {
    by_admin = only_admin_changes_people(before, after, tx)
    kept_by_admin = tx.keeps_rule("only the admin changes people", by_admin)
    proved require kept_by_admin

    by_legal = only_legal_changes_evidence(before, after, tx)
    kept_by_legal = tx.keeps_rule("only legal reviewers change the evidence", by_legal)
    proved require kept_by_legal

    by_brand = only_brand_changes_packaging(before, after, tx)
    kept_by_brand = tx.keeps_rule("only brand managers change designs and stock", by_brand)
    proved require kept_by_brand

    is_signed = are_studies_signed(before, after, tx)
    kept_signed = tx.keeps_rule("a study names who last changed it, and when", is_signed)
    proved require kept_signed

    is_newer = are_studies_newer(before, after)
    kept_newer = tx.keeps_rule("a study's saved_at only goes forward", is_newer)
    proved require kept_newer

    is_dated = are_links_dated(before, after, tx)
    kept_dated = tx.keeps_rule("a link's time is kept when it's added or removed", is_dated)
    proved require kept_dated

    // The rest have messages, so a request that breaks one gets 409 and routes needn't test them.
    guard_approved(before.known_claims(), after.known_claims(), edit tx)
    guard_approved(before.known_recipes(), after.known_recipes(), edit tx)
    guard_approved(before.known_designs(), after.known_designs(), edit tx)
    guard_references(before, after, edit tx)
    guard_links(before, after, edit tx)
    guard_orders(before, after, edit tx)
    guard_removals(before, after, edit tx)
  }
}
