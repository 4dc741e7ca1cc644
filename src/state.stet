// The stored data, and the rules that every change to it has to keep.
part state/rows, state/indexes

import json { Json }
import server/saved_state { Tx }
import server/store
import ./evidence { Study }
import ./fields { Code, Codes, Days, PalletSize, Words }
import ./recipe_changes { Changes }
import ./stock { Stock }
import ./supply { Order }

// The admin, who adds people, is a member with this role in server/members, and isn't a Person.
pub const admin_role = 1

pub type State {
  pub people: store.Table<Text, Person> = store.Table(),
  pub markets: store.Table<Code, Market> = store.Table(),
  pub claims: store.Table<Code, Claim> = store.Table(),
  pub studies: store.Table<Code, Study, store.InMemory, StudyIndexes> = store.Table(),
  pub links: store.Table<LinkKey, Link, store.InMemory, LinkIndexes> = store.Table(),
  pub recipes: store.Table<Code, Recipe> = store.Table(),
  pub products: store.Table<Code, Product, store.InMemory, ProductIndexes> = store.Table(),
  pub designs: store.Table<Code, Design, store.InMemory, DesignIndexes> = store.Table(),
  pub listings: store.Table<ListingKey, Listing, store.InMemory, ListingIndexes> = store.Table(),
  pub orders: store.Table<OrderKey, Order> = store.Table(),

  // When a claim last lost a link in a market. It stands in for the times that went with the link.
  pub unlinked: store.Table<(Code, Code), Moment> = store.Table(),

  // These keep what was last removed under each id, so that the id can't come back as something
  // else. No route shows them.
  pub removed_claims: store.Table<Code, Claim> = store.Table(),
  pub removed_recipes: store.Table<Code, Recipe> = store.Table(),
  pub removed_designs: store.Table<Code, Design> = store.Table(),

  // The last `saved_at` of each removed study, so that a copy of it can't match a later one.
  pub removed_studies: store.Table<Code, Moment> = store.Table(),
}

pub State is store.Tables

pub const database = saved_state.Database<State>.new()

pub fn State.has_role(self, user_id: Str, role: Role) -> Bool { @people.get(user_id)?.role == role }

// The time of the id's latest version, whether or not the study has been removed.
pub fn State.last_saved_at(self, id: Code) -> Moment? {
  @studies.get(id)?.saved_at else @removed_studies.get(id)
}

pub State is saved_state.Stored {
  keeps_members = true

  fn rules(before: State, after: State, edit tx: Tx) {
    // A new table won't compile until it's listed here.
    State {
      people,
      markets,
      claims,
      studies,
      links,
      recipes,
      products,
      designs,
      listings,
      orders,
      unlinked,
      removed_claims,
      removed_recipes,
      removed_designs,
      removed_studies,
    } = after

    is_admin = tx.role >= admin_role
    by_admin = people.all_changes(before.people, (_, _, _) => is_admin)
    kept_by_admin = tx.keeps_rule("only the admin changes people", by_admin)
    proved require kept_by_admin

    is_legal = before.has_role(tx.user_id, :legal_reviewer)
    by_legal = markets.all_changes(before.markets, (_, _, _) => is_legal)
      and claims.all_changes(before.claims, (_, _, _) => is_legal)
      and studies.all_changes(before.studies, (_, _, _) => is_legal)
      and links.all_changes(before.links, (_, _, _) => is_legal)
      and unlinked.all_changes(before.unlinked, (_, _, _) => is_legal)
      and removed_claims.all_changes(before.removed_claims, (_, _, _) => is_legal)
      and removed_studies.all_changes(before.removed_studies, (_, _, _) => is_legal)
    kept_by_legal = tx.keeps_rule("only legal reviewers change the evidence", by_legal)
    proved require kept_by_legal

    name = before.people.get(tx.user_id)?.name
    is_signed = studies.all_changes(before.studies, (id, _, now) => {
      study = now else return true
      study.reviewer == name
        and if before.last_saved_at(id) is some(last) and last >= tx.now {
          study.saved_at?.ms() == last.ms() + 1
        } else {
          study.saved_at == tx.now
        }
    })

    kept_signed = tx.keeps_rule("a study names who last changed it, and when", is_signed)
    proved require kept_signed

    // Otherwise a copy's `saved_at` couldn't show whether the study has changed since.
    is_newer = studies.all_changes(
      before.studies,
      (id, _, _) => keeps_versions_apart(before, after, id),
    )
      and removed_studies.all_changes(
        before.removed_studies,
        (id, _, _) => keeps_versions_apart(before, after, id),
      )
    kept_newer = tx.keeps_rule("a study's saved_at only goes forward", is_newer)
    proved require kept_newer

    is_dated = links.all_changes(
      before.links,
      (key, _, _) => keeps_link_times(before, after, key, tx.now),
    )
      and unlinked.all_changes(before.unlinked, (_, was, now) => {
        was is not some(earlier) or (now is some(later) and earlier <= later)
      })

    kept_dated = tx.keeps_rule("a link's time is kept when it's added or removed", is_dated)
    proved require kept_dated

    is_brand = before.has_role(tx.user_id, :brand_manager)
    by_brand = recipes.all_changes(before.recipes, (_, _, _) => is_brand)
      and products.all_changes(before.products, (_, _, _) => is_brand)
      and designs.all_changes(before.designs, (_, _, _) => is_brand)
      and listings.all_changes(before.listings, (_, _, _) => is_brand)
      and orders.all_changes(before.orders, (_, _, _) => is_brand)
      and removed_recipes.all_changes(before.removed_recipes, (_, _, _) => is_brand)
      and removed_designs.all_changes(before.removed_designs, (_, _, _) => is_brand)
    kept_by_brand = tx.keeps_rule("only brand managers change designs and stock", by_brand)
    proved require kept_by_brand

    // The rest have messages, so a request that breaks one gets 409 and routes needn't test them.
    guard_approved(before, after, edit tx)
    guard_references(before, after, edit tx)
    guard_links(before, after, edit tx)
    guard_orders(before, after, edit tx)
    guard_removals(before, after, edit tx)
  }
}

// A link that's added has the time. One that's removed leaves a time that's no earlier than that,
// its own or its study's, so that no change is hidden from `needs_recount`.
fn keeps_link_times(before: State, after: State, key: LinkKey, now: Moment) -> Bool {
  (claim_id, market, _, study) = key
  removed = before.links.get(key) else return after.links.get(key)?.linked_at == now
  left = after.unlinked.get((claim_id, market)) else return false
  not after.links.has(key)
    and now <= left
    and removed.linked_at <= left
    and (before.studies.get(study)?.saved_at is not some(saved_at) or saved_at <= left)
}

// The id's last time is never lost or set back, and a study that's saved gets a later one.
fn keeps_versions_apart(before: State, after: State, id: Code) -> Bool {
  earlier = before.last_saved_at(id) else return true
  later = after.last_saved_at(id) else return false
  is_saved = after.studies.has(id) and after.studies.get(id) != before.studies.get(id)
  if is_saved { earlier < later } else { earlier == later }
}

// What an id stands for, whether or not its record has been removed.
fn State.known_claim(self, id: Code) -> Claim? { @claims.get(id) else @removed_claims.get(id) }
fn State.known_recipe(self, id: Code) -> Recipe? { @recipes.get(id) else @removed_recipes.get(id) }
fn State.known_design(self, id: Code) -> Design? { @designs.get(id) else @removed_designs.get(id) }

fn keeps_wording(before: State, after: State, id: Code) -> Bool {
  approved = before.known_claim(id) else return true
  after.known_claim(id)?.wording == approved.wording
}

fn keeps_formula(before: State, after: State, id: Code) -> Bool {
  approved = before.known_recipe(id) else return true
  after.known_recipe(id) == approved
}

fn keeps_artwork(before: State, after: State, id: Code) -> Bool {
  printed = before.known_design(id) else return true
  after.known_design(id) is some(edited)
    and edited.product == printed.product
    and printed.claims.all(claim_id => edited.claims.has(claim_id))
    and edited.claims.all(claim_id => printed.claims.has(claim_id))
}

inline fn guard_approved(before: State, after: State, edit tx: Tx) {
  same_wordings = after.claims.all_changes(
    before.claims,
    (id, _, _) => keeps_wording(before, after, id),
  )
    and after.removed_claims.all_changes(
      before.removed_claims,
      (id, _, _) => keeps_wording(before, after, id),
    )
  tx.guard_rule(
    "a claim's wording is fixed",
    same_wordings,
    message: "A claim can't be reworded, even after it's removed. Add one with a new id, and link it to its evidence.",
  )

  same_formulas = after.recipes.all_changes(
    before.recipes,
    (id, _, _) => keeps_formula(before, after, id),
  )
    and after.removed_recipes.all_changes(
      before.removed_recipes,
      (id, _, _) => keeps_formula(before, after, id),
    )
  tx.guard_rule(
    "a recipe is fixed",
    same_formulas,
    message: "A recipe can't be altered, even after it's removed. Add one with a new id, and change the product to it.",
  )

  same_artwork = after.designs.all_changes(
    before.designs,
    (id, _, _) => keeps_artwork(before, after, id),
  )
    and after.removed_designs.all_changes(
      before.removed_designs,
      (id, _, _) => keeps_artwork(before, after, id),
    )
  tx.guard_rule(
    "a design's product and claims are fixed",
    same_artwork,
    message: "A design's product and claims can't be changed, even after it's removed. Add one with a new id.",
  )

  // Those tests read only the rows that changed, but no id at all loses or changes its meaning. So
  // what holds of one change holds of any number of them.
  if not tx.skips_proof {
    proved require if same_wordings {
      every id: Code { keeps_wording(before, after, id) }
    }

    proved require if same_formulas {
      every id: Code { keeps_formula(before, after, id) }
    }

    proved require if same_artwork {
      every id: Code { keeps_artwork(before, after, id) }
    }
  }
}

fn guard_references(before: State, after: State, edit tx: Tx) {
  tx.guard_rule(
    "a study's recipes exist",
    after.studies.all_new_values(
      before.studies,
      it => it.recipes,
      ids => ids.all(id => after.recipes.has(id)),
    ),
    message: "One of the study's recipes doesn't exist.",
  )

  tx.guard_rule(
    "a product's recipes exist",
    after.products.all_new_values(
      before.products,
      it => it.recipes,
      changes => changes.all(change => after.recipes.has(change.recipe)),
    ),
    message: "One of the product's recipes doesn't exist.",
  )

  tx.guard_rule(
    "a design's product exists",
    after.designs.all_new_values(before.designs, it => it.product, id => after.products.has(id)),
    message: "The design's product doesn't exist.",
  )

  tx.guard_rule(
    "a design's claims exist",
    after.designs.all_new_values(
      before.designs,
      it => it.claims,
      ids => ids.all(id => after.claims.has(id)),
    ),
    message: "One of the design's claims doesn't exist.",
  )

  tx.guard_rule(
    "a listing's design and market exist",
    after.listings.all_changes(before.listings, ((design, market), _, now) => {
      now is none or (after.designs.has(design) and after.markets.has(market))
    }),
    message: "The design or the market doesn't exist.",
  )
}

fn State.covers(self, study: Code, recipe: Code) -> Bool {
  @studies.get(study) is some(found) and found.recipes.has(recipe)
}

fn guard_links(before: State, after: State, edit tx: Tx) {
  tx.guard_rule(
    "a link's claim, market and study exist",
    after.links.all_changes(before.links, ((claim_id, market, _, study), _, now) => {
      now is none
        or (after.claims.has(claim_id) and after.markets.has(market) and after.studies.has(study))
    }),
    message: "The claim, the market or the study doesn't exist.",
  )

  tx.guard_rule(
    "a link's study covers its recipe",
    after.links.all_changes(
      before.links,
      ((_, _, recipe, study), _, now) => now is none or after.covers(study, recipe),
    ),
    message: "The study doesn't cover that recipe.",
  )

  tx.guard_rule(
    "a study goes on covering its links' recipes",
    after.studies.all_changes(before.studies, (id, _, _) => {
      after.links
        .all_with_key(it => it.study, id)
        .keys()
        .all(((_, _, recipe, _)) => after.covers(id, recipe))
    }),
    message: "A claim is linked to this study for a recipe that it would no longer cover. Unlink it first.",
  )

  // This bounds the work of one plan.
  tx.guard_rule(
    "a claim has at most 1,000 links in a market",
    after.links.all_changes(
      before.links,
      ((claim_id, market, _, _), _, _) => after.links.count_under((claim_id, market)) <= 1_000,
    ),
    message: "A claim can have at most 1,000 links in one market.",
  )
}

fn guard_orders(before: State, after: State, edit tx: Tx) {
  tx.guard_rule(
    "an order's design is in its market",
    after.orders.all_changes(
      before.orders,
      ((design, market, _), _, now) => now is none or after.listings.has((design, market)),
    ),
    message: "The design isn't in that market.",
  )

  tx.guard_rule(
    "a design has at most 200 orders in a market",
    after.orders.all_changes(
      before.orders,
      ((design, market, _), _, _) => after.orders.count_under((design, market)) <= 200,
    ),
    message: "A design can have at most 200 orders in one market.",
  )
}

fn guard_removals(before: State, after: State, edit tx: Tx) {
  tx.guard_rule(
    "a market that's in use stays",
    after.markets.all_changes(before.markets, (id, _, now) => {
      users =
        after.links.count_by(it => it.market, id) + after.listings.count_by(it => it.market, id)
      now is not none or users == 0
    }),
    message: "A link or a design still has this market.",
  )

  tx.guard_rule(
    "a claim that's in use stays",
    after.claims.all_changes(before.claims, (id, _, now) => {
      now is not none
        or after.links.count_under(id) + after.designs.count_by(it => it.claim_id, id) == 0
    }),
    message: "A link or a design still has this claim.",
  )

  tx.guard_rule(
    "a recipe that's in use stays",
    after.recipes.all_changes(before.recipes, (id, _, now) => {
      users =
        after.products.count_by(it => it.recipe, id) + after.studies.count_by(it => it.recipe, id)
      now is not none or users == 0
    }),
    message: "A product or a study still has this recipe.",
  )

  tx.guard_rule(
    "a product that's in use stays",
    after.products.all_changes(before.products, (id, _, now) => {
      now is not none or after.designs.count_by(it => it.product, id) == 0
    }),
    message: "A design still has this product.",
  )

  tx.guard_rule(
    "a design that's on sale stays",
    after.designs.all_changes(before.designs, (id, _, now) => {
      now is not none or after.listings.count_under(id) == 0
    }),
    message: "The design is still listed in a market.",
  )

  tx.guard_rule(
    "a listing that has orders stays",
    after.listings.all_changes(
      before.listings,
      (key, _, now) => now is not none or after.orders.count_under(key) == 0,
    ),
    message: "The design still has orders in this market.",
  )
}
