// What was approved stays what it was, even if it's removed and added again.
part of state

// What an id stands for, whether or not its record has been removed.
fn State.known_claim(self, id: Code) -> Claim? { @claims.get(id) else @removed_claims.get(id) }
fn State.known_recipe(self, id: Code) -> Recipe? { @recipes.get(id) else @removed_recipes.get(id) }
fn State.known_design(self, id: Code) -> Design? { @designs.get(id) else @removed_designs.get(id) }

fn keeps_wording(before: State, after: State, id: Code) -> Bool {
  approved = before.known_claim(id) else return true
  after.known_claim(id)?.wording == approved.wording
}

fn keeps_formula(before: State, after: State, id: Code) -> Bool {
  approved = before.known_recipe(id) else return true
  after.known_recipe(id) == approved
}

fn keeps_artwork(before: State, after: State, id: Code) -> Bool {
  printed = before.known_design(id) else return true
  after.known_design(id) is some(edited)
    and edited.product == printed.product
    and printed.claims.all(claim_id => edited.claims.has(claim_id))
    and edited.claims.all(claim_id => printed.claims.has(claim_id))
}

inline fn guard_approved(before: State, after: State, edit tx: Tx) {
  same_wordings = after.claims.all_changes(
    before.claims,
    (id, _, _) => keeps_wording(before, after, id),
  )
    and after.removed_claims.all_changes(
      before.removed_claims,
      (id, _, _) => keeps_wording(before, after, id),
    )
  tx.guard_rule(
    "a claim's wording is fixed",
    same_wordings,
    message: "A claim can't be reworded, even after it's removed. Add one with a new id, and link it to its evidence.",
  )

  same_formulas = after.recipes.all_changes(
    before.recipes,
    (id, _, _) => keeps_formula(before, after, id),
  )
    and after.removed_recipes.all_changes(
      before.removed_recipes,
      (id, _, _) => keeps_formula(before, after, id),
    )
  tx.guard_rule(
    "a recipe is fixed",
    same_formulas,
    message: "A recipe can't be altered, even after it's removed. Add one with a new id, and change the product to it.",
  )

  same_artwork = after.designs.all_changes(
    before.designs,
    (id, _, _) => keeps_artwork(before, after, id),
  )
    and after.removed_designs.all_changes(
      before.removed_designs,
      (id, _, _) => keeps_artwork(before, after, id),
    )
  tx.guard_rule(
    "a design's product and claims are fixed",
    same_artwork,
    message: "A design's product and claims can't be changed, even after it's removed. Add one with a new id.",
  )

  // Those tests read only the rows that changed, but no id at all loses or changes its meaning. So
  // what holds of one change holds of any number of them.
  if not tx.skips_proof {
    proved require if same_wordings {
      every id: Code { keeps_wording(before, after, id) }
    }

    proved require if same_formulas {
      every id: Code { keeps_formula(before, after, id) }
    }

    proved require if same_artwork {
      every id: Code { keeps_artwork(before, after, id) }
    }
  }
}
