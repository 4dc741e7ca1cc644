// No record names one that doesn't exist, and links and orders stay within their limits.
part of state

fn guard_references(before: State, after: State, edit tx: Tx) {
  tx.guard_rule(
    "a study's recipes exist",
    after.studies.all_new_values(
      before.studies,
      it => it.recipes,
      ids => ids.all(id => after.recipes.has(id)),
    ),
    message: "One of the study's recipes doesn't exist.",
  )

  tx.guard_rule(
    "a product's recipes exist",
    after.products.all_new_values(
      before.products,
      it => it.recipes,
      changes => changes.all(change => after.recipes.has(change.recipe)),
    ),
    message: "One of the product's recipes doesn't exist.",
  )

  tx.guard_rule(
    "a design's product exists",
    after.designs.all_new_values(before.designs, it => it.product, id => after.products.has(id)),
    message: "The design's product doesn't exist.",
  )

  tx.guard_rule(
    "a design's claims exist",
    after.designs.all_new_values(
      before.designs,
      it => it.claims,
      ids => ids.all(id => after.claims.has(id)),
    ),
    message: "One of the design's claims doesn't exist.",
  )

  tx.guard_rule(
    "a listing's design and market exist",
    after.listings.all_changes(before.listings, ((design, market), _, now) => {
      now is none or (after.designs.has(design) and after.markets.has(market))
    }),
    message: "The design or the market doesn't exist.",
  )
}

fn State.covers(self, study: Code, recipe: Code) -> Bool {
  @studies.get(study) is some(found) and found.recipes.has(recipe)
}

fn guard_links(before: State, after: State, edit tx: Tx) {
  tx.guard_rule(
    "a link's claim, market and study exist",
    after.links.all_changes(before.links, ((claim_id, market, _, study), _, now) => {
      now is none
        or (after.claims.has(claim_id) and after.markets.has(market) and after.studies.has(study))
    }),
    message: "The claim, the market or the study doesn't exist.",
  )

  tx.guard_rule(
    "a link's study covers its recipe",
    after.links.all_changes(
      before.links,
      ((_, _, recipe, study), _, now) => now is none or after.covers(study, recipe),
    ),
    message: "The study doesn't cover that recipe.",
  )

  tx.guard_rule(
    "a study goes on covering its links' recipes",
    after.studies.all_changes(before.studies, (id, _, _) => {
      after.links
        .all_with_key(it => it.study, id)
        .keys()
        .all(((_, _, recipe, _)) => after.covers(id, recipe))
    }),
    message: "A claim is linked to this study for a recipe that it would no longer cover. Unlink it first.",
  )

  // This bounds the work of one plan.
  tx.guard_rule(
    "a claim has at most 1,000 links in a market",
    after.links.all_changes(
      before.links,
      ((claim_id, market, _, _), _, _) => after.links.count_under((claim_id, market)) <= 1_000,
    ),
    message: "A claim can have at most 1,000 links in one market.",
  )
}

fn guard_orders(before: State, after: State, edit tx: Tx) {
  tx.guard_rule(
    "an order's design is in its market",
    after.orders.all_changes(
      before.orders,
      ((design, market, _), _, now) => now is none or after.listings.has((design, market)),
    ),
    message: "The design isn't in that market.",
  )

  tx.guard_rule(
    "a design has at most 200 orders in a market",
    after.orders.all_changes(
      before.orders,
      ((design, market, _), _, _) => after.orders.count_under((design, market)) <= 200,
    ),
    message: "A design can have at most 200 orders in one market.",
  )
}

fn guard_removals(before: State, after: State, edit tx: Tx) {
  tx.guard_rule(
    "a market that's in use stays",
    after.markets.all_changes(before.markets, (id, _, now) => {
      users =
        after.links.count_by(it => it.market, id) + after.listings.count_by(it => it.market, id)
      now is not none or users == 0
    }),
    message: "A link or a design still has this market.",
  )

  tx.guard_rule(
    "a claim that's in use stays",
    after.claims.all_changes(before.claims, (id, _, now) => {
      now is not none
        or after.links.count_under(id) + after.designs.count_by(it => it.claim_id, id) == 0
    }),
    message: "A link or a design still has this claim.",
  )

  tx.guard_rule(
    "a recipe that's in use stays",
    after.recipes.all_changes(before.recipes, (id, _, now) => {
      users =
        after.products.count_by(it => it.recipe, id) + after.studies.count_by(it => it.recipe, id)
      now is not none or users == 0
    }),
    message: "A product or a study still has this recipe.",
  )

  tx.guard_rule(
    "a product that's in use stays",
    after.products.all_changes(before.products, (id, _, now) => {
      now is not none or after.designs.count_by(it => it.product, id) == 0
    }),
    message: "A design still has this product.",
  )

  tx.guard_rule(
    "a design that's on sale stays",
    after.designs.all_changes(before.designs, (id, _, now) => {
      now is not none or after.listings.count_under(id) == 0
    }),
    message: "The design is still listed in a market.",
  )

  tx.guard_rule(
    "a listing that has orders stays",
    after.listings.all_changes(
      before.listings,
      (key, _, now) => now is not none or after.orders.count_under(key) == 0,
    ),
    message: "The design still has orders in this market.",
  )
}
