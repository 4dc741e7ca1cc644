// Who may change each table.
part of state

fn only_admin_changes_people(before: State, after: State, tx: Tx) -> Bool {
  is_admin = tx.role >= admin_role
  after.people.all_changes(before.people, (_, _, _) => is_admin)
}

fn only_legal_changes_evidence(before: State, after: State, tx: Tx) -> Bool {
  is_legal = before.has_role(tx.user_id, :legal_reviewer)
  after.markets.all_changes(before.markets, (_, _, _) => is_legal)
    and after.claims.all_changes(before.claims, (_, _, _) => is_legal)
    and after.studies.all_changes(before.studies, (_, _, _) => is_legal)
    and after.links.all_changes(before.links, (_, _, _) => is_legal)
    and after.unlinked.all_changes(before.unlinked, (_, _, _) => is_legal)
    and after.removed_claims.all_changes(before.removed_claims, (_, _, _) => is_legal)
    and after.removed_studies.all_changes(before.removed_studies, (_, _, _) => is_legal)
}

fn only_brand_changes_packaging(before: State, after: State, tx: Tx) -> Bool {
  // This has every table that the two rules above don't. A new one won't compile until it's listed.
  State {
    recipes,
    products,
    designs,
    listings,
    orders,
    removed_recipes,
    removed_designs,
    people: _,
    markets: _,
    claims: _,
    studies: _,
    links: _,
    unlinked: _,
    removed_claims: _,
    removed_studies: _,
  } = after

  is_brand = before.has_role(tx.user_id, :brand_manager)
  recipes.all_changes(before.recipes, (_, _, _) => is_brand)
    and products.all_changes(before.products, (_, _, _) => is_brand)
    and designs.all_changes(before.designs, (_, _, _) => is_brand)
    and listings.all_changes(before.listings, (_, _, _) => is_brand)
    and orders.all_changes(before.orders, (_, _, _) => is_brand)
    and removed_recipes.all_changes(before.removed_recipes, (_, _, _) => is_brand)
    and removed_designs.all_changes(before.removed_designs, (_, _, _) => is_brand)
}
