// Collects from the stored rows all that one plan depends on, and has the plan made. Nothing is
// cached, so a plan can't lag behind a change to a study or a recipe.
part proofs/gather

import ./deadlines { Deadline }
import ./evidence { Subject, Support, is_backed }
import ./fields { Code, Day }
import ./promises { Offer, is_supported, offer_for }
import ./plan { Plan }
import ./recipe_changes { is_in_force }
import ./schedule { Lead, Package }
import ./spans { horizon }
import ./state { Listing, ListingKey, State }
import ./stops { Case, PrintedClaim }
import ./supply { Order, Outlook }

// A reviewer has linked this study for just this claim, market and recipe. The study covers that
// recipe, and is valid on just these days.
spec fn rests_on(state: State, given: Support, study_id: Code) -> Bool {
  Subject { claim_id, market, recipe } = given.subject
  state.links.row((claim_id, market, recipe, study_id)) is not none
    and state.studies.row(study_id) is some(study)
    and study.recipes.has(recipe)
    and given.valid.first == study.valid_from.day_number()
    and given.valid.last == study.valid_through.day_number()
}

spec fn is_on_record(state: State, given: Support) -> Bool {
  any study_id: Code { rests_on(state, given, study_id) }
}

// The supports back this claim in this market for just the recipes and days that the records do.
spec fn matches_records(state: State, supports: [Support], claim_id: Code, market: Code) -> Bool {
  every recipe: Code {
    every day: Int {
      is_backed(supports, Subject { claim_id, market, recipe }, day)
        == is_supported(state, claim_id, market, recipe, day)
    }
  }
}

fn supports_for(state: State, claim_id: Code, market: Code) -> List<Support> {
  claim every given in result { is_on_record(state, given) }
  claim matches_records(state, result, claim_id, market)

  keys = state.links.all().under((claim_id, market)).keys()
  prove every recipe: Code {
    every study_id: Code {
      state.links.row((claim_id, market, recipe, study_id)) is none
        or keys.has((claim_id, market, recipe, study_id))
    }
  }

  var found = List<Support>()
  for at, (linked_claim, linked_market, recipe, study_id) in keys {
    invariant found.size == at
    invariant every i in 0..at {
      found[i].subject == Subject { claim_id: keys[i].0, market: keys[i].1, recipe: keys[i].2 }
        and rests_on(state, found[i], keys[i].3)
    }

    subject = Subject { claim_id: linked_claim, market: linked_market, recipe }
    if_covered = state.studies.read(study_id, study => evidence.support(subject, study))
      else panic("a link's study exists")
    given = if_covered else panic("a link's study covers its recipe")
    found.push(given)
  }

  found
}

// The claim has its stored study time, all of its evidence, and none that isn't on record.
spec fn is_as_stored(state: State, printed: PrintedClaim, market: Code) -> Bool {
  state.claims.row(printed.id)?.study_days == printed.study_days
    and matches_records(state, printed.supports, printed.id, market)
    and every given in printed.supports { is_on_record(state, given) }
}

fn printed_claim(state: State, id: Code, market: Code) -> PrintedClaim {
  claim result.id == id and is_as_stored(state, result, market)

  stored = state.claims.get(id) else panic("a design's claims exist")
  PrintedClaim { id, study_days: stored.study_days, supports: supports_for(state, id, market) }
}

spec fn is_package_for(state: State, offer: Offer, box: Package) -> Bool {
  box.case.market == offer.market
    and box.case.claims.map(printed => printed.id) == offer.claims
    and (every printed in box.case.claims { is_as_stored(state, printed, offer.market) })
    and box.changes == offer.changes
    and box.lead == offer.lead
    and box.boxes_per_pallet == offer.boxes_per_pallet
}

fn package(state: State, design_id: Code, market: Code, listing: Listing) -> Package {
  claim result.case.market == market
  claim every printed in result.case.claims { is_as_stored(state, printed, market) }
  claim state.designs.row(design_id) is some(design)
    and result.case.claims.map(printed => printed.id) == design.claims
    and state.products.row(design.product)?.recipes == result.changes
    and result.lead.print_days == design.print_days
    and result.lead.fill_days == design.fill_days
    and result.boxes_per_pallet == design.boxes_per_pallet
  claim result.lead.ship_days == listing.ship_days and result.lead.shelf_days == listing.shelf_days

  design = state.designs.get(design_id) else panic("a listing's design exists")
  product = state.products.get(design.product) else panic("a design's product exists")
  lead = Lead {
    print_days: design.print_days,
    fill_days: design.fill_days,
    ship_days: listing.ship_days,
    shelf_days: listing.shelf_days,
  }

  claims = design.claims.map(id => printed_claim(state, id, market))
  Package {
    case: Case { claims, market },
    changes: product.recipes,
    lead,
    boxes_per_pallet: design.boxes_per_pallet,
  }
}

spec fn are_orders_of(state: State, key: ListingKey, orders: [(Code, Order)]) -> Bool {
  orders.all_distinct(entry => entry.0)
    and (every entry in orders { state.orders.row((key.0, key.1, entry.0)) == entry.1 })
    and every id: Code {
      state.orders.row((key.0, key.1, id)) is not some(order) or orders.has((id, order))
    }
}

// Returns each of the listing's orders, with its id.
fn orders_for(state: State, key: ListingKey) -> List<(Code, Order)> {
  claim are_orders_of(state, key, result)

  (design, market) = key
  rows = state.orders.all().under((design, market)).to_list()
  prove every row in rows { row.0.0 == design and row.0.1 == market }
  prove every id: Code {
    state.orders.row((design, market, id)) is not some(order)
      or rows.has(((design, market, id), order))
  }

  rows.map((((_, _, id), order)) => (id, order))
}

pub fn plan_for(state: State, key: ListingKey, listing: Listing, on: Day) -> Plan {
  claim offer_for(state, key, listing) is some(offer)
    and promises.is_right_plan(state, offer, result, on)

  box = package(state, key.0, key.1, listing)
  orders = orders_for(state, key)
  found = plan.make(box, listing.stock, orders, on)
  proof if offer_for(state, key, listing) is some(offer) {
    same_evidence(state, offer, box)
    same_days(state, offer, box)
    same_deadlines(state, offer, box, found.deadlines, on.day_number())
    same_outlook(state, offer, box, orders, found.outlook.value, on.day_number())
    prove promises.has_right_filling(state, offer, found, on.day_number())
    prove promises.has_right_shipping(state, offer, found, on.day_number())
  }

  found
}

pub fn deadlines_for(state: State, key: ListingKey, listing: Listing, on: Day) -> List<Deadline> {
  claim offer_for(state, key, listing) is some(offer)
    and promises.are_right_deadlines(state, offer, result, on.day_number())
  claim result.all_distinct(deadline => deadline.lapse_id())

  box = package(state, key.0, key.1, listing)
  found = deadlines.outstanding(box, on.day_number())
  proof if offer_for(state, key, listing) is some(offer) {
    same_deadlines(state, offer, box, found, on.day_number())
  }

  found
}

pub fn outlook_for(state: State, key: ListingKey, listing: Listing, on: Day) -> Outlook {
  claim offer_for(state, key, listing) is some(offer)
    and promises.is_right_outlook(state, offer, result, on.day_number())

  box = package(state, key.0, key.1, listing)
  orders = orders_for(state, key)
  found = plan.outlook(box, box.fill_windows(), listing.stock, orders, on)
  proof if offer_for(state, key, listing) is some(offer) {
    same_outlook(state, offer, box, orders, found, on.day_number())
  }

  found
}
