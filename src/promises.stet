// What an answer has to mean, in terms of the stored records alone. Only claims use this module, so
// keep it apart from the code that it judges.
import time
import ./deadlines { Deadline }
import ./fields { Code, Codes, Day, PalletSize }
import ./plan { Plan }
import ./recipe_changes { Changes, is_in_force }
import ./schedule { Lead }
import ./spans { horizon, is_nearest_run }
import ./state { Listing, ListingKey, State }
import ./stock { Stock, filling_days }
import ./supply { OrderUse, Outlook }
import ./usage

// One design in one market.
pub spec data Offer {
  design: Code,
  claims: Codes,
  market: Code,
  changes: Changes,
  lead: Lead,
  boxes_per_pallet: PalletSize,
  stock: Stock,
}

// Returns none if the design or its product is missing.
pub spec fn offer_for(state: State, key: ListingKey, listing: Listing) -> Offer? {
  design = try state.designs.row(key.0)
  product = try state.products.row(design.product)
  lead = Lead {
    print_days: design.print_days,
    fill_days: design.fill_days,
    ship_days: listing.ship_days,
    shelf_days: listing.shelf_days,
  }

  Offer {
    design: key.0,
    claims: design.claims,
    market: key.1,
    changes: product.recipes,
    lead,
    boxes_per_pallet: design.boxes_per_pallet,
    stock: listing.stock,
  }
}

// A reviewer has linked a study for just this claim, market and recipe. The study covers that
// recipe, and is valid on this day.
pub spec fn is_supported(
  state: State,
  claim_id: Code,
  market: Code,
  recipe: Code,
  day: Int,
) -> Bool {
  any study_id: Code {
    state.links.row((claim_id, market, recipe, study_id)) is not none
      and state.studies.row(study_id) is some(study)
      and study.recipes.has(recipe)
      and study.valid_from.day_number() <= day <= study.valid_through.day_number()
  }
}

// Every claim on the design has evidence for this recipe on all of these days.
pub spec fn is_usable(state: State, offer: Offer, recipe: Code, first: Int, last: Int) -> Bool {
  every claim_id in offer.claims {
    every day in first..=last { is_supported(state, claim_id, offer.market, recipe, day) }
  }
}

// A box that's filled on this day, with that day's recipe, is usable until it leaves the shelf.
pub spec fn may_fill(state: State, offer: Offer, day: Int) -> Bool {
  any at in 0..offer.changes.size {
    is_in_force(offer.changes, at, day)
      and is_usable(state, offer, offer.changes[at].recipe, day, day + offer.lead.life())
  }
}

// The product has had this recipe by that day, and a box of it is usable until it leaves the shelf.
pub spec fn may_ship(state: State, offer: Offer, recipe: Code, day: Int) -> Bool {
  (any change in offer.changes { change.recipe == recipe and change.from.day_number() <= day })
    and is_usable(state, offer, recipe, day, day + offer.lead.ship_days + offer.lead.shelf_days)
}

// Rules 1 and 2: the plan has today's recipe, and is usable just if every claim is supported for
// it.
pub spec fn has_right_status(state: State, offer: Offer, found: Plan, today: Int) -> Bool {
  found.can_fill == may_fill(state, offer, today)
    and if found.recipe is some(recipe) {
      (any at in 0..offer.changes.size {
        is_in_force(offer.changes, at, today) and offer.changes[at].recipe == recipe
      }) and found.is_usable == is_usable(state, offer, recipe, today, today)
    } else {
      not found.is_usable and today < offer.changes[0].from.day_number()
    }
}

// Rule 3: the boxes add up, and the used ones are those that sell while filling is allowed.
pub spec fn has_right_stock(state: State, offer: Offer, found: Plan) -> Bool {
  found.stock.is_right_for(
    offer.stock,
    filling_days(offer.stock, day => may_fill(state, offer, day)),
  )
}

// They're the stored orders that arrive after the count, each once, in the order of use.
pub spec fn are_right_orders(state: State, offer: Offer, found: [OrderUse]) -> Bool {
  opaque
  usage.are_in_order_of_use(found)
    and (every order in found {
      state.orders.row((offer.design, offer.market, order.id)) is some(stored)
        and stored.boxes == order.boxes
        and stored.arrives_on == order.arrives_on
        and stored.arrives_on > offer.stock.counted_on
    })
    and every id: Code {
      state.orders.row((offer.design, offer.market, id)) is not some(stored)
        or stored.arrives_on <= offer.stock.counted_on
        or any order in found { order.id == id }
    }
}

// Rules 3, 11 and 12, which usage.stet spells out.
pub spec fn is_right_outlook(state: State, offer: Offer, found: Outlook, today: Int) -> Bool {
  opaque
  sales = usage.sales_for(offer.stock, day => may_fill(state, offer, day))
  are_right_orders(state, offer, found.orders)
    and usage.is_right_outlook(
      sales, offer.stock, offer.lead.print_days, offer.boxes_per_pallet, today, found,
    )
}

// Rule 4, for printing and filling.
pub spec fn has_right_filling(state: State, offer: Offer, found: Plan, today: Int) -> Bool {
  if found.filling is some(window) {
    (first, last) = (window.first_fill.day_number(), window.last_fill.day_number())
    is_nearest_run(first, last, today, day => may_fill(state, offer, day))
      and window.last_print.day_number() + offer.lead.print_days == last
  } else {
    every day: Int { not may_fill(state, offer, day) }
  }
}

// Rule 4, for shipping. A recipe that isn't listed can never be shipped.
pub spec fn has_right_shipping(state: State, offer: Offer, found: Plan, today: Int) -> Bool {
  (every window in found.shipping {
    is_nearest_run(
      window.first_ship.day_number(),
      window.last_ship.day_number(),
      today,
      day => may_ship(state, offer, window.recipe, day),
    )
  })
    and every change in offer.changes {
      (any window in found.shipping { window.recipe == change.recipe })
        or every day: Int { not may_ship(state, offer, change.recipe, day) }
    }
}

// It's for one of the design's claims, which does lack that evidence, and uses its study time.
pub spec fn is_real(state: State, offer: Offer, deadline: Deadline, today: Int) -> Bool {
  offer.claims.has(deadline.claim_id)
    and state.claims.row(deadline.claim_id) is some(stored)
    and deadline.counts_back(offer.lead.print_days, stored.study_days, today)
    and deadline.is_for_lapse(
      offer.changes,
      offer.lead.life(),
      today,
      day => is_supported(state, deadline.claim_id, offer.market, deadline.recipe, day),
    )
}

// Rule 5: on each day from today on that a box would be out, each claim has evidence or a deadline.
pub spec fn is_complete(state: State, offer: Offer, found: [Deadline], today: Int) -> Bool {
  every claim_id in offer.claims {
    every at, change in offer.changes {
      every filled in change.from.day_number()..=horizon {
        every day in max(filled, today)..=filled + offer.lead.life() {
          not is_in_force(offer.changes, at, filled)
            or is_supported(state, claim_id, offer.market, change.recipe, day)
            or any deadline in found { deadline.saves(claim_id, change.recipe, filled, day) }
        }
      }
    }
  }
}

pub spec fn are_right_deadlines(state: State, offer: Offer, found: [Deadline], today: Int) -> Bool {
  (every deadline in found { is_real(state, offer, deadline, today) })
    and is_complete(state, offer, found, today)
}

// The records show that at this moment a link for the claim in this market was added or removed,
// or a study with such a link was saved.
pub spec fn is_change_time(state: State, claim_id: Code, market: Code, moment: Moment) -> Bool {
  state.unlinked.row((claim_id, market)) == moment or any recipe: Code {
    any study_id: Code {
      state.links.row((claim_id, market, recipe, study_id)) is some(link)
        and (link.linked_at == moment or state.studies.row(study_id)?.saved_at == moment)
    }
  }
}

// Rule 14: the evidence for one of the design's claims changed on a day after the count.
pub spec fn needs_recount(state: State, offer: Offer) -> Bool {
  opaque
  any claim_id in offer.claims {
    any moment: Moment {
      is_change_time(state, claim_id, offer.market, moment)
        and time.date(moment) > offer.stock.counted_on
    }
  }
}

pub spec fn is_right_plan(state: State, offer: Offer, found: Plan, on: Day) -> Bool {
  opaque
  today = on.day_number()
  found.on == on
    and has_right_status(state, offer, found, today)
    and has_right_stock(state, offer, found)
    and has_right_filling(state, offer, found, today)
    and has_right_shipping(state, offer, found, today)
    and are_right_deadlines(state, offer, found.deadlines, today)
    and is_right_outlook(state, offer, found.outlook.value, today)
}
