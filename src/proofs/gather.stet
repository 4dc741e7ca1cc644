// Why what's proved of a package is true of the records that it was gathered from.
part of gather

proof fn same_evidence(state: State, offer: Offer, box: Package) {
  require is_package_for(state, offer, box)

  claim every recipe: Code {
    every day: Int {
      (every printed in box.case.claims { stops.has_evidence(box.case, printed, recipe, day) })
        == promises.is_usable(state, offer, recipe, day, day)
    }
  }
}

proof fn same_safety(state: State, offer: Offer, box: Package, recipe: Code, day: Int, life: Int) {
  require is_package_for(state, offer, box)

  claim stops.is_safe(box.case, recipe, day, life)
    == promises.is_usable(state, offer, recipe, day, day + life)
}

proof fn one_in_force(changes: recipe_changes.Changes, day: Int) {
  claim (any at in 0..changes.size { is_in_force(changes, at, day) })
    == (changes[0].from.day_number() <= day)
  claim every a in 0..changes.size {
    every b in 0..a {
      not (is_in_force(changes, a, day) and is_in_force(changes, b, day))
    }
  }
}

// No study lasts until the horizon, so nothing is lost by ending the search there.
proof fn unusable_from_horizon(state: State, offer: Offer, recipe: Code, day: Int) {
  require day >= horizon

  claim not is_supported(state, offer.claims[0], offer.market, recipe, day)
}

proof fn same_fill_day(state: State, offer: Offer, box: Package, day: Int) {
  require is_package_for(state, offer, box)

  claim schedule.can_fill(box, day) == promises.may_fill(state, offer, day)

  one_in_force(offer.changes, day)
  prove every change in offer.changes {
    stops.is_safe(box.case, change.recipe, day, box.lead.life())
      == promises.is_usable(state, offer, change.recipe, day, day + box.lead.life())
  } by {
    same_safety(state, offer, box, change.recipe, day, box.lead.life())
  }

  prove every change in offer.changes {
    if day >= horizon {
      not is_supported(state, offer.claims[0], offer.market, change.recipe, day)
    }
  } by {
    unusable_from_horizon(state, offer, change.recipe, day)
  }
}

proof fn same_ship_day(state: State, offer: Offer, box: Package, recipe: Code, day: Int) {
  require is_package_for(state, offer, box)

  claim schedule.can_ship(box, recipe, day) == promises.may_ship(state, offer, recipe, day)

  if day >= horizon { unusable_from_horizon(state, offer, recipe, day) }
}

proof fn same_days(state: State, offer: Offer, box: Package) {
  require is_package_for(state, offer, box)

  claim every day: Int {
    schedule.can_fill(box, day) == promises.may_fill(state, offer, day)
  } by {
    same_fill_day(state, offer, box, day)
  }

  claim every recipe: Code {
    every day: Int {
      schedule.can_ship(box, recipe, day) == promises.may_ship(state, offer, recipe, day)
    }
  } by {
    same_ship_day(state, offer, box, recipe, day)
  }
}

proof fn same_deadlines(state: State, offer: Offer, box: Package, found: [Deadline], today: Int) {
  require is_package_for(state, offer, box)
  require every deadline in found { deadlines.is_real(deadline, box, today) }
  require deadlines.is_complete(found, box, today)

  claim promises.are_right_deadlines(state, offer, found, today)
}

proof fn same_orders(state: State, offer: Offer, orders: [(Code, Order)], uses: [supply.OrderUse]) {
  require are_orders_of(state, (offer.design, offer.market), orders)
  require supply.lists(uses, offer.stock, orders)

  claim promises.are_right_orders(state, offer, uses)
}

proof fn same_outlook(
  state: State,
  offer: Offer,
  box: Package,
  orders: [(Code, Order)],
  found: Outlook,
  today: Int,
) {
  require is_package_for(state, offer, box)
  require are_orders_of(state, (offer.design, offer.market), orders)
  require plan.is_outlook_for(found, box, offer.stock, orders, today)

  claim promises.is_right_outlook(state, offer, found, today)

  same_days(state, offer, box)
  same_orders(state, offer, orders, found.orders)
  filter_same(
    range_list(offer.stock.counted_on.day_number(), horizon + 1),
    day => schedule.can_fill(box, day),
    day => promises.may_fill(state, offer, day),
  )
}
