// The days on which a design's boxes may be filled and shipped for one market.
import ./fields { Code, Days, PalletSize }
import ./recipe_changes { Changes, is_in_force }
import ./spans { Span, are_apart, horizon, is_in_any }
import ./stops { Case, Period, is_safe }

// How long each stage of a box's way takes: from the print order until it can be filled, from then
// until it can be shipped, from then until it's on a shelf, and from then until it's sold.
pub data Lead { print_days: Days, fill_days: Days, ship_days: Days, shelf_days: Days }

// The days from a box's filling until it leaves the shelf.
pub spec fn Lead.life(self) -> Int { @fill_days + @ship_days + @shelf_days }

pub fn Lead.days_to_sale(self) -> Size {
  claim result == @life()

  @fill_days + @ship_days + @shelf_days
}

// All that decides the dates of one design in one market, and how its boxes are ordered.
pub data Package { case: Case, changes: Changes, lead: Lead, boxes_per_pallet: PalletSize }

// A box that's filled on this day, with that day's recipe, has evidence until it leaves the shelf.
pub spec fn can_fill(package: Package, day: Int) -> Bool {
  package.changes[0].from.day_number() <= day <= horizon
    and every at in 0..package.changes.size { not fails_under(package, at, day) }
}

spec fn fails_under(package: Package, at: Int, day: Int) -> Bool {
  is_in_force(package.changes, at, day)
    and not is_safe(package.case, package.changes[at].recipe, day, package.lead.life())
}

pub spec fn can_ship(package: Package, recipe: Code, day: Int) -> Bool {
  (any change in package.changes { change.recipe == recipe and change.from.day_number() <= day })
    and day <= horizon
    and is_safe(package.case, recipe, day, package.lead.ship_days + package.lead.shelf_days)
}

fn Package.lifetime(self) -> Span { Span { first: @changes[0].from.day_number(), last: horizon } }

// Returns the days on which a lapse stops the filling, under any of the product's recipes.
fn Package.fill_stops(self) -> List<Span> {
  claim every day: Int {
    is_in_any(result, day)
      == (day <= horizon and any at in 0..@changes.size { fails_under(self, at, day) })
  }

  life = @lead.days_to_sale()
  var found = List<Span>()
  for at in 0..@changes.size {
    found.append(stops.stops_in(@case, recipe_changes.period(@changes, at), life))
  }

  found
}

// Returns each unbroken run of days on which boxes may be filled.
pub fn Package.fill_windows(self) -> List<Span> {
  claim every day: Int { is_in_any(result, day) == can_fill(self, day) }
  claim are_apart(result)

  spans.gaps(@lifetime(), @fill_stops())
}

// The same for shipping boxes that hold this recipe, from the product's first day with it. They can
// wait in a warehouse, so that goes on after the product has changed to another.
pub fn Package.ship_windows(self, recipe: Code) -> List<Span> {
  claim every day: Int { is_in_any(result, day) == can_ship(self, recipe, day) }
  claim are_apart(result)

  starts = @changes.filter(change => change.recipe == recipe).map(it => it.from.day_number())
  first = starts.min() else return []
  period = Period { recipe, days: Span { first, last: horizon } }
  spans.gaps(period.days, stops.stops_in(@case, period, @lead.ship_days + @lead.shelf_days))
}
