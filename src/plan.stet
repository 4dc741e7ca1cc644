// All that the service says about one design in one market, as seen on one day.
import format { Flat }
import json { Json }
import time { Date, DayNumber }
import ./deadlines { Deadline }
import ./evidence { Subject }
import ./fields { Code, Day }
import ./recipe_changes { is_in_force }
import ./schedule { Package, can_fill, can_ship }
import ./spans { Span, are_apart, horizon, is_in_any, is_nearest_run }
import ./stock { Projection, Stock, filling_days }
import ./stops { Case, has_evidence }
import ./supply { Order, Outlook }
import ./usage

// An unbroken run of days on which boxes may be filled, and the last day to order boxes for it.
pub data FillWindow is Json { last_print: Date, first_fill: Date, last_fill: Date }

pub data ShipWindow is Json { recipe: Code, first_ship: Date, last_ship: Date }

pub data Plan {
  on: Date,
  recipe: Code?,
  is_usable: Bool,
  can_fill: Bool,
  filling: FillWindow?,
  shipping: List<ShipWindow>,
  stock: Projection,
  deadlines: List<Deadline>,
  outlook: Flat<Outlook>,
}

pub Plan is Json { writes_null = true }

// Returns the window that's open today, or else the next to open, or else the last to have closed.
fn nearest(windows: [Span], today: Int) -> Span? {
  proved require are_apart(windows)

  claim (result is none) == windows.is_empty()
  claim if result is some(window) {
    windows.has(window)
      and is_nearest_run(window.first, window.last, today, day => is_in_any(windows, day))
  }

  windows.first_where(window => window.last >= today) else windows.last()
}

fn fill_window(package: Package, windows: [Span], today: Int) -> FillWindow? {
  proved require are_apart(windows)
  proved require every day: Int { is_in_any(windows, day) == can_fill(package, day) }

  claim if result is some(window) {
    is_exact(window, package, today)
  } else {
    every day: Int { not can_fill(package, day) }
  }

  claim if result is some(window) { window.has(today) == can_fill(package, today) }

  span = try nearest(windows, today)
  FillWindow {
    last_print: Date.from_day_number(span.last - package.lead.print_days),
    first_fill: Date.from_day_number(span.first),
    last_fill: Date.from_day_number(span.last),
  }
}

spec fn FillWindow.has(self, day: Int) -> Bool {
  @first_fill.day_number() <= day <= @last_fill.day_number()
}

// It's the nearest run of safe days, and the last order arrives just in time.
spec fn is_exact(window: FillWindow, package: Package, today: Int) -> Bool {
  (first, last) = (window.first_fill.day_number(), window.last_fill.day_number())
  is_nearest_run(first, last, today, day => can_fill(package, day))
    and window.last_print.day_number() + package.lead.print_days == last
}

spec fn is_exact_to_ship(window: ShipWindow, package: Package, today: Int) -> Bool {
  (first, last) = (window.first_ship.day_number(), window.last_ship.day_number())
  is_nearest_run(first, last, today, day => can_ship(package, window.recipe, day))
}

// Each of the product's recipes that can ever be shipped is listed once, and no other is.
spec fn lists_each_recipe(windows: [ShipWindow], package: Package) -> Bool {
  windows.all_distinct(window => window.recipe)
    and (every window in windows {
      any change in package.changes { change.recipe == window.recipe }
    })
    and every change in package.changes {
      (any window in windows { window.recipe == change.recipe })
        or every day: Int { not can_ship(package, change.recipe, day) }
    }
}

fn ship_window(package: Package, recipe: Code, today: Int) -> ShipWindow? {
  claim if result is some(window) {
    window.recipe == recipe and is_exact_to_ship(window, package, today)
  } else {
    every day: Int { not can_ship(package, recipe, day) }
  }

  span = try nearest(package.ship_windows(recipe), today)
  ShipWindow {
    recipe,
    first_ship: Date.from_day_number(span.first),
    last_ship: Date.from_day_number(span.last),
  }
}

// Returns a window for each of the product's recipes that has one.
fn ship_windows(package: Package, today: Int) -> List<ShipWindow> {
  claim every window in result { is_exact_to_ship(window, package, today) }
  claim lists_each_recipe(result, package)

  recipes = recipe_changes.recipes(package.changes)
  var found = List<ShipWindow>()
  for at, recipe in recipes {
    invariant every window in found { recipes[..at].has(window.recipe) }
    invariant found.all_distinct(window => window.recipe)
    invariant every earlier in recipes[..at] {
      (any window in found { window.recipe == earlier })
        or every day: Int { not can_ship(package, earlier, day) }
    }

    if ship_window(package, recipe, today) is some(window) { found.push(window) }
  }

  found
}

fn is_usable(case: Case, recipe: Code, day: Int) -> Bool {
  claim result == every printed in case.claims { has_evidence(case, printed, recipe, day) }

  case.claims.all(printed => {
    subject = Subject { claim_id: printed.id, market: case.market, recipe }
    printed.supports.any(given => given.subject == subject and given.valid.has(day))
  })
}

pub spec fn is_outlook_for(
  found: Outlook,
  package: Package,
  counted: Stock,
  orders: [(Code, Order)],
  today: Int,
) -> Bool {
  opaque
  sales = usage.sales_for(counted, day => can_fill(package, day))
  usage.is_right_outlook(
    sales, counted, package.lead.print_days, package.boxes_per_pallet, today, found,
  ) and if orders.all_distinct(entry => entry.0) { supply.lists(found.orders, counted, orders) }
}

// `windows` has the package's days for filling.
pub fn outlook(
  package: Package,
  windows: [Span],
  counted: Stock,
  orders: [(Code, Order)],
  on: Day,
) -> Outlook {
  proved require are_apart(windows)
  proved require every day: Int { is_in_any(windows, day) == can_fill(package, day) }

  claim is_outlook_for(result, package, counted, orders, on.day_number())

  prove every window in windows { is_in_any(windows, window.last) }
  supply.outlook(counted, windows, orders, package.lead.print_days, package.boxes_per_pallet, on)
}

pub fn make(package: Package, counted: Stock, orders: [(Code, Order)], on: Day) -> Plan {
  claim result.on == on
  claim result.can_fill == can_fill(package, on.day_number())
  claim if result.filling is some(window) {
    is_exact(window, package, on.day_number())
  } else {
    every day: Int { not can_fill(package, day) }
  }

  claim every window in result.shipping { is_exact_to_ship(window, package, on.day_number()) }
  claim lists_each_recipe(result.shipping, package)
  claim result.stock == stock.project(counted, package.fill_windows())
  claim result.stock.is_right_for(counted, filling_days(counted, day => can_fill(package, day)))
  claim result.deadlines == deadlines.outstanding(package, on.day_number())
  claim is_outlook_for(result.outlook.value, package, counted, orders, on.day_number())

  // While filling is open, the last dates are this window's, and not those of one after a gap.
  claim if result.filling is some(window) { result.can_fill == window.has(on.day_number()) }

  // It's usable exactly when every claim has evidence for the recipe that's in force.
  claim if result.recipe is some(recipe) {
    (any at in 0..package.changes.size {
      is_in_force(package.changes, at, on.day_number()) and package.changes[at].recipe == recipe
    })
      and result.is_usable == every printed in package.case.claims {
        has_evidence(package.case, printed, recipe, on.day_number())
      }
  } else {
    not result.is_usable and on.day_number() < package.changes[0].from.day_number()
  }

  // The harms: being told to fill a design that isn't usable, and counting on boxes that can never
  // be filled.
  claim if result.can_fill { result.is_usable }
  claim if result.filling is none { result.stock.used == 0 }

  today = on.day_number()
  recipe = recipe_changes.recipe_on(package.changes, today)
  windows = package.fill_windows()
  prove every window in windows { is_in_any(windows, window.last) }
  proof count_same(
    range_list(counted.counted_on.day_number(), horizon + 1),
    day => is_in_any(windows, day),
    day => can_fill(package, day),
  )
  Plan {
    on,
    recipe,
    is_usable: recipe is some(filled) and is_usable(package.case, filled, today),
    can_fill: windows.any(window => window.has(today)),
    filling: fill_window(package, windows, today),
    shipping: ship_windows(package, today),
    stock: stock.project(counted, windows),
    deadlines: deadlines.outstanding(package, today),
    outlook: Flat(outlook(package, windows, counted, orders, on)),
  }
}
