import ./model { Recipe, Today, Wording, World, on_day }
import ./samples { backing, change, date, package }

// There's no evidence in the second half of 2027.
fn plan_with_a_gap(on: Str) -> Plan {
  supports = [
    backing("twice", "old", "2027-01-01", "2027-06-30"),
    backing("twice", "old", "2028-01-01", "2028-06-30"),
  ]

  counted = Stock { boxes: 2_000, counted_on: date("2027-03-01"), sales_per_week: 70 }
  make(package([change("2027-01-01", "old")], supports), counted, [], date(on))
}

test "the last dates are those before a gap, and stock may wait through it" {
  found = plan_with_a_gap("2027-03-22")
  expect found.is_usable and found.can_fill
  expect found.filling == FillWindow {
    last_print: date("2027-03-02"),
    first_fill: date("2027-01-01"),
    last_fill: date("2027-03-22"),
  }

  expect found.shipping.map(it => it.last_ship) == [date("2027-03-27")]
  expect found.stock == Projection { boxes: 2_000, used: 220 + 820, stranded: 960 }
}

test "once a window has closed, a plan shows the next" {
  found = plan_with_a_gap("2027-03-23")
  expect found.is_usable and not found.can_fill
  expect found.filling?.first_fill == date("2028-01-01")
  expect not plan_with_a_gap("2027-07-01").is_usable
}

test "after the last window, a plan shows the dates that have passed" {
  found = plan_with_a_gap("2999-12-31")
  expect not found.is_usable and found.filling?.last_fill == date("2028-03-22")
}

test "a design isn't usable before its product has a recipe" {
  found = plan_with_a_gap("1900-01-01")
  expect found.recipe is none and not found.is_usable and not found.can_fill
}

test "the longest lead times work at both ends of the calendar" {
  lead = schedule.Lead { print_days: 3_650, fill_days: 3_650, ship_days: 3_650, shelf_days: 3_650 }
  supports = [backing("twice", "old", "1900-01-02", "2999-12-31")]
  box = Package { ..package([change("1900-01-01", "old")], supports), lead }
  counted = Stock { boxes: 1, counted_on: date("2999-12-31"), sales_per_week: 7 }
  found = make(box, counted, [], date("1900-01-01"))
  expect found.deadlines.map(it => it.needed_from) == [date("1900-01-01"), date("3000-01-01")]
  expect found.stock.stranded == 1
}

fn real_plan(world: World, today: Int) -> Plan {
  supports = world.links.filter_map(link => {
    subject = Subject {
      claim_id: link.wording.name,
      market: link.market(),
      recipe: link.linked_to.name,
    }

    evidence.support(subject, link.study())
  })

  claims = world.wordings().map(wording => {
    stops.PrintedClaim { id: wording.name, study_days: wording.study_days, supports }
  })

  (print_days, fill_days, ship_days, shelf_days) = world.lead
  box = Package {
    case: Case { claims, market: "us" },
    changes: world.changes(),
    lead: schedule.Lead { print_days, fill_days, ship_days, shelf_days },
    boxes_per_pallet: world.boxes_per_pallet,
  }

  make(box, world.stock(), world.placed(), on_day(today))
}

test "a plan agrees with following every box forward" (world: World, today: Today) {
  expect real_plan(world, today) == world.plan(today)
}

fn asks_for(deadline: Deadline, wording: Wording, recipe: Recipe, day: Int) -> Bool {
  deadline.claim_id == wording.name
    and deadline.recipe == recipe.name
    and deadline.needed_from <= on_day(day)
    and (deadline.needed_through is not some(last) or on_day(day) <= last)
}

test "the deadlines ask for all the evidence that's missing, once, and no other" (
  world: World,
  today: Today,
) {
  found = real_plan(world, today).deadlines
  expect found.map(it => it.start_by).is_sorted()
  for wording in Wording.all {
    for recipe in Recipe.all {
      for day in today..=model.last_day {
        is_around = any filled in day - world.life()..=day { world.recipe(filled) == recipe }
        is_printed = world.wordings().has(wording)
        is_missing = is_around and is_printed and not world.may_say(wording, recipe, day)
        expect found.count(it => asks_for(it, wording, recipe, day))
          == if is_missing { 1 } else { 0 }
      }
    }
  }
}
