import ./samples { backing, change, date, package }

// There's no evidence in the second half of 2027.
fn plan_with_a_gap(on: Str) -> Plan {
  supports = [
    backing("twice", "old", "2027-01-01", "2027-06-30"),
    backing("twice", "old", "2028-01-01", "2028-06-30"),
  ]

  counted = Stock { boxes: 2_000, counted_on: date("2027-03-01"), sales_per_week: 70 }
  make(package([change("2027-01-01", "old")], supports), counted, date(on))
}

test "the last dates are those before a gap, and stock may wait through it" {
  found = plan_with_a_gap("2027-03-22")
  expect found.is_usable and found.can_fill
  expect found.filling == FillWindow {
    last_print: date("2027-03-02"),
    first_fill: date("2027-01-01"),
    last_fill: date("2027-03-22"),
  }

  expect found.shipping.map(it => it.last_ship) == [date("2027-03-27")]
  expect found.stock == Projection { boxes: 2_000, used: 220 + 820, stranded: 960 }
}

test "once a window has closed, a plan shows the next" {
  found = plan_with_a_gap("2027-03-23")
  expect found.is_usable and not found.can_fill
  expect found.filling?.first_fill == date("2028-01-01")
  expect not plan_with_a_gap("2027-07-01").is_usable
}

test "after the last window, a plan shows the dates that have passed" {
  found = plan_with_a_gap("2999-12-31")
  expect not found.is_usable and found.filling?.last_fill == date("2028-03-22")
}

test "a design isn't usable before its product has a recipe" {
  found = plan_with_a_gap("1900-01-01")
  expect found.recipe is none and not found.is_usable and not found.can_fill
}

test "the longest lead times work at both ends of the calendar" {
  lead = schedule.Lead { print_days: 3_650, fill_days: 3_650, ship_days: 3_650, shelf_days: 3_650 }
  supports = [backing("twice", "old", "1900-01-02", "2999-12-31")]
  box = Package { ..package([change("1900-01-01", "old")], supports), lead }
  counted = Stock { boxes: 1, counted_on: date("2999-12-31"), sales_per_week: 7 }
  found = make(box, counted, date("1900-01-01"))
  expect found.deadlines.map(it => it.needed_from) == [date("1900-01-01"), date("3000-01-01")]
  expect found.stock.stranded == 1
}

// A slow model, which follows each day's boxes forward to the shelf, where the code works backward
// from the lapses. Days count from 2027-01-01, and no study is valid after day 60.
type Offset = Int where 0 <= it <= 30
type Short = Int where 0 <= it <= 3
type Recipe = old | new
type Wording = twice | gentle

data Linked {
  wording: Wording,
  linked_to: Recipe,
  covers_both: Bool,
  covers: Recipe,
  is_abroad: Bool,
  start: Offset,
  length: Offset,
}

data World {
  links: List<Linked>,
  says_gentle: Bool,
  changes_on: Offset,
  lead: (Short, Short, Short, Short),
  counted_on: Offset,
  boxes: u8,
  sales_per_week: Offset,
}

fn on_day(offset: Int) -> Date { date("2027-01-01").plus_days(offset) else panic("it's near") }

fn World.recipe(self, day: Int) -> Recipe {
  if day <= @changes_on { :old } else { :new }
}

fn World.may_say(self, wording: Wording, recipe: Recipe, day: Int) -> Bool {
  @links.any(link => {
    link.wording == wording
      and not link.is_abroad
      and link.linked_to == recipe
      and (link.covers_both or link.covers == recipe)
      and link.start <= day <= link.start + link.length
  })
}

fn World.is_usable(self, recipe: Recipe, day: Int) -> Bool {
  @may_say(:twice, recipe, day) and (not @says_gentle or @may_say(:gentle, recipe, day))
}

fn World.survives(self, recipe: Recipe, first_day: Int, stages: [Int]) -> Bool {
  var day = first_day
  for stage in stages {
    for _ in 0..stage {
      if not @is_usable(recipe, day) { return false }
      day += 1
    }
  }

  @is_usable(recipe, day)
}

fn World.may_fill(self, day: Int) -> Bool {
  @survives(@recipe(day), day, [@lead.1, @lead.2, @lead.3])
}

// Sells a day at a time, carrying over the parts of a box.
fn World.boxes_left(self) -> Int {
  var left = Int(@boxes), sevenths = 0
  for day in @counted_on..=60 {
    if @may_fill(day) { sevenths += @sales_per_week }
    while sevenths >= 7 and left > 0 {
      sevenths -= 7
      left -= 1
    }
  }

  left
}

// Looks ahead from today for a good day, or else back, and returns the last day of its run.
fn last_good_day(today: Int, is_good: fn(Int) -> Bool) -> Date? {
  var day = today
  while day <= 60 and not is_good(day) { day += 1 }
  while day >= 0 and not is_good(day) { day -= 1 }
  if day < 0 { return none }
  while is_good(day + 1) { day += 1 }
  on_day(day)
}

fn World.real_plan(self, today: Int) -> Plan {
  supports = @links.filter_map(link => {
    market = if link.is_abroad { "ca" } else { "us" }
    study = evidence.Study {
      title: "Trial",
      recipes: if link.covers_both { ["old", "new"] } else { [link.covers.name] },
      valid_from: on_day(link.start),
      valid_through: on_day(link.start + link.length),
    }

    evidence.support(
      Subject { claim_id: link.wording.name, market, recipe: link.linked_to.name },
      study,
    )
  })

  var claims: List<stops.PrintedClaim> = [
    stops.PrintedClaim { id: "twice", study_days: 9, supports },
  ]
  if @says_gentle {
    claims.push(stops.PrintedClaim { id: "gentle", study_days: 4, supports })
  }

  (print_days, fill_days, ship_days, shelf_days) = @lead
  box = Package {
    case: Case { claims, market: "us" },
    changes: [change("2027-01-01", "old"), change("{on_day(@changes_on + 1)}", "new")],
    lead: schedule.Lead { print_days, fill_days, ship_days, shelf_days },
  }

  counted = Stock {
    boxes: @boxes,
    counted_on: on_day(@counted_on),
    sales_per_week: @sales_per_week,
  }

  make(box, counted, on_day(today))
}

test "a plan agrees with following every box forward" (world: World, today: Offset) {
  found = world.real_plan(today)
  expect found.is_usable == world.is_usable(world.recipe(today), today)
  expect found.can_fill == world.may_fill(today)
  expect found.filling?.last_fill == last_good_day(today, day => world.may_fill(day))
  expect found.stock.stranded == world.boxes_left()
  for recipe in Recipe.all {
    expect found.shipping.first_where(it => it.recipe == recipe.name)?.last_ship
      == last_good_day(today, day => world.survives(recipe, day, [world.lead.2, world.lead.3]))
  }
}

fn asks_for(deadline: Deadline, wording: Wording, recipe: Recipe, day: Int) -> Bool {
  deadline.claim_id == wording.name
    and deadline.recipe == recipe.name
    and deadline.needed_from <= on_day(day)
    and (deadline.needed_through is not some(last) or on_day(day) <= last)
}

test "the deadlines ask for all the evidence that's missing, and no other" (
  world: World,
  today: Offset,
) {
  found = world.real_plan(today).deadlines
  expect found.map(it => it.start_by).is_sorted()
  for wording in Wording.all {
    for recipe in Recipe.all {
      for day in today..=70 {
        life = world.lead.1 + world.lead.2 + world.lead.3
        is_around = world.recipe(day) == recipe or world.recipe(day - life) == recipe
        is_printed = wording is :twice or world.says_gentle
        is_missing = is_around and is_printed and not world.may_say(wording, recipe, day)
        expect found.any(it => asks_for(it, wording, recipe, day)) == is_missing
      }
    }
  }
}
