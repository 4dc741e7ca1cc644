// Which recipe goes into a product's boxes on each day.
import json { Json }
import time { Date, DayNumber }
import ./fields { Code, Day }
import ./spans { Span, horizon, is_in_any }
import ./stops { Period }

// Boxes are filled with `recipe` from this day until the next change.
pub data Change is Json { from: Day, recipe: Code }

pub type Changes = List<Change>
  where 1 <= it.size <= 100
      and every i in 1..it.size { it[i - 1].from.day_number() < it[i].from.day_number() },
    "must list 1 to 100 recipes, each from a later day than the one before"

// The change at this position is the latest one to have come by that day.
pub spec fn is_in_force(changes: [Change], at: Int, day: Int) -> Bool {
  0 <= at < changes.size
    and changes[at].from.day_number() <= day
    and (at + 1 == changes.size or day < changes[at + 1].from.day_number())
}

pub spec fn is_filled_with(changes: [Change], recipe: Code, day: Int) -> Bool {
  any at in 0..changes.size {
    is_in_force(changes, at, day) and changes[at].recipe == recipe
  }
}

// A box of this recipe is out on that day, if each leaves the shelf `life` days after its filling.
pub spec fn is_out(changes: [Change], recipe: Code, life: Int, day: Int) -> Bool {
  any filled in day - life..=day { is_filled_with(changes, recipe, filled) }
}

// Returns the days on which the change at this position is in force.
pub fn period(changes: Changes, at: Size) -> Period {
  require at < changes.size

  claim result.recipe == changes[at].recipe
  claim every day: Int {
    result.days.has(day) == (is_in_force(changes, at, day) and day <= horizon)
  }

  last = if changes.get(at + 1) is some(next) { next.from.day_number() - 1 } else { horizon }
  Period { recipe: changes[at].recipe, days: Span { first: changes[at].from.day_number(), last } }
}

// Returns each recipe once, in the order that they first come.
pub fn recipes(changes: Changes) -> List<Code> {
  claim result.all_distinct(recipe => recipe)
  claim every change in changes { result.has(change.recipe) }
  claim every recipe in result {
    any change in changes { change.recipe == recipe }
  }

  Set.of(changes.map(change => change.recipe)).keys()
}

// Returns the days on which boxes are filled with this recipe.
fn days_filled(changes: Changes, recipe: Code) -> List<Span> {
  claim every day: Int {
    is_in_any(result, day) == (is_filled_with(changes, recipe, day) and day <= horizon)
  }

  var found = List<Span>()
  for at, change in changes {
    invariant every day: Int {
      is_in_any(found, day)
        == (day <= horizon and any earlier in 0..at {
          is_in_force(changes, earlier, day) and changes[earlier].recipe == recipe
        })
    }

    if change.recipe == recipe { found.push(period(changes, at).days) }
  }

  found
}

// Returns the first day from `from` on when boxes are filled with this recipe.
pub fn next_filled(changes: Changes, recipe: Code, from: Int) -> Int? {
  claim if result is some(first) {
    from <= first <= horizon
      and is_filled_with(changes, recipe, first)
      and every day in from..first { not is_filled_with(changes, recipe, day) }
  }

  spans.first_day(days_filled(changes, recipe), from)
}

// The day had a recipe, and now has another or none.
pub spec fn is_rewritten(before: [Change], after: [Change], day: Int) -> Bool {
  any at in 0..before.size {
    is_in_force(before, at, day) and not is_filled_with(after, before[at].recipe, day)
  }
}

// Returns the first day before today that would get another recipe, or none.
pub fn first_rewritten(before: Changes, after: Changes, today: Day) -> Date? {
  claim if result is some(first) {
    first.day_number() < today.day_number()
      and is_rewritten(before, after, first.day_number())
      and every day: Int {
        day >= first.day_number() or not is_rewritten(before, after, day)
      }
  } else {
    every day: Int {
      day >= today.day_number() or not is_rewritten(before, after, day)
    }
  }

  for at in 0..before.size {
    invariant every earlier in 0..at {
      every day: Int {
        if day < today.day_number() and is_in_force(before, earlier, day) {
          is_filled_with(after, before[earlier].recipe, day)
        }
      }
    }

    had = period(before, at)
    lost = spans.gaps(had.days, days_filled(after, had.recipe))
    prove every day: Int {
      if day < today.day_number() {
        is_in_any(lost, day)
          == (is_in_force(before, at, day) and not is_filled_with(after, had.recipe, day))
      }
    }

    prove every later in at + 1..before.size {
      before[at + 1].from.day_number() <= before[later].from.day_number()
    }

    if spans.first_day(lost, had.days.first) is some(first) and first < today.day_number() {
      return Date.from_day_number(first)
    }
  }

  none
}

// Returns each unbroken run of days on which boxes of this recipe are out. If the product soon goes
// back to a recipe, the earlier boxes are still out, so that's one run.
pub fn days_out(changes: Changes, recipe: Code, life: Size) -> List<Span> {
  claim every day: Int {
    is_in_any(result, day) == (is_out(changes, recipe, life, day) and day <= horizon + life)
  }

  claim spans.are_apart(result)

  filled = days_filled(changes, recipe)
  out = filled.map(days => Span { ..days, last: days.last + life })

  // Every change comes before the horizon, so the recipe stays the same after it.
  prove every day: Int {
    if day > horizon and is_filled_with(changes, recipe, day) { is_in_any(filled, horizon) }
  }

  prove every day: Int {
    every days in filled {
      if days.first <= day <= days.last + life { is_in_any(filled, min(day, days.last)) }
    }
  }

  spans.union(out)
}

// Returns none before the product's first recipe.
pub fn recipe_on(changes: Changes, day: DayNumber) -> Code? {
  claim if result is some(recipe) {
    any at in 0..changes.size {
      is_in_force(changes, at, day) and changes[at].recipe == recipe
    }
  } else {
    every change in changes { day < change.from.day_number() }
  }

  at = try changes.find_last_where(change => change.from.day_number() <= day)
  changes[at].recipe
}
