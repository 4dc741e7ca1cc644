// When a new study has to be started and finished, so that printing and filling can go on.
part proofs/deadlines

import json { Json }
import time { Date, DayNumber }
import ./evidence { Subject }
import ./fields { Code, Days }
import ./recipe_changes { Change, is_filled_with, is_in_force, is_out }
import ./schedule { Lead, Package, can_fill }
import ./spans { Span, horizon, is_in_any }
import ./stops { PrintedClaim, has_evidence }

// The new study has to cover `recipe`, and be valid on the needed days. They have no end if the
// product is to keep this recipe, and no later study is on record.
pub data Deadline {
  claim_id: Code,
  recipe: Code,
  needed_from: Date,
  needed_through: Date?,
  filling_stops_on: Date,
  due_on: Date,
  start_by: Date,
  is_late: Bool,
}

pub Deadline is Json {
  writes_null = true
  claim_id as "claim"
}

// What tells it from the other deadlines of its design and market.
pub spec fn Deadline.lapse_id(self) -> (Code, Code, Date) { (@claim_id, @recipe, @needed_from) }

spec fn warns_of(deadline: Deadline, day: Int) -> Bool {
  deadline.filling_stops_on.day_number() <= day
    and if deadline.needed_through is some(last) { day <= last.day_number() }
}

// It asks for a study of this claim and recipe that's valid on `day`, in time for the box that's
// filled on `filled`.
pub spec fn Deadline.saves(self, claim_id: Code, recipe: Code, filled: Int, day: Int) -> Bool {
  @claim_id == claim_id
    and @recipe == recipe
    and @filling_stops_on.day_number() <= filled
    and @needed_from.day_number() <= day
    and if @needed_through is some(last) { day <= last.day_number() }
}

// Its needed days are a whole lapse that isn't over: a run of days on which boxes of its recipe are
// out without evidence, whenever they were filled. Filling stops with the first box that's caught.
pub spec fn Deadline.is_for_lapse(
  self,
  changes: [Change],
  life: Int,
  today: Int,
  is_supported: fn(Int) -> Bool,
) -> Bool {
  (first, stops_on) = (@needed_from.day_number(), @filling_stops_on.day_number())
  last = @needed_through?.day_number() else max(first, horizon)
  first - life <= stops_on <= first <= last
    and is_filled_with(changes, @recipe, stops_on)
    and (every day in first - life..stops_on { not is_filled_with(changes, @recipe, day) })
    and (every day in first..=last {
      is_out(changes, @recipe, life, day) and not is_supported(day)
    })
    and (is_supported(first - 1) or not is_out(changes, @recipe, life, first - 1))
    and if @needed_through is not none {
      today <= last and (is_supported(last + 1) or not is_out(changes, @recipe, life, last + 1))
    }
}

// A study that's started in time is in on the day that the first stopped boxes are to be ordered.
pub spec fn Deadline.counts_back(self, print_days: Int, study_days: Int, today: Int) -> Bool {
  @due_on.day_number() + print_days == @filling_stops_on.day_number()
    and @start_by.day_number() + study_days == @due_on.day_number()
    and @is_late == (@start_by.day_number() < today)
}

// It's for this claim, which does lack that evidence, and uses its study time.
spec fn Deadline.is_for(self, package: Package, printed: PrintedClaim, today: Int) -> Bool {
  @claim_id == printed.id
    and @counts_back(package.lead.print_days, printed.study_days, today)
    and @is_for_lapse(
      package.changes,
      package.lead.life(),
      today,
      day => has_evidence(package.case, printed, @recipe, day),
    )
}

pub spec fn is_real(deadline: Deadline, package: Package, today: Int) -> Bool {
  any printed in package.case.claims { deadline.is_for(package, printed, today) }
}

// On each day from today on that a box would be out, each claim has evidence or a deadline.
pub spec fn is_complete(found: [Deadline], package: Package, today: Int) -> Bool {
  every printed in package.case.claims {
    every at, change in package.changes {
      every filled in change.from.day_number()..=horizon {
        every day in max(filled, today)..=filled + package.lead.life() {
          not is_in_force(package.changes, at, filled)
            or has_evidence(package.case, printed, change.recipe, day)
            or any deadline in found { deadline.saves(printed.id, change.recipe, filled, day) }
        }
      }
    }
  }
}

// The lapse is a whole run of days on which the claim lacks evidence for boxes that are out.
spec fn is_lapse(package: Package, printed: PrintedClaim, recipe: Code, lapse: Span) -> Bool {
  life = package.lead.life()
  lapse.last <= horizon + life
    and (every day in lapse.first..=lapse.last { is_lacking(package, printed, recipe, day) })
    and not is_lacking(package, printed, recipe, lapse.first - 1)
    and (lapse.last == horizon + life or not is_lacking(package, printed, recipe, lapse.last + 1))
}

spec fn is_lacking(package: Package, printed: PrintedClaim, recipe: Code, day: Int) -> Bool {
  is_out(package.changes, recipe, package.lead.life(), day)
    and not has_evidence(package.case, printed, recipe, day)
}

fn lapses(package: Package, printed: PrintedClaim, recipe: Code) -> List<Span> {
  claim every lapse in result { is_lapse(package, printed, recipe, lapse) }
  claim result.all_distinct(lapse => lapse.first)
  claim every day: Int {
    is_in_any(result, day)
      == (is_lacking(package, printed, recipe, day) and day <= horizon + package.lead.life())
  }

  subject = Subject { claim_id: printed.id, market: package.case.market, recipe }
  runs = recipe_changes.days_out(package.changes, recipe, package.lead.days_to_sale())
  prove every run in runs {
    is_in_any(runs, run.last)
      and not is_in_any(runs, run.first - 1)
      and not is_in_any(runs, run.last + 1)
  }

  var found = List<Span>()
  for at, run in runs {
    // No box is out just before or after a run, so a lapse that's whole within it is whole.
    invariant every lapse in found { is_lapse(package, printed, recipe, lapse) }
    invariant every lapse in found {
      every later in runs[at..] { lapse.first < later.first }
    }

    invariant every day: Int {
      is_in_any(found, day)
        == (is_in_any(runs[..at], day) and not has_evidence(package.case, printed, recipe, day))
    }

    found.append(evidence.lapses(printed.supports, subject, run))
  }

  found
}

fn deadline_for(
  package: Package,
  printed: PrintedClaim,
  recipe: Code,
  lapse: Span,
  today: DayNumber,
) -> Deadline {
  proved require is_lapse(package, printed, recipe, lapse) and today <= lapse.last

  claim result.is_for(package, printed, today)
  claim result.recipe == recipe and result.needed_from.day_number() == lapse.first
  claim every day in lapse.first..=lapse.last {
    every filled in day - package.lead.life()..=day {
      if is_filled_with(package.changes, recipe, filled) {
        result.saves(printed.id, recipe, filled, day)
      }
    }
  }

  stops_on = recipe_changes.next_filled(
    package.changes,
    recipe,
    lapse.first - package.lead.days_to_sale(),
  ) else panic("a box of the recipe is out as the lapse begins")
  due = stops_on - package.lead.print_days
  start = due - printed.study_days
  Deadline {
    claim_id: printed.id,
    recipe,
    needed_from: Date.from_day_number(lapse.first),
    needed_through: if lapse.last < horizon { Date.from_day_number(lapse.last) } else { none },
    filling_stops_on: Date.from_day_number(stops_on),
    due_on: Date.from_day_number(due),
    start_by: Date.from_day_number(start),
    is_late: start < today,
  }
}

// The same as `is_complete`, for one claim and one recipe.
spec fn cover(
  found: [Deadline],
  package: Package,
  printed: PrintedClaim,
  recipe: Code,
  today: Int,
) -> Bool {
  every day in today..=horizon + package.lead.life() {
    every filled in day - package.lead.life()..=day {
      not is_filled_with(package.changes, recipe, filled)
        or has_evidence(package.case, printed, recipe, day)
        or any deadline in found { deadline.saves(printed.id, recipe, filled, day) }
    }
  }
}

fn for_claim(
  package: Package,
  printed: PrintedClaim,
  recipe: Code,
  today: DayNumber,
) -> List<Deadline> {
  claim every deadline in result { deadline.is_for(package, printed, today) }
  claim cover(result, package, printed, recipe, today)
  claim every deadline in result {
    deadline.claim_id == printed.id and deadline.recipe == recipe
  }

  claim result.all_distinct(deadline => deadline.lapse_id())

  lapses(package, printed, recipe)
    .filter(lapse => lapse.last >= today)
    .map(lapse => deadline_for(package, printed, recipe, lapse, today))
}

fn for_recipe(package: Package, recipe: Code, today: DayNumber) -> List<Deadline> {
  claim every deadline in result { is_real(deadline, package, today) }
  claim every printed in package.case.claims { cover(result, package, printed, recipe, today) }
  claim every deadline in result { deadline.recipe == recipe }
  claim if package.case.claims.all_distinct(printed => printed.id) {
    result.all_distinct(deadline => deadline.lapse_id())
  }

  found = package.case.claims.flat_map(printed => for_claim(package, printed, recipe, today))
  proof if package.case.claims.all_distinct(printed => printed.id) {
    no_repeats(
      package.case.claims,
      printed => for_claim(package, printed, recipe, today),
      printed => printed.id,
      id => id.0,
    )
  }

  found
}

// Returns a deadline for each lapse that isn't over, with the most urgent first. That includes one
// that only catches boxes which have already been filled.
pub fn outstanding(package: Package, today: DayNumber) -> List<Deadline> {
  // No stop comes without a warning, and no warning is a false alarm.
  claim every day in max(today, package.changes[0].from.day_number())..=horizon {
    can_fill(package, day) or any deadline in result { warns_of(deadline, day) }
  }

  claim every deadline in result {
    not can_fill(package, deadline.filling_stops_on.day_number())
  }

  claim every deadline in result { is_real(deadline, package, today) }
  claim is_complete(result, package, today)
  claim if package.case.claims.all_distinct(printed => printed.id) {
    result.all_distinct(deadline => deadline.lapse_id())
  }

  claim every j in 0..result.size {
    every i in 0..j { result[i].start_by <= result[j].start_by }
  }

  recipes = recipe_changes.recipes(package.changes)
  found = recipes.flat_map(recipe => for_recipe(package, recipe, today))
  prove every recipe in recipes {
    every printed in package.case.claims { cover(found, package, printed, recipe, today) }
  } by {
    still_cover(for_recipe(package, recipe, today), found, package, printed, recipe, today)
  }

  proof none_missing(found, package, today)
  proof if package.case.claims.all_distinct(printed => printed.id) {
    no_repeats(recipes, recipe => for_recipe(package, recipe, today), recipe => recipe, id => id.1)
  }

  in_order = found.sorted_by(deadline => deadline.start_by)
  prove every deadline in in_order { is_real(deadline, package, today) }
  prove every deadline in in_order {
    not can_fill(package, deadline.filling_stops_on.day_number())
  } by {
    stops_filling(deadline, package, today)
  }

  prove every day in max(today, package.changes[0].from.day_number())..=horizon {
    can_fill(package, day) or any deadline in in_order { warns_of(deadline, day) }
  } by {
    warns(in_order, package, today, day)
  }

  in_order
}
