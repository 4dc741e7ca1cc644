// When a new study has to be started and finished, so that printing and filling can go on.
part proofs/deadlines

import json { Json }
import time { Date, DayNumber }
import ./fields { Code, Days }
import ./recipe_changes { Change, horizon, is_filled_with, is_in_force, is_out }
import ./schedule { Lead, Package, can_fill }
import ./stops { PrintedClaim, Stop, has_evidence, is_blocked, is_stop_for }

// The new study has to cover `recipe`, and be valid on the needed days. They have no end if the
// product is to keep this recipe, and no later study is on record.
pub data Deadline {
  claim_id: Code,
  recipe: Code,
  needed_from: Date,
  needed_through: Date?,
  filling_stops_on: Date,
  due_on: Date,
  start_by: Date,
  is_late: Bool,
}

pub Deadline is Json {
  writes_null = true
  claim_id as "claim"
}

spec fn warns_of(deadline: Deadline, day: Int) -> Bool {
  deadline.filling_stops_on.day_number() <= day
    and if deadline.needed_through is some(last) { day <= last.day_number() }
}

// It asks for a study of this claim and recipe that's valid on `day`, in time for the box that's
// filled on `filled`.
pub spec fn Deadline.saves(self, claim_id: Code, recipe: Code, filled: Int, day: Int) -> Bool {
  @claim_id == claim_id
    and @recipe == recipe
    and @filling_stops_on.day_number() <= filled
    and @needed_from.day_number() <= day
    and if @needed_through is some(last) { day <= last.day_number() }
}

// Its needed days are a whole lapse that isn't over: a run of days on which boxes of its recipe are
// out without evidence, whenever they were filled. Filling stops with the first box that's caught.
pub spec fn Deadline.is_for_lapse(
  self,
  changes: [Change],
  life: Int,
  today: Int,
  is_supported: fn(Int) -> Bool,
) -> Bool {
  (first, stops_on) = (@needed_from.day_number(), @filling_stops_on.day_number())
  last = @needed_through?.day_number() else max(first, horizon)
  first - life <= stops_on <= first <= last
    and is_filled_with(changes, @recipe, stops_on)
    and (every day in first - life..stops_on { not is_filled_with(changes, @recipe, day) })
    and (every day in first..=last { is_out(changes, @recipe, life, day) and not is_supported(day) })
    and (is_supported(first - 1) or not is_out(changes, @recipe, life, first - 1))
    and if @needed_through is not none {
      today <= last and (is_supported(last + 1) or not is_out(changes, @recipe, life, last + 1))
    }
}

// A study that's started in time is in on the day that the first stopped boxes are to be ordered.
pub spec fn Deadline.counts_back(self, print_days: Int, study_days: Int, today: Int) -> Bool {
  @due_on.day_number() + print_days == @filling_stops_on.day_number()
    and @start_by.day_number() + study_days == @due_on.day_number()
    and @is_late == (@start_by.day_number() < today)
}

// It's for one of the design's claims, which does lack that evidence, and uses its study time.
pub spec fn is_real(deadline: Deadline, package: Package, today: Int) -> Bool {
  any printed in package.case.claims {
    deadline.claim_id == printed.id
      and deadline.counts_back(package.lead.print_days, printed.study_days, today)
      and deadline.is_for_lapse(
        package.changes,
        package.lead.life(),
        today,
        day => has_evidence(package.case, printed, deadline.recipe, day),
      )
  }
}

// On each day from today on that a box would be out, each claim has evidence or a deadline.
pub spec fn is_complete(found: [Deadline], package: Package, today: Int) -> Bool {
  every printed in package.case.claims {
    every at, change in package.changes {
      every filled in change.from.day_number()..=horizon {
        every day in max(filled, today)..=filled + package.lead.life() {
          not is_in_force(package.changes, at, filled)
            or has_evidence(package.case, printed, change.recipe, day)
            or any deadline in found { deadline.saves(printed.id, change.recipe, filled, day) }
        }
      }
    }
  }
}

// It says what the stop says.
spec fn Deadline.is_for(self, stop: Stop, print_days: Int, today: Int) -> Bool {
  @claim_id == stop.claim_id
    and @recipe == stop.recipe
    and @needed_from.day_number() == stop.lapse.first
    and (if @needed_through is some(last) {
      last.day_number() == stop.lapse.last < horizon
    } else {
      stop.lapse.last >= horizon
    })
    and @filling_stops_on.day_number() == stop.blocked.first
    and @counts_back(print_days, stop.study_days, today)
}

fn deadline_for(stop: Stop, print_days: Days, today: DayNumber) -> Deadline {
  claim result.is_for(stop, print_days, today)
  claim every day: Int {
    if stop.blocked.has(day) { warns_of(result, day) }
  }

  due = stop.blocked.first - print_days
  start = due - stop.study_days
  Deadline {
    claim_id: stop.claim_id,
    recipe: stop.recipe,
    needed_from: Date.from_day_number(stop.lapse.first),
    needed_through: if stop.lapse.last < horizon {
      Date.from_day_number(stop.lapse.last)
    } else {
      none
    },
    filling_stops_on: Date.from_day_number(stop.blocked.first),
    due_on: Date.from_day_number(due),
    start_by: Date.from_day_number(start),
    is_late: start < today,
  }
}

// Returns a deadline for each lapse that isn't over, with the most urgent first. That includes one
// that only catches boxes which have already been filled.
pub fn outstanding(package: Package, today: DayNumber) -> List<Deadline> {
  // No stop comes without a warning, and no warning is a false alarm.
  claim every day in max(today, package.changes[0].from.day_number())..=horizon {
    can_fill(package, day) or any deadline in result { warns_of(deadline, day) }
  }

  claim every deadline in result {
    not can_fill(package, deadline.filling_stops_on.day_number())
  }

  claim every deadline in result {
    deadline.due_on.day_number() + package.lead.print_days == deadline.filling_stops_on.day_number()
  }

  claim every deadline in result { is_real(deadline, package, today) }
  claim is_complete(result, package, today)
  claim every j in 0..result.size {
    every i in 0..j { result[i].start_by <= result[j].start_by }
  }

  all = package.fill_stops()
  var found = List<Deadline>()
  for at, stop in all {
    invariant every day in today..=horizon {
      if is_blocked(all[..at], day) {
        any deadline in found { warns_of(deadline, day) }
      }
    }

    invariant every deadline in found { is_blocked(all, deadline.filling_stops_on.day_number()) }
    invariant every each in all[..at] {
      each.lapse.last < today
        or any deadline in found { deadline.is_for(each, package.lead.print_days, today) }
    }

    if stop.lapse.last >= today {
      deadline = deadline_for(stop, package.lead.print_days, today)
      proof stop_gives_real_deadline(deadline, stop, package, today)
      found.push(deadline)
    }
  }

  prove every day in max(today, package.changes[0].from.day_number())..=horizon {
    can_fill(package, day) or is_blocked(all, day)
  }

  found.sorted_by(deadline => deadline.start_by)
}
