// When a new study has to be started and finished, so that printing and filling can go on.
import json { Json }
import time { Date, DayNumber }
import ./fields { Code, Days }
import ./recipe_changes { horizon }
import ./schedule { Package, can_fill }
import ./stops { Stop, is_blocked }

// The new study has to cover `recipe`, and be valid on the needed days. They have no end if the
// product is to keep this recipe, and no later study is on record.
pub data Deadline {
  claim_id: Code,
  recipe: Code,
  needed_from: Date,
  needed_through: Date?,
  filling_stops_on: Date,
  due_on: Date,
  start_by: Date,
  is_late: Bool,
}

pub Deadline is Json {
  writes_null = true
  claim_id as "claim"
}

spec fn warns_of(deadline: Deadline, day: Int) -> Bool {
  deadline.filling_stops_on.day_number() <= day
    and if deadline.needed_through is some(last) { day <= last.day_number() }
}

fn deadline_for(stop: Stop, print_days: Days, today: DayNumber) -> Deadline {
  claim result.claim_id == stop.claim_id and result.recipe == stop.recipe
  claim result.needed_from.day_number() == stop.lapse.first
  claim result.filling_stops_on.day_number() == stop.blocked.first
  claim every day: Int {
    if stop.blocked.has(day) { warns_of(result, day) }
  }

  // A study that's started in time is in on the day that the first stopped boxes are to be ordered.
  claim result.start_by.day_number() + stop.study_days == result.due_on.day_number()
  claim result.due_on.day_number() + print_days == result.filling_stops_on.day_number()
  claim result.is_late == (result.start_by.day_number() < today)

  due = stop.blocked.first - print_days
  start = due - stop.study_days
  Deadline {
    claim_id: stop.claim_id,
    recipe: stop.recipe,
    needed_from: Date.from_day_number(stop.lapse.first),
    needed_through: if stop.lapse.last < horizon {
      Date.from_day_number(stop.lapse.last)
    } else {
      none
    },
    filling_stops_on: Date.from_day_number(stop.blocked.first),
    due_on: Date.from_day_number(due),
    start_by: Date.from_day_number(start),
    is_late: start < today,
  }
}

// Returns a deadline for each lapse that isn't over, with the most urgent first. That includes one
// that only catches boxes which have already been filled.
pub fn outstanding(package: Package, today: DayNumber) -> List<Deadline> {
  // No stop comes without a warning, and no warning is a false alarm.
  claim every day in max(today, package.changes[0].from.day_number())..=horizon {
    can_fill(package, day) or any deadline in result { warns_of(deadline, day) }
  }

  claim every deadline in result {
    not can_fill(package, deadline.filling_stops_on.day_number())
  }

  claim every deadline in result {
    deadline.due_on.day_number() + package.lead.print_days == deadline.filling_stops_on.day_number()
  }

  all = package.fill_stops()
  var found = List<Deadline>()
  for at, stop in all {
    invariant every day in today..=horizon {
      if is_blocked(all[..at], day) {
        any deadline in found { warns_of(deadline, day) }
      }
    }

    if stop.lapse.last >= today {
      found.push(deadline_for(stop, package.lead.print_days, today))
    }
  }

  prove every day in max(today, package.changes[0].from.day_number())..=horizon {
    can_fill(package, day) or is_blocked(all, day)
  }

  found.sorted_by(deadline => deadline.start_by)
}
