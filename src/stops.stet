// Works backward from each lapse in the evidence to the days on which it stops a box from starting
// its way to the shelf.
import ./evidence { Subject, Support, is_backed }
import ./fields { Code, Days }
import ./spans { Span, are_apart, is_in_any, is_whole_run }

// A claim that a design makes, with the evidence that there is for it. `study_days` is how long a
// new study takes.
pub data PrintedClaim { id: Code, study_days: Days, supports: List<Support> }

// What a design says in one market.
pub data Case { claims: List<PrintedClaim>, market: Code }

// The days on which boxes of one recipe might set out, by being filled or shipped.
pub data Period { recipe: Code, days: Span }

// A box that set out on one of the `blocked` days would still be around during the lapse.
pub data Stop { claim_id: Code, study_days: Days, recipe: Code, lapse: Span, blocked: Span }
  where blocked.first <= lapse.first and blocked.last <= lapse.last

pub spec fn has_evidence(case: Case, printed: PrintedClaim, recipe: Code, day: Int) -> Bool {
  is_backed(printed.supports, Subject { claim_id: printed.id, market: case.market, recipe }, day)
}

// The claim has evidence from `day` until a box that sets out then leaves the shelf, `life` days
// on.
pub spec fn lasts(case: Case, printed: PrintedClaim, recipe: Code, day: Int, life: Int) -> Bool {
  every later in day..=day + life { has_evidence(case, printed, recipe, later) }
}

pub spec fn is_safe(case: Case, recipe: Code, day: Int, life: Int) -> Bool {
  every printed in case.claims { lasts(case, printed, recipe, day, life) }
}

pub spec fn is_blocked(stops: [Stop], day: Int) -> Bool {
  any stop in stops { stop.blocked.first <= day <= stop.blocked.last }
}

// The stop names this claim and the period's recipe, and its lapse is one of theirs.
pub spec fn is_stop_for(
  stop: Stop,
  case: Case,
  printed: PrintedClaim,
  period: Period,
  life: Int,
) -> Bool {
  stop.claim_id == printed.id
    and stop.study_days == printed.study_days
    and stop.recipe == period.recipe
    and stop.blocked.first == max(stop.lapse.first - life, period.days.first)
    and stop.blocked.last == min(stop.lapse.last, period.days.last)
    and is_whole_run(
      stop.lapse,
      period.days.first,
      period.days.last + life,
      day => not has_evidence(case, printed, period.recipe, day),
    )
}

// There's a stop for each day on which this claim lacks evidence while the period's boxes are out.
pub spec fn has_every_stop(
  stops: [Stop],
  case: Case,
  printed: PrintedClaim,
  period: Period,
  life: Int,
) -> Bool {
  every day in period.days.first..=period.days.last + life {
    has_evidence(case, printed, period.recipe, day) or any stop in stops {
      stop.claim_id == printed.id
        and stop.recipe == period.recipe
        and stop.lapse.first <= day <= stop.lapse.last
        and stop.blocked.first <= max(day - life, period.days.first)
    }
  }
}

fn stops_for_claim(case: Case, printed: PrintedClaim, period: Period, life: Size) -> List<Stop> {
  claim every day: Int {
    is_blocked(result, day)
      == (period.days.has(day) and not lasts(case, printed, period.recipe, day, life))
  }

  claim every stop in result { is_stop_for(stop, case, printed, period, life) }
  claim has_every_stop(result, case, printed, period, life)

  subject = Subject { claim_id: printed.id, market: case.market, recipe: period.recipe }
  reach = Span { first: period.days.first, last: period.days.last + life }
  lapses = evidence.lapses(printed.supports, subject, reach)

  found = lapses.map(lapse => {
    blocked = Span {
      first: max(lapse.first - life, period.days.first),
      last: min(lapse.last, period.days.last),
    }

    Stop {
      claim_id: printed.id,
      study_days: printed.study_days,
      recipe: period.recipe,
      lapse,
      blocked,
    }
  })

  // A box that sets out on a blocked day is still around when the lapse begins, or sets out in it.
  prove every day: Int {
    every lapse in lapses {
      if lapse.first - life <= day <= lapse.last {
        not has_evidence(case, printed, period.recipe, max(day, lapse.first))
      }
    }
  }

  found
}

// Returns a stop for each lapse in each claim that would catch a box of this period.
pub fn stops_in(case: Case, period: Period, life: Size) -> List<Stop> {
  claim every day: Int {
    is_blocked(result, day)
      == (period.days.has(day) and not is_safe(case, period.recipe, day, life))
  }

  claim every stop in result {
    any printed in case.claims { is_stop_for(stop, case, printed, period, life) }
  }

  claim every printed in case.claims { has_every_stop(result, case, printed, period, life) }

  var found = List<Stop>()
  for printed in case.claims { found.append(stops_for_claim(case, printed, period, life)) }

  found
}

// Returns the days of `whole` that none of the stops blocks.
pub fn open_days(whole: Span, stops: [Stop]) -> List<Span> {
  claim every day: Int {
    is_in_any(result, day) == (whole.has(day) and not is_blocked(stops, day))
  }

  claim are_apart(result)

  spans.gaps(whole, stops.map(stop => stop.blocked))
}
