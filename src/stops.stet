// Works backward from each lapse in the evidence to the days on which it stops a box from starting
// its way to the shelf.
import ./evidence { Subject, Support, is_backed }
import ./fields { Code, Days }
import ./spans { Span, is_in_any }

// A claim that a design makes, with the evidence that there is for it. `study_days` is how long a
// new study takes.
pub data PrintedClaim { id: Code, study_days: Days, supports: List<Support> }

// What a design says in one market.
pub data Case { claims: List<PrintedClaim>, market: Code }

// The days on which boxes of one recipe might set out, by being filled or shipped.
pub data Period { recipe: Code, days: Span }

pub spec fn has_evidence(case: Case, printed: PrintedClaim, recipe: Code, day: Int) -> Bool {
  is_backed(printed.supports, Subject { claim_id: printed.id, market: case.market, recipe }, day)
}

// The claim has evidence from `day` until a box that sets out then leaves the shelf, `life` days
// on.
pub spec fn lasts(case: Case, printed: PrintedClaim, recipe: Code, day: Int, life: Int) -> Bool {
  every later in day..=day + life { has_evidence(case, printed, recipe, later) }
}

pub spec fn is_safe(case: Case, recipe: Code, day: Int, life: Int) -> Bool {
  every printed in case.claims { lasts(case, printed, recipe, day, life) }
}

fn stops_for_claim(case: Case, printed: PrintedClaim, period: Period, life: Size) -> List<Span> {
  claim every day: Int {
    is_in_any(result, day)
      == (period.days.has(day) and not lasts(case, printed, period.recipe, day, life))
  }

  subject = Subject { claim_id: printed.id, market: case.market, recipe: period.recipe }
  reach = Span { first: period.days.first, last: period.days.last + life }
  lapses = evidence.lapses(printed.supports, subject, reach)

  found = lapses.map(lapse => Span {
    first: max(lapse.first - life, period.days.first),
    last: min(lapse.last, period.days.last),
  })

  // A box that sets out on a stopped day is still around when the lapse begins, or sets out in it.
  prove every day: Int {
    every lapse in lapses {
      if lapse.first - life <= day <= lapse.last {
        not has_evidence(case, printed, period.recipe, max(day, lapse.first))
      }
    }
  }

  found
}

// Returns the days of this period on which a lapse in some claim would catch a box that set out.
pub fn stops_in(case: Case, period: Period, life: Size) -> List<Span> {
  claim every day: Int {
    is_in_any(result, day) == (period.days.has(day) and not is_safe(case, period.recipe, day, life))
  }

  var found = List<Span>()
  for printed in case.claims { found.append(stops_for_claim(case, printed, period, life)) }

  found
}
