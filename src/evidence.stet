// Studies, and which claims they support on which days.
import json { Json }
import ./fields { Code, Codes, Day, Words }
import ./spans { Span, are_apart, is_in_any, is_whole_run }

// `reviewer` and `saved_at` say who added it or last changed it, and when. The name outlasts their
// account. Both are none for a study that was last saved before the server began to keep them.
pub data Study {
  title: Words,
  recipes: Codes,
  valid_from: Day,
  valid_through: Day,
  reviewer: Text? = none,
  saved_at: Moment? = none,
} where valid_from <= valid_through, "valid_through can't be before valid_from"

pub Study is Json { writes_null = true }

// What needs evidence: one claim, made about one recipe, in one market.
pub data Subject { claim_id: Code, market: Code, recipe: Code }

// A study's backing for a subject. Only `support` can make one, so all that's worked out from
// these rests on studies that cover their recipes.
pub type Support { pub readonly subject: Subject, pub readonly valid: Span }

// Returns none if the study doesn't cover the subject's recipe.
pub fn support(subject: Subject, study: Study) -> Support? {
  claim (result is not none) == study.recipes.has(subject.recipe)
  claim if result is some(given) {
    given.subject == subject
      and given.valid.first == study.valid_from.day_number()
      and given.valid.last == study.valid_through.day_number()
  }

  if not study.recipes.has(subject.recipe) { return none }
  valid = Span { first: study.valid_from.day_number(), last: study.valid_through.day_number() }
  Support { subject, valid }
}

pub spec fn is_backed(supports: [Support], subject: Subject, day: Int) -> Bool {
  any given in supports {
    given.subject == subject and given.valid.first <= day <= given.valid.last
  }
}

// Returns the days of `whole` on which the subject has no valid evidence.
pub fn lapses(supports: [Support], subject: Subject, whole: Span) -> List<Span> {
  claim every day: Int {
    is_in_any(result, day) == (whole.has(day) and not is_backed(supports, subject, day))
  }

  claim every lapse in result {
    is_whole_run(lapse, whole.first, whole.last, day => not is_backed(supports, subject, day))
  }

  claim are_apart(result)

  valid = supports.filter_map(given => if given.subject == subject { given.valid } else { none })
  found = spans.gaps(whole, valid)

  prove every lapse in found {
    is_in_any(found, lapse.first)
      and is_in_any(found, lapse.last)
      and not is_in_any(found, lapse.first - 1)
      and not is_in_any(found, lapse.last + 1)
  }

  found
}
