// Values that the tests of several modules build.
import time { Date }
import ./evidence { Study, Subject, Support }
import ./fields { Code }
import ./recipe_changes { Change }
import ./spans { Span }

pub fn date(text: Str) -> Date { Date.read(text) else panic("that's a date") }

pub fn day(text: Str) -> Int { date(text).day_number() }

pub fn days(first: Str, last: Str) -> Span { Span { first: day(first), last: day(last) } }

pub fn study(recipe: Code, first: Str, last: Str) -> Study {
  Study {
    title: "Wash trial",
    recipes: [recipe],
    valid_from: date(first),
    valid_through: date(last),
  }
}

// Support in the market "us".
pub fn backing(claim_id: Code, recipe: Code, first: Str, last: Str) -> Support {
  evidence.support(Subject { claim_id, market: "us", recipe }, study(recipe, first, last))
    else panic("the study covers that recipe")
}

pub fn change(from: Str, recipe: Code) -> Change { Change { from: date(from), recipe } }
