// Values that the tests of several modules build.
import time { Date }
import ./evidence { Study, Subject, Support }
import ./fields { Code }
import ./recipe_changes { Change, Changes }
import ./schedule { Lead, Package }
import ./spans { Span }
import ./stops { Case, PrintedClaim }

pub fn date(text: Str) -> Date { Date.read(text) else panic("that's a date") }

pub fn day(text: Str) -> Int { date(text).day_number() }

pub fn days(first: Str, last: Str) -> Span { Span { first: day(first), last: day(last) } }

pub fn study(recipe: Code, first: Str, last: Str) -> Study {
  Study {
    title: "Wash trial",
    recipes: [recipe],
    valid_from: date(first),
    valid_through: date(last),
  }
}

// Support in the market "us".
pub fn backing(claim_id: Code, recipe: Code, first: Str, last: Str) -> Support {
  evidence.support(Subject { claim_id, market: "us", recipe }, study(recipe, first, last))
    else panic("the study covers that recipe")
}

pub fn change(from: Str, recipe: Code) -> Change { Change { from: date(from), recipe } }

// A design with the one claim "twice", for which a study takes 60 days. A box takes 20 days to
// print, and leaves the shelf 100 days after it's filled, and 95 after it's shipped.
pub fn package(changes: Changes, supports: [Support]) -> Package {
  claims: List<PrintedClaim> = [
    PrintedClaim { id: "twice", study_days: 60, supports: copy supports },
  ]
  lead = Lead { print_days: 20, fill_days: 5, ship_days: 15, shelf_days: 80 }
  Package { case: Case { claims, market: "us" }, changes, lead, boxes_per_pallet: 1 }
}
