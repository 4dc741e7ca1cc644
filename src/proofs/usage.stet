// Why each pile meets one run of the calls, if those are numbered from 0 in the order of their
// days.
part of usage

pub proof fn calls_grow(sales: Sales, from: Int, to: Int) {
  require from <= to
  claim sales.before(from) <= sales.before(to)
}

pub proof fn no_calls(sales: Sales, from: Int, to: Int) {
  require every day in sales.days { (day < from) == (day < to) }
  claim sales.before(from) == sales.before(to)
}

// The number after the last call that the first `count` piles could meet.
pub spec fn reach(sales: Sales, piles: [Pile], count: Int) -> Int {
  claim result >= 0

  if count <= 0 { return 0 }
  pile = piles.get(count - 1) else return 0
  max(reach(sales, piles, count - 1), sales.before(pile.day)) + pile.boxes
}

// How many of the first `calls` calls are in the run of the pile at this position.
pub spec fn in_run(sales: Sales, piles: [Pile], at: Int, calls: Int) -> Int {
  pile = piles.get(at) else return 0
  min(max(calls - max(reach(sales, piles, at), sales.before(pile.day)), 0), pile.boxes)
}

// The same for the first `count` piles together.
pub spec fn met(sales: Sales, piles: [Pile], count: Int, calls: Int) -> Int {
  if count <= 0 { return 0 }
  met(sales, piles, count - 1, calls) + in_run(sales, piles, count - 1, calls)
}

// How many of the calls in `from..to` the first `count` piles leave unmet.
pub spec fn unmet(sales: Sales, piles: [Pile], count: Int, from: Int, to: Int) -> Int {
  to - from - (met(sales, piles, count, to) - met(sales, piles, count, from))
}

// Calls past the piles' reach are unmet. If all of the piles had arrived, no others are.
pub proof fn unmet_past_reach(sales: Sales, piles: [Pile], count: Int, from: Int, to: Int) {
  require 0 <= count <= piles.size and 0 <= from <= to

  spec past = max(to - max(from, reach(sales, piles, count)), 0)
  claim unmet(sales, piles, count, from, to) >= past
  claim if every at in 0..count { sales.before(piles[at].day) <= from } {
    unmet(sales, piles, count, from, to) == past
  }

  if count > 0 { unmet_past_reach(sales, piles, count - 1, from, to) }
}

pub proof fn wants_the_unmet(sales: Sales, piles: [Pile], count: Int, day: Int) {
  require are_by_day(piles) and 0 <= count <= piles.size
  claim wanted(sales, piles, count, day)
    == unmet(sales, piles, count, sales.before(day), sales.before(day + 1))
  decreases (count, 0, 0)

  if count > 0 {
    wants_the_unmet(sales, piles, count - 1, day)
    takes_its_run(sales, piles, count - 1, day)
  }
}

proof fn takes_its_run(sales: Sales, piles: [Pile], at: Int, day: Int) {
  require are_by_day(piles) and 0 <= at < piles.size
  claim taken(sales, piles, at, day)
    == in_run(sales, piles, at, sales.before(day + 1)) - in_run(sales, piles, at, sales.before(day))
  decreases (at, max(day - piles[at].day, 0), 2)

  if day >= piles[at].day {
    wants_the_unmet(sales, piles, at, day)
    uses_its_run(sales, piles, at, day)

    // This pile has arrived, and so have all that are used before it.
    prove every i in 0..at + 1 { sales.before(piles[i].day) <= sales.before(day) }

    unmet_past_reach(sales, piles, at, sales.before(day), sales.before(day + 1))
  }
}

pub proof fn uses_its_run(sales: Sales, piles: [Pile], at: Int, day: Int) {
  require are_by_day(piles) and 0 <= at < piles.size
  claim used_before(sales, piles, at, day) == in_run(sales, piles, at, sales.before(day))
  decreases (at, max(day - piles[at].day, 0), 1)

  if day > piles[at].day {
    uses_its_run(sales, piles, at, day - 1)
    takes_its_run(sales, piles, at, day - 1)
  }
}

// How many of the calls before this day get no box.
pub spec fn missed(sales: Sales, piles: [Pile], day: Int) -> Int {
  sales.before(day) - met(sales, piles, piles.size, sales.before(day))
}

pub proof fn misses_grow(sales: Sales, piles: [Pile], from: Int, to: Int) {
  require from <= to
  claim missed(sales, piles, from) <= missed(sales, piles, to)

  unmet_past_reach(sales, piles, piles.size, sales.before(from), sales.before(to))
}

pub proof fn short_if_missed(sales: Sales, piles: [Pile], day: Int) {
  require are_by_day(piles)
  claim is_short(sales, piles, day) == (missed(sales, piles, day) < missed(sales, piles, day + 1))

  wants_the_unmet(sales, piles, piles.size, day)
}

pub proof fn none_short(sales: Sales, piles: [Pile], from: Int, to: Int) {
  require are_by_day(piles) and missed(sales, piles, from) == missed(sales, piles, to)

  claim every day in from..to { not is_short(sales, piles, day) } by {
    misses_grow(sales, piles, from, day)
    misses_grow(sales, piles, day + 1, to)
    short_if_missed(sales, piles, day)
  }
}

pub proof fn short_only_if_allowed(sales: Sales, piles: [Pile], day: Int) {
  require are_by_day(piles)
  claim if is_short(sales, piles, day) { sales.days.has(day) }

  short_if_missed(sales, piles, day)
}
