// Why the runs that the code lines up are those of usage.stet.
part of supply

spec fn piles_of(counted: Stock, coming: [(Code, Order)]) -> [Pile] {
  [Pile { day: counted.counted_on.day_number(), boxes: counted.boxes }]
    + coming.map(((_, order)) => Pile { day: order.arrives_on.day_number(), boxes: order.boxes })
}

spec fn are_runs_of(runs: [Run], sales: Sales, piles: [Pile]) -> Bool {
  runs.size <= piles.size and every at, run in runs {
    run.boxes == piles[at].boxes and run.first + run.boxes == usage.reach(sales, piles, at + 1)
  }
}

proof fn days_before(windows: [Span], from: Int, to: Int, day: Int) {
  claim range_list(from, to).filter(it => is_in_any(windows, it)).count(it => it < day)
    == range_list(from, min(to, day)).count(it => is_in_any(windows, it))
}

proof fn none_after_horizon(windows: [Span], from: Int, day: Int) {
  require are_windows(windows)

  claim range_list(from, day).count(it => is_in_any(windows, it))
    == range_list(from, min(horizon + 1, day)).count(it => is_in_any(windows, it))
}

proof fn days_add_up(counted: Stock, windows: [Span], day: Int) {
  require are_windows(windows)

  spec from = counted.counted_on.day_number()
  claim sales_in(counted, windows).before(day)
    == range_list(from, day).count(it => is_in_any(windows, it)) * counted.sales_per_week / 7

  days_before(windows, from, horizon + 1, day)
  none_after_horizon(windows, from, day)
}

proof fn none_before_count(counted: Stock, windows: [Span]) {
  claim sales_in(counted, windows).before(counted.counted_on.day_number()) == 0
}

proof fn runs_add_up(runs: [Run], sales: Sales, piles: [Pile], calls: Int) {
  require are_runs_of(runs, sales, piles)

  claim runs.sum(run => min(max(calls - run.first, 0), run.boxes))
    == usage.met(sales, piles, runs.size, calls)

  if runs.size > 0 { runs_add_up(runs[..runs.size - 1], sales, piles, calls) }
}

// Nothing is missed after the horizon.
proof fn misses_end(counted: Stock, windows: [Span], piles: [Pile], from: Int) {
  require are_by_day(piles)

  spec sales = sales_in(counted, windows)
  claim if missed(sales, piles, from) == missed(sales, piles, horizon + 1) {
    is_never_short(sales, piles, from)
  } else {
    from <= horizon
  }

  if missed(sales, piles, from) == missed(sales, piles, horizon + 1) {
    usage.none_short(sales, piles, from, horizon + 1)
  }

  prove every day: Int { day <= horizon or not usage.is_short(sales, piles, day) } by {
    usage.short_only_if_allowed(sales, piles, day)
  }
}
