// Runs of days, and the gaps between them. A day is a count from 1970-01-01, as in `day_number`.
part proofs/spans

// Plans look as far as 3000-01-01, which is the first day that no study can cover. So the last
// recipe always ends in a lapse, and no last date is only the edge of the search.
pub const horizon = 376_200

// The days from `first` through `last`, including both.
pub data Span { first: Int, last: Int } where first <= last

pub fn Span.has(self, day: Int) -> Bool { @first <= day <= @last }

pub spec fn is_in_any(spans: [Span], day: Int) -> Bool {
  any span in spans { span.first <= day <= span.last }
}

// In order, with at least one day between each span and the next.
pub spec fn are_apart(spans: [Span]) -> Bool {
  every i in 0..spans.size {
    every j in i + 1..spans.size { spans[i].last + 1 < spans[j].first }
  }
}

// Runs of days on which boxes may be filled are like this.
pub spec fn are_windows(windows: [Span]) -> Bool {
  are_apart(windows) and every window in windows { window.last <= horizon }
}

// The span has only such days, and can't grow without going before `first` or after `last`.
pub spec fn is_whole_run(span: Span, first: Int, last: Int, is_such: fn(Int) -> Bool) -> Bool {
  first <= span.first
    and span.last <= last
    and (every day in span.first..=span.last { is_such(day) })
    and (span.first == first or not is_such(span.first - 1))
    and (span.last == last or not is_such(span.last + 1))
}

// The days from `first` through `last` are a whole run of open days. It's the run that has today,
// or else the next, or else the last that there was.
pub spec fn is_nearest_run(first: Int, last: Int, today: Int, is_open: fn(Int) -> Bool) -> Bool {
  first <= last
    and (every day in first..=last { is_open(day) })
    and not is_open(first - 1)
    and not is_open(last + 1)
    and (every day in today..first { not is_open(day) })
    and if last < today {
      every day: Int { day <= last or not is_open(day) }
    }
}

// Returns the days of `whole` that none of `spans` has. They may overlap, and come in any order.
pub fn gaps(whole: Span, spans: [Span]) -> List<Span> {
  claim every day: Int {
    is_in_any(result, day) == (whole.first <= day <= whole.last and not is_in_any(spans, day))
  }

  claim are_apart(result)

  in_order = spans.sorted_by(span => span.first)
  var found = List<Span>(), next = whole.first
  for at, span in in_order {
    invariant whole.first <= next
    invariant every day: Int {
      is_in_any(found, day)
        == (whole.first <= day <= whole.last and day < next and not is_in_any(in_order[..at], day))
    }

    invariant every earlier in in_order[..at] { earlier.last < next }
    invariant every gap in found { gap.last + 1 < next }
    invariant every gap in found {
      every later in in_order[at..] { gap.last < later.first }
    }

    if next < span.first and next <= whole.last {
      found.push(Span { first: next, last: min(span.first - 1, whole.last) })
    }

    next = max(next, span.last + 1)
  }

  if next <= whole.last { found.push(Span { first: next, last: whole.last }) }
  found
}

// Returns the same days, with spans that overlap or touch joined into one.
pub fn union(spans: [Span]) -> List<Span> {
  claim every day: Int { is_in_any(result, day) == is_in_any(spans, day) }
  claim are_apart(result)

  first = spans.map(span => span.first).min() else return []
  last = spans.map(span => span.last).max() else return []
  whole = Span { first, last }
  gaps(whole, gaps(whole, spans))
}

// Returns the first day from `from` on that one of the spans has.
pub fn first_day(spans: [Span], from: Int) -> Int? {
  claim if result is some(first) {
    from <= first
      and is_in_any(spans, first)
      and every day in from..first { not is_in_any(spans, day) }
  } else {
    every day: Int { day < from or not is_in_any(spans, day) }
  }

  spans.filter(span => span.last >= from).map(span => max(span.first, from)).min()
}

// Returns how many of the days in `from..to` are in one of the windows.
pub fn count_days(windows: [Span], from: Int, to: Int) -> Int {
  proved require are_apart(windows)
  claim result == range_list(from, to).count(day => is_in_any(windows, day)) by {
    windows_add_up(windows, from, to)
  }

  windows.sum(window => max(min(window.last + 1, to) - max(window.first, from), 0))
}
