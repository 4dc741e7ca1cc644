import ./fields { Day }
import ./samples { date, day }

fn span(first: Int, last: Int) -> Span { Span { first, last } }

test "the horizon is the day after the last that anyone can enter" {
  expect horizon == day("3000-01-01")
  expect Day.of(date("2999-12-31")) is not none and Day.of(date("3000-01-01")) is none
}

test "with no spans, the whole is one gap" { expect gaps(span(1, 9), []) == [span(1, 9)] }

test "spans that touch leave no gap, and one day between them does" {
  expect gaps(span(1, 9), [span(1, 4), span(5, 9)]).is_empty()
  expect gaps(span(1, 9), [span(1, 4), span(6, 9)]) == [span(5, 5)]
}

test "spans may be unsorted, nested, repeated or outside the whole" {
  spans = [span(30, 40), span(4, 5), span(3, 8), span(-5, 0), span(3, 8), span(12, 12)]
  expect gaps(span(1, 20), spans) == [span(1, 2), span(9, 11), span(13, 20)]
}

test "a union joins the spans that overlap or touch" {
  expect union([]).is_empty()
  expect union([span(9, 9), span(5, 7), span(1, 4), span(2, 3)]) == [span(1, 7), span(9, 9)]
}

test "the first day is in a span, or starts the next" {
  spans = [span(8, 9), span(1, 4)]
  expect first_day(spans, 4) == 4 and first_day(spans, 5) == 8 and first_day(spans, 10) is none
}
