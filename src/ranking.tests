data Ticket { number: u8 }

Ticket is Ranked {
  fn rank(self) -> u8 { @number }
}

type SmallPage = Int where 1 <= it <= 4

test "a page is the start of the sorted list's rest, however its items are offered" (
  batches: List<List<u8>>,
  from: u8?,
  limit: SmallPage,
) {
  var draft = Draft<Ticket>.new(from, limit), all = List<u8>()
  for batch in batches {
    fresh = Set.of(batch).keys().filter(number => not all.has(number))
    draft.offer(fresh.map(number => Ticket { number }))
    all.append(fresh)
  }

  page = draft.finish()
  rest = all.sorted().filter(number => from is not some(last) or number > last)
  expect page.items.map(ticket => ticket.number) == rest.first_items(limit)
  expect page.next == if rest.size > limit { some(rest[limit - 1]) } else { none }
}
