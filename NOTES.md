# Notes

## Open questions about the spec
- A study from older data is read with a null `saved_at`, and the ticket has such a save go through
  as before. So rule 17 can't protect a copy that was read before that study's first change since,
  and the copy can still bring back a withdrawn study. Should a null get 409 once a time is stored?

## Rules that must always hold
1. A design is usable only while every claim on it has valid evidence in that market.
2. A study never supports a recipe that it doesn't cover.
3. Projected used and stranded boxes add up exactly, for the stock and for each order.
4. If I keep to the last dates, no box is on a shelf after its evidence has run out.
5. Every coming stop for lack of evidence has a study deadline that warns me of it.
6. Only legal reviewers change the evidence, and only brand managers change designs, stock and
   orders.
7. What was approved stays what it was: nobody can reword a claim, alter a recipe or take a claim
   off a printed design, even by removing it and adding it again. The rule is about ids. It can't
   tell if someone enters the same boxes under a new design, or removes their stock, and it knows
   nothing of what was removed before the server began to keep removed records.
8. No past day of a product loses or changes its recipe unless a brand manager asks to correct the
   past. A product that's being added, even under a removed id, may have any past.
9. A replaced admin can do nothing, and a start never leaves the service without an admin if it had
   one.
10. A study names the reviewer who last changed it.
11. If I order what a plan advises, none of those boxes is stranded, and no other box becomes
    stranded.
12. No box is used before it arrives, or on a day when filling isn't allowed.
13. Every order that a plan advises is one that the printer will take: one or more whole pallets.
14. A design with a pallet size of 1 gets the same dates and boxes as it did before there were
    pallets.
15. If I follow `next` to the end, I see each item that stayed in the list unchanged exactly once,
    whatever else changes meanwhile.
16. If a design's evidence changed on a day after its count, its plan asks for a recount.
17. A study that's sent with the `saved_at` that I read never overwrites a change made since.

## Other rules that a user would notice
- One company uses a server.
- A box needs evidence on every day from its filling to its last day on the shelf, with no grace
  period. Printing an empty box needs none.
- Stock is printed boxes that are still empty, set aside for one market. They're filled as fast as
  they sell. Filled boxes aren't counted, and markets don't share a pile.
- If evidence stops and later starts again, the last date is the one before the gap. Stock may wait
  through the gap, so it isn't stranded if it can be used afterward. Filled boxes may wait too.
- A study is due on the first day that a print order would otherwise come too late. The end of
  shipping needs no deadline.
- The id of a removed claim, recipe or design comes back only with the same meaning, even if it was
  entered by mistake. So the server keeps each of those records for good, out of sight.
- Today is the date in UTC. A study is valid on both its first and its last day.
- Evidence counts only through a link, and a link is for one market and one recipe. Studies that
  follow each other without a day's gap carry a box between them.
- `?on=` looks at another day with today's records. No earlier version of a record is kept, and of
  two edits the later wins, unless it's a study that's sent with its `saved_at`.
- Saving a product gets 409 if a day before today that has a recipe would get another, or none. The
  message names the first such day. It's the days that count, and not how the list is written: today
  and later days are free, and a past day that had no recipe may be given one.
- Saving stock gets 409 if it has a new `sales_per_week` and the stored `counted_on`, and that's
  before today. Any other `counted_on` is a new count, even in the past, and so is the stock of a
  design that's being added to a market.
- `?correct_past=true` lets either save through. `false` is the same as leaving it out, and any
  other value gets 400.
- A study shows who added it or last changed it, and when. Saving it exactly as it is keeps both,
  and listing its recipes in another order is a change. The sender can't set either, and a study
  from older data has null for both until it's changed.
- Each version of a study has a later `saved_at` than the last, even if its id was removed in
  between. If the clock hasn't passed the last one, it's a millisecond after that. An outdated
  `saved_at` gets 409 even if the rest of the study is as stored.
- A body's `id` is the last one in its path, so for stock it's the market's. A null `id` gets 400.
- A link outlasts an edit to its study, and keeps its own reviewer and time.
- A recipe's `first_ship` can be the product's first day with it. It doesn't add `fill_days`.
- Stock is projected from its `counted_on`, so `used` includes what has been filled since then.
- `needs_recount` goes by the day of a change, and not by what it did. So a mended title sets it, as
  does a link for a recipe that the product doesn't have, or one that's removed and added again. In
  older data, it misses links that were removed, and studies whose `saved_at` is null.
- A design's `boxes_per_pallet` is the same in every market, and may change at any time, even as a
  removed design is added again. It's 1 for older data, and whenever a design is saved without it.
  Stock and saved orders are in boxes, and needn't be whole pallets.
- An order is saved even if it strands boxes. It gets 409 if its design isn't in that market, or if
  it would be the 201st there. A design can't leave a market while it has orders there, and saving
  its stock again keeps them.
- An order that arrives on or before `counted_on` is taken to be in that count, so plans ignore it.
  It stays on record and counts toward the 200, and it's back in the plans if `counted_on` is moved
  to before its day. Any other order is taken to arrive on its day, even once that has passed.
- The first n days when filling is allowed, from `counted_on` on, call for `sales_per_week` × n / 7
  boxes in all, rounded down. Each day takes its share from the boxes in hand: the counted ones
  first, then orders by `arrives_on`, then by id. An order is in hand from the start of its day, and
  may wait through a gap in evidence.
- A day is short if it can't get its whole share. It takes what there is, and the rest is never made
  up. A day whose share is no box isn't short.
- `runs_out_on` is the first short day on or after `on`. The next order arrives on the first short
  day that's after `counted_on` and at least `print_days` after `on`, so its `order_by` is never
  before `on`. It's for the most whole `pallets` that add no stranded box and hold up to a trillion,
  and `most_boxes` is the boxes on them. If even one pallet would add one, there's no next order.
- `?on=` doesn't change an order's `used` or `stranded`. A plan's `stock` is about the counted boxes
  alone, and orders move no last date or deadline.
- `/reorders` lists the designs and markets that have a next order, by `order_by`, then design, then
  market. One that runs out too late for an order to help isn't listed, and nor is one that can't use
  a whole pallet.
- A lapse that has already begun keeps its true dates, so its deadline may be long past.
- A lapse has one deadline for its claim and recipe, even if the product leaves that recipe and goes
  back to it. It's only split by a day when no box of the recipe would be out.
- A design has at least one claim, since one with none has nothing to expire.
- A record can't be removed while another names it, and a study can't drop a recipe that it's
  linked for. To withdraw a study, unlink it or bring its `valid_through` forward.
- Repeating a link keeps its first reviewer and time. What someone entered stays when they leave.
- A start that adds an admin removes all earlier ones, with their passwords and sessions, before any
  request is served. The people whom they added stay, and the passwords that they chose for those
  people keep working. A start that adds no admin removes none.
- The admin has no role, so they can read the records but need another account to change them.
- `/deadlines` goes by `start_by`, then design, market, claim, recipe and `needed_from`.
- An item whose date changes between two pages of `/deadlines` or `/reorders` may be seen twice, or
  not at all. One list's `next` gets 400 from the other.
- Ids are 1 to 64 of a-z, 0-9, - and _. Any other id in a path gets 404.
- Dates are in the years 1900 to 2999, lead times are up to 3,650 days, stock and weekly sales are
  up to a trillion boxes, an order is 1 to a trillion, a pallet is 1 to a million, and texts are up to
  2,000 bytes. A study, a product and a design list up to 100 recipes or claims, and a claim has up
  to 1,000 links in a market.
- An answer that has to hold hundreds of thousands of deadlines at once gets 507. So may the plan of
  a design with 100,000 lapses, if its product lists the same recipe a hundred times.
