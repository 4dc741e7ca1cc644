# Notes

## Rules that must always hold
1. A design is usable only while every claim on it has valid evidence in that market.
2. A study never supports a recipe that it doesn't cover.
3. Projected used and stranded boxes add up exactly, for the stock and for each order.
4. If I keep to the last dates, no box is on a shelf after its evidence has run out.
5. Every coming stop for lack of evidence has a study deadline that warns me of it.
6. Only legal reviewers change the evidence, and only brand managers change designs, stock and
   orders.
7. What was approved stays what it was: nobody can reword a claim, alter a recipe or take a claim
   off a printed design, even by removing it and adding it again, and even if it was entered by
   mistake. So the server keeps those removed records for good, out of sight. The rule is about ids.
   It can't tell if someone enters the same boxes under a new design, or removes their stock, and it
   knows nothing of what was removed before the server began to keep removed records.
8. No past day of a product loses or changes its recipe unless a brand manager asks to correct the
   past. A product that's being added, even under a removed id, may have any past.
9. A replaced admin can do nothing, and a start never leaves the service without an admin if it had
   one.
10. A study names the reviewer who last changed it.
11. An order that a plan advises is one or more whole pallets. If I place it, none of its boxes is
    stranded, and no other box becomes stranded.
12. No box is used before it arrives, or on a day when filling isn't allowed.
13. If I follow `next` to the end, I see each item that stayed in the list unchanged exactly once,
    whatever else changes meanwhile.
14. If a design's evidence changed on a day after its count, its plan asks for a recount.
15. A study that's sent with the time that I read in its `saved_at` never overwrites a change made
    since.

## Other rules that a user would notice
SPEC.md and README.md give the rest.

### Evidence and dates
- Today is the date in UTC. A study is valid on both its first and its last day, and studies that
  follow each other without a day's gap carry a box between them.
- If evidence stops and later starts again, the last date is the one before the gap. Stock, orders
  and filled boxes may wait through the gap, so a box isn't stranded if it can be used afterward.
- A recipe's `first_ship` doesn't add `fill_days` to the product's first day with it.
- A lapse has one deadline for its claim and recipe, even if the product leaves that recipe and goes
  back to it. It's only split by a day when no box of the recipe would be out. A lapse that has
  already begun keeps its true dates, so its deadline may be long past.

### Stock and orders
- The first n days when filling is allowed, from `counted_on` on, call for `sales_per_week` × n / 7
  boxes in all, rounded down. A short day takes what there is, and a day whose share is no box isn't
  short.
- An order is saved even if it strands boxes. One that's after the count is in hand from the start
  of its day, even once that has passed. One that plans ignore is back in them if `counted_on` is
  moved to before its day, since saving stock keeps the orders.
- `?on=` doesn't change which boxes are used or stranded, and orders move no last date or deadline.
- A design's `boxes_per_pallet` may change at any time, even as a removed design is added again.
  It's 1 for older data.
- `needs_recount` goes by the day of a change, and not by what it did. So a mended title sets it, as
  does a link for a recipe that the product doesn't have, or one that's removed and added again. In
  older data, it misses links that were removed, and studies whose `saved_at` is null.

### Changing records
- One company uses a server, and what someone entered stays when they leave.
- The admin has no role, so they can read the records but need another account to change them.
- No earlier version of a record is kept. Of two edits that are both accepted, the later wins.
- A record can't be removed while another names it, and a study can't drop a recipe that it's
  linked for. To withdraw a study, unlink it or bring its `valid_through` forward.
- A link keeps its first reviewer and time, even if it's repeated or its study is edited.
- Saving a study exactly as it is keeps its `reviewer` and `saved_at`, but listing its recipes in
  another order is a change. An outdated `saved_at` gets 409 even if the rest is as stored.
- For a product's past it's the days that count, and not how the list is written. A past day that
  had no recipe may be given one, and a refusal names the first day that would change.
- Any `counted_on` but the stored one is a new count, even in the past, and so is the stock of a
  design that's being added to a market.
- `?correct_past=false` is the same as leaving it out, and any value but that or `true` gets 400.
- A body's `id` is the last one in its path, so for stock it's the market's. A null `id` gets 400.

### Lists and limits
- Deadlines with the same `start_by` are listed by design, market, claim, recipe and `needed_from`.
- An item whose date changes between two pages of `/deadlines` or `/reorders` may be seen twice, or
  not at all. One list's `next` gets 400 from the other.
- Ids are 1 to 64 of a-z, 0-9, - and _. Any other id in a path gets 404.
- Dates are in the years 1900 to 2999, lead times are up to 3,650 days, stock and weekly sales are
  up to a trillion boxes, an order is 1 to a trillion, and texts are up to 2,000 bytes. A study, a
  product and a design list 1 to 100 recipes or claims, and a claim has up to 1,000 links in a
  market.
- An answer that has to hold hundreds of thousands of deadlines at once gets 507. So may the plan of
  a design with 100,000 lapses, if its product lists the same recipe a hundred times.
