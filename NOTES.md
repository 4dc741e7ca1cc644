# Notes

## Open questions about the spec
SPEC.md is a short brief. These are the readings that were chosen, for the owner to confirm.

- **On which days does a box need evidence?** On every day from its filling to its last day on the
  shelf. Printing an empty box needs none. No market is given a grace period to sell off stock.
- **What is stock?** Printed boxes that are still empty, set aside for one market. They're filled as
  fast as they sell. Filled boxes aren't counted, and markets don't share a pile.
- **Which is the last date, if evidence stops and later starts again?** The one before the gap.
  Stock may wait through the gap, so it isn't stranded if it can be used afterward.
- **When is a new study due?** On the first day that a print order would otherwise come too late.
- **Does the end of shipping need a deadline too?** No. Deadlines assume that a box is shipped once
  its `fill_days` are up. So if a retired recipe's boxes wait longer, only `shipping` shows their
  last date.
- **May filled boxes wait through a gap in the evidence?** Yes, since `shipping` looks only at the
  days from shipping on. The stricter reading would allow no run after a gap, unless the
  recipe is filled again.
- **May a brand manager rewrite a product's past recipes?** Yes, so that a mistake can be mended.
  But leaving out a retired recipe also ends its deadlines and its shipping dates without a warning,
  though its boxes may still be on shelves. The stricter reading would fix each day that has passed.
- **Does a link outlast an edit to its study?** Yes. Any legal reviewer can extend a study's dates,
  and the link still names the reviewer who approved the earlier ones. The stricter reading would
  have them link it again.
- **May the id of a removed claim, recipe or design be used again?** Only for the same wording,
  formula, or product and claims, even if it was entered by mistake. So the server keeps each of
  those records for good, out of sight.
- **Who uses one server?** One company. Everyone who has an account may read everything.
- **Who removes an admin?** Nobody can. An admin can change their own password, but a new
  `ADMIN_PASSWORD` doesn't reset it, and a new `ADMIN_NAME` only adds another admin.

## Rules that must always hold
1. A design is usable only while every claim on it has valid evidence in that market.
2. A study never supports a recipe that it doesn't cover.
3. Projected used and stranded boxes add up exactly to the stock.
4. If I keep to the last dates, no box is on a shelf after its evidence has run out.
5. Every coming stop for lack of evidence has a study deadline that warns me of it.
6. Only legal reviewers change the evidence, and only brand managers change designs and stock.
7. What was approved stays what it was: nobody can reword a claim, alter a recipe or take a claim
   off a printed design, even by removing it and adding it again. The rule is about ids. It can't
   tell if someone enters the same boxes under a new design, or removes their stock, and it knows
   nothing of what was removed before the server began to keep removed records.

## Other rules that a user would notice
- Today is the date in UTC. A study is valid on both its first and its last day.
- Evidence counts only through a link, and a link is for one market and one recipe. Studies that
  follow each other without a day's gap carry a box between them.
- `?on=` looks at another day with today's records. No earlier version of a record is kept, and of
  two edits the later wins, including one to a study's dates or a product's past recipes.
- A recipe's `first_ship` can be the product's first day with it. It doesn't add `fill_days`.
- Stock is projected from its `counted_on`, so `used` includes what has been filled since then.
- A lapse that has already begun keeps its true dates, so its deadline may be long past.
- A lapse has one deadline for its claim and recipe, even if the product leaves that recipe and goes
  back to it. It's only split by a day when no box of the recipe would be out.
- A design has at least one claim, since one with none has nothing to expire.
- A record can't be removed while another names it, and a study can't drop a recipe that it's
  linked for. To withdraw a study, unlink it or bring its `valid_through` forward.
- Repeating a link keeps its first reviewer and time. What someone entered stays when they leave.
- The admin has no role, so they can read the records but need another account to change them.
- `/deadlines` is paged by position, so an edit between two pages may skip or repeat an item.
- Ids are 1 to 64 of a-z, 0-9, - and _. Any other id in a path gets 404.
- Dates are in the years 1900 to 2999, lead times are up to 3,650 days, stock and weekly sales are
  up to a trillion boxes, and texts are up to 2,000 bytes. A study, a product and a design list up
  to 100 recipes or claims, and a claim has up to 1,000 links in a market.
- An answer that has to hold hundreds of thousands of deadlines at once gets 507. So may the plan of
  a design with 100,000 lapses, if its product lists the same recipe a hundred times.
