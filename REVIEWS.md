# Reviews

## 2027-01-07, at e313d08

One bug, which is about speed. No answer broke the rules for the records as they were stored.

**Tried,** all through the built server:
- 1,400 random plans, on four days each, against a new day-by-day model, and every page of `/plans`,
  `/deadlines` and `/reorders`. They had gaps in evidence, recipes that come back, tied orders and
  pallets of 1 to a million. All agreed.
- Odd numbers, dates, texts, paths and queries; strangers and wrong roles; repeats; changing and
  removing people; replacing the admin; and the data of both earlier versions.
- Eight callers racing for the 200 orders, a link racing an edit to its study, five kills during
  writes, and a second server on the same folder. No rule was broken, and no saved change was lost.
- A data folder behind a link, and files that were cut short or missing. The server refuses to start
  if it would lose data, except that after a kill it takes a cut log for a torn write, and logs that.

### Bug: `/deadlines` takes minutes to read for a large catalog, and at worst never answers

**Input.** README.md's first example, with 25 markets and five claims that are each linked to wash in
every market. Add 1,000 designs like big, each with all five claims and in all 25 markets. Read each
list to its end with `?limit=200`.

**Right answer.** A few seconds for each. `/plans` gives the same 125,000 deadlines and 25,000 next
orders in 1.1 s.

**What it did.** `/deadlines` took 144 s, and `/reorders` 20 s. A page takes only about 0.2 s here,
but more evidence makes that worse. With 20 recipes and ten yearly studies, so 200 links for each
claim in each market, and five recipes to a product:

| Designs, each in 25 markets | One page of `/deadlines` | One page of `/reorders` |
|-|-|-|
| 200 | 1.8 s | 2.2 s |
| 2,000 | 19 s | 17 s, and six callers at once all got 504 |
| 4,000 | 504 after 30 s, even with `?limit=1` | the same |

That's within every limit in NOTES.md, which doesn't mention the 504. The machine had four cores.

### For the owner to decide

These follow the rules as they're written, but could hurt a user. The worst is first. Each starts
from README.md's first example, with 1,200 boxes to a pallet.

1. **A change to the evidence rewrites what was filled since the count.** Should a plan warn of that,
   or ask for a recount? In both cases suds has had powder-1 since 2026-01-01, 7,000 boxes were
   counted on 2026-12-01, and today is 2027-01-07.
   - *A late study leads to advice that strands boxes, which rule 11 is meant to prevent.* wash ends
     on 2027-03-10, so filling stopped after 2026-11-30, as the plan said. Today lee links a study
     that's valid from 2027-03-11 through 2027-12-31. The plan now takes it that 3,700 boxes were
     filled during the stop, and advises 21,600. Order those, recount the untouched 7,000, and 2,700
     are stranded. Recounting first gives 18,000.
   - *Replacing a study leads to an order that's too late.* wash runs through 2027, filling has gone
     on, and the boxes run out on 2027-02-09. lee links a study that's valid from today through
     2027-12-31, and unlinks wash. The plan forgets the 3,700 filled boxes, and moves `order_by` from
     2027-01-20 to 2027-02-26, after they're gone. With no new study it shows all 7,000 as stranded.
2. **A recount hides a delayed order.** Save 15,600 boxes for 2027-04-20, and count 0 on 2027-04-21
   while they're still on their way. The order leaves the plan, which advises another 13,200.
   README.md warns of this, but the plan doesn't. Should it name the orders that it ignores?
3. **A design that runs out can be missing from `/reorders`.** This is the open question in NOTES.md,
   and it isn't only about a few last boxes. With 5,000 counted and 15,000 on order for 2027-05-01,
   filling stops for 11 days from 2027-04-20, and `/reorders?on=2027-03-01` is empty. With no order
   and 16,000 to a pallet, it's empty though five months' sales of 15,600 boxes are missed.
4. **A retired recipe's last shipping date can be hidden.** suds changes to a new recipe on
   2027-02-01, and powder-1 gets a second study from 2028-06-01 through 2029. From 2027-09-28 its
   `shipping` shows 2028-06-01 to 2029-09-27, and no deadline mentions the five months in which
   waiting boxes have no evidence. Should they be shippable after that?
5. **Removing a product and adding it again rewrites its past without `correct_past`.** After that
   change of recipe, unlink wash, and a late deadline warns of powder-1 boxes on shelves. Remove big
   and suds, and add both again with only the new recipe. Both get 201, and the warning is gone.
