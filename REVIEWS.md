# Reviews

## 2027-01-07, at e313d08

One bug, which is about speed. No answer broke the rules for the records as they were stored.

**Tried,** all through the built server:
- 1,400 random plans, on four days each, against a new day-by-day model, and every page of `/plans`,
  `/deadlines` and `/reorders`. They had gaps in evidence, recipes that come back, tied orders and
  pallets of 1 to a million. All agreed.
- Odd numbers, dates, texts, paths and queries; strangers and wrong roles; repeats; changing and
  removing people; replacing the admin; and the data of both earlier versions.
- Eight callers racing for the 200 orders, a link racing an edit to its study, five kills during
  writes, and a second server on the same folder. No rule was broken, and no saved change was lost.
- A data folder behind a link, and files that were cut short or missing. The server refuses to start
  if it would lose data, except that after a kill it takes a cut log for a torn write, and logs that.

### Bug: `/deadlines` takes minutes to read for a large catalog, and at worst never answers

**Input.** README.md's first example, with 25 markets and five claims that are each linked to wash in
every market. Add 1,000 designs like big, each with all five claims and in all 25 markets. Read each
list to its end with `?limit=200`.

**Right answer.** A few seconds for each. `/plans` gives the same 125,000 deadlines and 25,000 next
orders in 1.1 s.

**What it did.** `/deadlines` took 144 s, and `/reorders` 20 s. A page takes only about 0.2 s here,
but more evidence makes that worse. With 20 recipes and ten yearly studies, so 200 links for each
claim in each market, and five recipes to a product:

| Designs, each in 25 markets | One page of `/deadlines` | One page of `/reorders` |
|-|-|-|
| 200 | 1.8 s | 2.2 s |
| 2,000 | 19 s | 17 s, and six callers at once all got 504 |
| 4,000 | 504 after 30 s, even with `?limit=1` | the same |

That's within every limit in NOTES.md, which doesn't mention the 504. The machine had four cores.

### For the owner to decide

These follow the rules as they're written, but could hurt a user. The worst is first. Each starts
from README.md's first example, with 1,200 boxes to a pallet.

1. **A change to the evidence rewrites what was filled since the count.** Should a plan warn of that,
   or ask for a recount? In both cases suds has had powder-1 since 2026-01-01, 7,000 boxes were
   counted on 2026-12-01, and today is 2027-01-07.
   - *A late study leads to advice that strands boxes, which rule 11 is meant to prevent.* wash ends
     on 2027-03-10, so filling stopped after 2026-11-30, as the plan said. Today lee links a study
     that's valid from 2027-03-11 through 2027-12-31. The plan now takes it that 3,700 boxes were
     filled during the stop, and advises 21,600. Order those, recount the untouched 7,000, and 2,700
     are stranded. Recounting first gives 18,000.
   - *Replacing a study leads to an order that's too late.* wash runs through 2027, filling has gone
     on, and the boxes run out on 2027-02-09. lee links a study that's valid from today through
     2027-12-31, and unlinks wash. The plan forgets the 3,700 filled boxes, and moves `order_by` from
     2027-01-20 to 2027-02-26, after they're gone. With no new study it shows all 7,000 as stranded.
2. **A recount hides a delayed order.** Save 15,600 boxes for 2027-04-20, and count 0 on 2027-04-21
   while they're still on their way. The order leaves the plan, which advises another 13,200.
   README.md warns of this, but the plan doesn't. Should it name the orders that it ignores?
3. **A design that runs out can be missing from `/reorders`.** This is the open question in NOTES.md,
   and it isn't only about a few last boxes. With 5,000 counted and 15,000 on order for 2027-05-01,
   filling stops for 11 days from 2027-04-20, and `/reorders?on=2027-03-01` is empty. With no order
   and 16,000 to a pallet, it's empty though five months' sales of 15,600 boxes are missed.
4. **A retired recipe's last shipping date can be hidden.** suds changes to a new recipe on
   2027-02-01, and powder-1 gets a second study from 2028-06-01 through 2029. From 2027-09-28 its
   `shipping` shows 2028-06-01 to 2029-09-27, and no deadline mentions the five months in which
   waiting boxes have no evidence. Should they be shippable after that?
5. **Removing a product and adding it again rewrites its past without `correct_past`.** After that
   change of recipe, unlink wash, and a late deadline warns of powder-1 boxes on shelves. Remove big
   and suds, and add both again with only the new recipe. Both get 201, and the warning is gone.

## 2027-01-07, a second review, at 3691ada

No new bug. The code is the same as above, so the slow `/deadlines` is still there.

**Tried,** through the built server, and where the first review didn't look:
- Acting on the answers. 191 advised orders stranded nothing, and one more pallet always did. For 600
  deadlines, a study of just the needed days ended that one, and left the plan's others as they were.
- Data from fresh builds of 27e03a2, a735885, 719f00b and 50c4cb9, each with 300 designs, and with 25
  kills at the start of each upgrade. The nine lists of records that were compared were the same. So
  were the last two builds' plans and deadlines on three days, and the last one's reorders (rule 14).
  All four refuse the newer data.
- A limit on file size, 125 flipped bits, and a data folder that was removed, swapped or copied over
  in use. The limit lost no saved change, and a flip was refused or did no harm. Once the folder is
  removed or swapped, writes soon get 503, though `/healthz` stays 200. Copying over it is only
  caught at the next start, which refuses the data.
- Lists that were read during 1,500 edits of a study. No page mixed two versions, and no plan lagged.
  Single plans, writes and logins stayed quick while 64 callers read a slow `/deadlines`.
- Editing a study with 400,000 links (0.3 s), and 32 callers at once for a plan with 100,000 links.
- Idempotency keys across people, kills and upgrades; paging over ids that look alike; names that
  differ in case or accents; forms and other encodings; and a time zone where it's already tomorrow.

### For the owner to decide

These follow the rules as they're written, but could hurt a user. The worst is first. Each starts
from README.md's first example, with 5,000 boxes counted on 2027-03-01.

1. **An early delivery is counted twice.** Save 7,200 boxes for 2027-04-20. They come on 2027-04-15,
   and the next day's recount is 7,600. The plan adds the order again, and says to order one pallet
   by 2027-08-22. The boxes really run out on 2027-07-01, and seven pallets are needed by 2027-06-11.
   Moving `arrives_on` mends it, but README.md says to do that only for a delayed order. Should it
   name early ones too, or should an order be marked as delivered?
2. **Working through `/reorders` skips whole pages.** With 120 such designs, read the first page,
   place its 50 orders, and follow `next`. That page has 20 and is the last, so the 50 most urgent
   that are left are never shown. NOTES.md says that an edit may skip "an item", but placing orders
   is what the list is for. Should `next` name an item, and not a position?
3. **A new sales rate is applied back to the count.** Count 20,000, and on 2027-05-01 raise the rate
   from 700 to 1,400 a week. The plan advises 20,400 boxes. Order those, recount the 13,900 that are
   really left, and 5,300 are stranded. With 10,000 counted and the rate halved, it advises nothing,
   though the boxes run out on 2027-07-18. README.md asks for a recount only after a study changes.
   Should a new rate need a new count?
4. **An edit from an old copy brings back a withdrawn study.** lee ends wash on 2027-01-06, so big
   isn't usable. kim, who read it earlier, mends its title and sends the old dates with it. That gets
   200, and big is usable through 2027 again. The later edit wins, as NOTES.md says, and `If-Match`
   is ignored. Should a save be able to say which version it changes?
5. **Changing a design's market ends the warning about boxes on its shelves.** suds has had powder-1
   since 2026, wash ends on 2027-01-31, and a recipe with its own study takes over today. A late
   deadline warns of powder-1 boxes through 2027-04-16. Cut `shelf_days` to 5 for future boxes, or
   remove big from us, and it's gone, without `correct_past`. Should it outlast those?
6. **A new design gets a late deadline for boxes that never existed.** suds had powder-1 from 2015
   until today. Add a design with a new claim that's linked for the new recipe alone. `/deadlines`
   now starts with a study of powder-1 that had to start by 2014-10-13, and it's listed through
   2027-04-16. Should a design have a first day in each market?
7. **One failed start uses up an admin's name.** Start with `ADMIN_NAME=lee`, which is taken. Remove
   lee and start again: nobody is added, and the old admin stays, with a warning in the log. Removing
   lee before the first try works. README.md doesn't give this case.
