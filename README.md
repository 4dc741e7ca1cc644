# Package Claim Expirations

A detergent box that says it lasts twice as long depends on a study, and that study will go out of
date. This HTTP service tells a company how long it can go on using such a box.

Legal reviewers enter the advertising claims and the studies that back them. Brand managers enter
the package designs, the stock of printed boxes and how fast they sell. For each design in each
market, the service then answers with a *plan*, which says:

- the last days on which boxes can be printed, filled and shipped,
- when a new study has to start, so that nothing stops,
- how many printed boxes will be *stranded*, which means that they'll never be filled, and
- when to order more boxes, and how many.

Every answer is worked out from the records as they are now, so it follows a new study, a change of
recipe or a recount at once.

## Running it

Build the server, and start it with a name and a password for its admin. It listens on `HOST` and
`PORT` (127.0.0.1:8080), and keeps its data in the folder `DATA` (data/).

    stet build
    ADMIN_NAME=admin ADMIN_PASSWORD='a long password' tmp/main

In another shell, have the admin add a legal reviewer and a brand manager.

```sh
token() { curl -s 127.0.0.1:8080/login -d "name=$1&password=a+long+password" | sed 's/.*"token":"\([^"]*\)".*/\1/'; }
call() { curl -s -w '\n' -H "Authorization: Bearer $1" -X "$2" "127.0.0.1:8080$3" ${4:+--json} ${4:+"$4"}; }

admin=$(token admin)
call $admin POST /people '{"name":"lee","password":"a long password","role":"legal_reviewer"}'
call $admin POST /people '{"name":"bo","password":"a long password","role":"brand_manager"}'
legal=$(token lee) brand=$(token bo)
```

Those two enter a product, a claim with its study, and a design with 50,000 boxes in stock. The last
call asks for the plan. This example is set in 2025, and `?on=` looks from a day in that year, so
you get the same answer whenever you run it.

```sh
call $brand PUT /recipes/powder-1 '{"formula":"12% surfactant"}'
call $brand PUT /products/suds '{"name":"Suds","recipes":[{"from":"2025-01-01","recipe":"powder-1"}]}'
call $legal PUT /markets/us '{"name":"United States"}'
call $legal PUT /claims/twice '{"wording":"Lasts twice as long","study_days":60}'
call $legal PUT /studies/wash '{"title":"Wash trial","recipes":["powder-1"],"valid_from":"2024-01-01","valid_through":"2025-12-31"}'
call $legal PUT /claims/twice/links/us/powder-1/wash
call $brand PUT /designs/big '{"name":"Big box","product":"suds","claims":["twice"],"print_days":20,"fill_days":5,"boxes_per_pallet":1200}'
call $brand PUT /designs/big/markets/us '{"ship_days":15,"shelf_days":80,"stock":{"boxes":50000,"counted_on":"2025-03-01","sales_per_week":700}}'
call $brand GET '/designs/big/markets/us/plan?on=2025-03-01'
```
```json
{"design":"big","market":"us","on":"2025-03-01","recipe":"powder-1","is_usable":true,"can_fill":true,
 "filling":{"last_print":"2025-09-02","first_fill":"2025-01-01","last_fill":"2025-09-22"},
 "shipping":[{"recipe":"powder-1","first_ship":"2025-01-01","last_ship":"2025-09-27"}],
 "stock":{"boxes":50000,"used":20600,"stranded":29400},
 "deadlines":[{"claim":"twice","recipe":"powder-1","needed_from":"2026-01-01","needed_through":null,
   "filling_stops_on":"2025-09-23","due_on":"2025-09-03","start_by":"2025-07-05","is_late":false}],
 "orders":[],"runs_out_on":null,"next_order":null,"needs_recount":true}
```

The study ends with the year, and a box is sold 100 days after it's filled. So filling has to stop
after September 22, which strands 29,400 boxes, unless a new study starts by July 5. The plan also
asks for a recount, because you linked the study today, long after the boxes were counted.

With only 5,000 boxes, and 10,000 more on order, the plan says when to order again. Another 5,600
boxes could be used, so it advises four whole pallets.

```sh
call $brand PUT /designs/big/markets/us '{"ship_days":15,"shelf_days":80,"stock":{"boxes":5000,"counted_on":"2025-03-01","sales_per_week":700}}'
call $brand PUT /designs/big/markets/us/orders/po-1 '{"boxes":10000,"arrives_on":"2025-04-20"}'
call $brand GET '/designs/big/markets/us/plan?on=2025-03-01'
```
```json
{…,"orders":[{"id":"po-1","arrives_on":"2025-04-20","boxes":10000,"used":10000,"stranded":0}],
 "runs_out_on":"2025-07-29",
 "next_order":{"order_by":"2025-07-09","arrives_on":"2025-07-29","most_boxes":4800,"pallets":4},
 "needs_recount":true}
```

## Reading a plan

A box passes through four stages, whose lengths are called its *lead times*.

    order ─ print_days → fill ─ fill_days → ship ─ ship_days → shelf ─ shelf_days → sold
                         └──── every claim needs evidence for the recipe in the box ────┘

A claim has *evidence* on a day if a study is valid on that day, covers the recipe, and has been
linked to the claim for that recipe and market. A box needs evidence on every day from its filling
through its last day on the shelf, but printing an empty box needs none. *Stock* is the printed
boxes that are still empty. Each market has its own, and they're filled as fast as they sell.

| Field | Meaning |
|-|-|
| `is_usable` | This is true if every claim has evidence on the day `on`, for that day's `recipe`. |
| `can_fill` | This is true if a box that's filled on that day keeps its evidence until it's sold. |
| `filling` | This is the run of days for filling that's open, or else the next, or else the last that was. It's null if there's none. `last_print` is the last day to order boxes for it, whether or not you need more. |
| `shipping` | This is the same for shipping, for each of the product's recipes, from its first day on. A recipe that isn't listed can't be shipped. |
| `stock` | Of the boxes that were counted, `used` get filled from `counted_on` on, and `stranded` never do. |
| `deadlines` | There's one for each lapse in evidence that isn't over. A new study has to be valid on the `needed` days. It has to be linked by `due_on` so that printing can go on, and so started by `start_by`. |
| `orders` | These are the orders that arrive after the count. They're used once the counted boxes are gone, by `arrives_on` and then by id. |
| `runs_out_on` | This is the first *short* day from `on` on, or null. On a short day filling is allowed, but the boxes in hand don't cover the sales. What it misses is never made up. |
| `next_order` | `arrives_on` is the first short day after the count that an order can still reach, and `order_by` is the last day to place it. `pallets` is the most whole pallets that strand no more boxes, and `most_boxes` is the boxes on them, up to a trillion. It's null if there's no such day, or if even one pallet would strand boxes. The design then isn't in `/reorders`, though `runs_out_on` still shows its shortage. |
| `needs_recount` | This is true if the evidence changed on a day after `counted_on`. That means that a link for one of the design's claims in this market was added or removed, or that a study with such a link was changed. It changes no date or number, and `?on=` doesn't affect it. Each item of `/reorders` has it too. |

## What to watch out for

- **If `needs_recount` is true, count the boxes before you order.** A plan takes boxes to have been
  filled on each day since the count that today's evidence allows, whatever really happened. So its
  advice may strand boxes, or come too late.
- **A count can be out of date while `needs_recount` is false.** It can't see changed lead times,
  changes to a product's recipes, sales that weren't at the given rate, deliveries that came early
  or late, or a change to the evidence on the day of the count.
- **Set an order's `arrives_on` to the real day before a recount.** Plans ignore an order that
  arrives on or before `counted_on`, since they take it to be in that count. An early order is
  otherwise counted twice. A delayed one is left out, and you're advised to order it again.
- **Deadlines apply today's designs, markets and lead times to past days.** So a new design may get
  a late deadline for boxes that never existed. And a shorter `shelf_days`, or leaving a market,
  ends a warning about boxes that are still on shelves.
- **A copy of a study whose `saved_at` is null overwrites any later change.** So does one that
  leaves it out. A study from older data has a null `saved_at` until it's first changed.
- **A start that fails to add an admin because the name is taken uses up that name.** It can't be an
  admin's even after that person is removed, so choose another.

## Routes

Everyone who is signed in may read everything. These routes give the answers, for today or for the
day in `?on=`.

| Route | What it returns |
|-|-|
| `GET /designs/:id/markets/:market/plan` | It returns one plan. |
| `GET /plans` | It lists all the plans. |
| `GET /deadlines` | It lists every plan's deadlines, with the earliest `start_by` first. |
| `GET /reorders` | It lists every plan's next order, by `order_by`, then design, then market. |

These paths hold the records. `PUT` adds or replaces one, and `GET` and `DELETE` work at the same
path. The example above shows every body.

| Path | Who may change it | List |
|-|-|-|
| `/markets/:id`, `/claims/:id`, `/studies/:id` | `legal_reviewer` | `/markets`, `/claims`, `/studies` |
| `/claims/:id/links/:market/:recipe/:study` (no `GET`) | `legal_reviewer` | `/claims/:id/links` |
| `/recipes/:id`, `/products/:id`, `/designs/:id` | `brand_manager` | `/recipes`, `/products`, `/designs` |
| `/designs/:id/markets/:market` | `brand_manager` | `/designs/:id/markets` |
| `/designs/:id/markets/:market/orders/:order` | `brand_manager` | `/designs/:id/markets/:market/orders` |
| `POST /people`, `PUT /people/:id/role` with `role`, `DELETE /people/:id` | the admin | `/people` |

### Changing records
- An error has `error` and `message`. A change that doesn't fit the other records gets 409.
- You may send a record back just as `GET` gave it. An `id` that differs from the path's gets 400.
- To change a product's recipe, add the new one, and put it in the product's `recipes` with its
  first day. Keep the earlier ones there too, since a save gets 409 if a day before today would lose
  or change its recipe. To mend a mistake in the past, add `?correct_past=true`.
- A plan applies `sales_per_week` from `counted_on` on, so send a new count with a new rate. A save
  that changes the rate and keeps a `counted_on` that's before today gets 409. To mend a rate that
  was wrong all along, add `?correct_past=true`.
- The server sets a study's `reviewer` and `saved_at`, which say who added it or last changed it,
  and when. Both are null in older data. A `reviewer` that you send is ignored.
- To edit a study, read it and send it back with its `saved_at`. That gets 409 if the study has been
  changed or removed since, so read it again.
- A design's `boxes_per_pallet` is 1 to 1,000,000. A save that leaves it out sets it to 1, so send
  it every time. Stock and orders are in boxes, and needn't be whole pallets.
- A design has up to 200 orders in a market, including those that plans ignore. Remove old ones to
  make room, and all of them before you remove the design from that market.
- The id of a removed claim, recipe or design can only be used again for the same wording, formula,
  or product and claims.

### Reading lists
- A page has `items` and `next`. Pass that as `?from=` for the next page, which goes on after the
  last item shown, even if that has since gone. So you can place each page's orders as you go.
- A page has 50 items, unless you ask for up to 200 with `?limit=`.
- `/deadlines` and `/reorders` take a `limit` of up to 50,000, and give 400 for a malformed `from`.
  Each of their pages works out every plan, so ask for large ones. With 1,000 designs that each have
  five claims and 25 markets, a whole list then takes a second or two.
- Those two get 504 if a page takes 30 seconds. That happens at roughly 2,000 to 4,000 such designs
  if each claim has 200 links in each market. With one link each, 10,000 designs take about a second
  a page. `/plans` only works out the plans on its page.

### People
`POST /login` takes `name` and `password`, `POST /password` takes `password` and `new_password`, and
`POST /logout` ends a session. There's a third role, `reader`, which changes nothing.

To replace an admin who has left or lost their password, restart with a new `ADMIN_NAME` and an
`ADMIN_PASSWORD`. The new admin replaces all earlier ones, whose passwords and sessions stop working.
If the name has been used for an admin before or is someone else's, or the password is refused, the
server runs but nobody is added or removed. So check that the new admin can sign in. The people whom
the old admin added stay, and keep their passwords. Look through `/people`, since that admin chose
each one's first password.

## What's proved, and what's only tested

`stet prove` shows that what's proved holds for every input. `stet test --scripts` runs the tests,
which only try some inputs. NOTES.md lists the rules that must always hold.

### Proved
These hold whatever records are stored. src/promises.stet says exactly what a plan has to mean.

**The dates are safe.**
- A plan calls a design usable just when each of its claims has evidence for that day's recipe. All
  the evidence that's on record is found, and a study never counts for a recipe that it doesn't
  cover.
- A box that's filled or shipped within a plan's dates has evidence until it leaves the shelf, if it
  keeps to the lead times. The day before a first date is too early, and the day after a last date
  is too late. An order on the last print date arrives on the last fill date.
- The run of days that's shown is the one that's open, or else the next, or else the last. `filling`
  is null, or one of the product's recipes is left out of `shipping`, only if no day is safe for it.
  A recipe is never shipped before the product's first day with it.

**The deadlines are complete, and none is a false alarm.**
- On each coming day that a box would be out if filling went on, each claim has evidence, or a
  deadline asks for a study of that claim and recipe in time for that box.
- A deadline's claim is on the design, and has no evidence for its recipe on any needed day. Those
  days are a whole lapse, and never a piece of one. Its dates count back from the first box that the
  lapse catches, by the lead times and by that claim's `study_days`.

**The boxes add up.**
- Used and stranded boxes add up exactly to the stock. The used ones are the whole boxes that sell
  on the days when filling is allowed, up to the stock.
- A plan lists just the stored orders that arrive after the count, in the order of use. Each one's
  used and stranded boxes add up exactly. No box is used before it arrives, or on a day when filling
  isn't allowed.
- Those numbers, `runs_out_on` and the dates of `next_order` are what you get by going through the
  days one by one, as src/usage.stet does.
- `needs_recount` is true just when a time that's on record, for a change to the design's evidence
  in that market, is on a day after the count.

**The advised order strands nothing.**
- It's one or more whole pallets of the design's stored size, and `most_boxes` is the boxes on them.
- If you add an order of `most_boxes` for the advised day, under any new id, none of it is stranded,
  and nor is any more of the stock or of another order. Any larger order of whole pallets, up to a
  trillion boxes, would add to the stranded boxes.
- `next_order` is null only if even one pallet would add to the stranded boxes, on every day after
  the count that an order can still reach. With a pallet size of 1, that means none of those days is
  short. With larger pallets, the boxes may still run out.

**`/deadlines` and `/reorders` leave nothing out.**
- Each page is cut from one list, which has such deadlines or next orders for every design in every
  market, each once, and in the order that's given under Routes. `next` is null only at its end.
- If you follow `next` to the end, you see each item that stayed in the list unchanged exactly once,
  however the records change between pages. That `next` reads back from its text is only tested.

**No route lets the wrong person make a change, or hides a change to the evidence.**
- Only a legal reviewer changes markets, claims, studies or links. Only a brand manager changes
  recipes, products, designs, stock or orders. Only the admin changes people.
- A study that's added or changed gets the name of the reviewer who did that, and the time. That's
  always later than the last `saved_at` of its id, even if it was removed in between, and by a
  millisecond if the clock hasn't passed that.
- The time is also kept whenever a link is added or removed. No later change loses one of those
  times without leaving one that's at least as late.

**The functions that save a study, a product and stock protect the past.**
- A study is refused just when it has a `saved_at` other than the stored one. No two versions share
  one, so a copy that has a time there never overwrites a later change.
- Unless you ask to correct the past, a product is refused just when a day before today would lose
  its recipe or get another. The day that's found is the first such day.
- Unless you ask to correct the past, stock is refused just when it has a new rate and keeps a
  `counted_on` from before today. So the sales since a count stay as they were while it stands.

### Where the proofs stop
- They take the records as they are now, even for past days, with the results that are listed under
  "What to watch out for". Any later change to the records may also strand an order that was safe.
- They say nothing of boxes whose recipe was taken off the product's list by `correct_past`, or by
  removing the product and adding it again.
- Deadlines are about boxes that keep to the lead times, so none warns that filled boxes of a retired
  recipe are waiting too long. Only `shipping` shows their last date, and it doesn't ask whether they
  had evidence while they waited.
- They trust the store, and say nothing of a request that gets no answer, as after a panic or at a
  limit of time or memory.

### Checked at every change
The server checks these rules as it runs, and refuses a change that would break one.
- A link's study covers its recipe, and no record names one that doesn't exist.
- An order's design is in its market, and has at most 200 orders there.
- Nobody alters a claim's wording, a recipe, or a design's product and claims, even by removing it
  and adding it again. This check reads only the rows that changed, and it's proved that this covers
  every id. Rule 7 in NOTES.md says what it can't see.

### Only tested
- Those checks refuse what they should, and let valid changes through.
- A route reads the current records, saves what it was sent, and reads and writes the right JSON.
  That includes checking a body's `id`, taking a missing pallet size as 1, reading `correct_past`
  and today's date for a save, and wording a refusal.
- The pages of `/plans` and of the lists of records leave nothing out.
- A study that's saved unchanged keeps its reviewer.
- Signing in, looking up a role and replacing an admin work, even if that start crashes.
- Saved changes survive crashes, and older data opens.

Plans, deadlines and reorders are also compared with a slow model that follows each day's boxes
forward, both directly and through the server.
