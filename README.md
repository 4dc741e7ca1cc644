# Package Claim Expirations

An HTTP service that follows the expiring evidence behind advertising claims to the last dates when
each package can be printed, filled and shipped. It also says when new studies are due, how many
printed boxes are likely to be stranded, and when to order how many more. Each answer is worked out
from the records as they are, so it follows a new study, a recipe change, a recount or the passing
of a day at once.

    order ─ print_days → fill ─ fill_days → ship ─ ship_days → shelf ─ shelf_days → sold
                         └──── every claim needs evidence for the recipe in the box ────┘

## Running it

    stet build
    ADMIN_NAME=admin ADMIN_PASSWORD='a long password' tmp/main

It listens on `HOST` and `PORT` (127.0.0.1:8080), and keeps its data in the folder `DATA` (data/).
In another shell, add a legal reviewer and a brand manager, enter a design, and ask for its plan:

```sh
token() { curl -s 127.0.0.1:8080/login -d "name=$1&password=a+long+password" | sed 's/.*"token":"\([^"]*\)".*/\1/'; }
call() { curl -s -w '\n' -H "Authorization: Bearer $1" -X "$2" "127.0.0.1:8080$3" ${4:+--json} ${4:+"$4"}; }

admin=$(token admin)
call $admin POST /people '{"name":"lee","password":"a long password","role":"legal_reviewer"}'
call $admin POST /people '{"name":"bo","password":"a long password","role":"brand_manager"}'
legal=$(token lee) brand=$(token bo)

call $brand PUT /recipes/powder-1 '{"formula":"12% surfactant"}'
call $brand PUT /products/suds '{"name":"Suds","recipes":[{"from":"2027-01-01","recipe":"powder-1"}]}'
call $legal PUT /markets/us '{"name":"United States"}'
call $legal PUT /claims/twice '{"wording":"Lasts twice as long","study_days":60}'
call $legal PUT /studies/wash '{"title":"Wash trial","recipes":["powder-1"],"valid_from":"2026-01-01","valid_through":"2027-12-31"}'
call $legal PUT /claims/twice/links/us/powder-1/wash
call $brand PUT /designs/big '{"name":"Big box","product":"suds","claims":["twice"],"print_days":20,"fill_days":5,"boxes_per_pallet":1200}'
call $brand PUT /designs/big/markets/us '{"ship_days":15,"shelf_days":80,"stock":{"boxes":50000,"counted_on":"2027-03-01","sales_per_week":700}}'
call $brand GET '/designs/big/markets/us/plan?on=2027-03-01'
```
```json
{"design":"big","market":"us","on":"2027-03-01","recipe":"powder-1","is_usable":true,"can_fill":true,
 "filling":{"last_print":"2027-09-02","first_fill":"2027-01-01","last_fill":"2027-09-22"},
 "shipping":[{"recipe":"powder-1","first_ship":"2027-01-01","last_ship":"2027-09-27"}],
 "stock":{"boxes":50000,"used":20600,"stranded":29400},
 "deadlines":[{"claim":"twice","recipe":"powder-1","needed_from":"2028-01-01","needed_through":null,
   "filling_stops_on":"2027-09-23","due_on":"2027-09-03","start_by":"2027-07-05","is_late":false}],
 "orders":[],"runs_out_on":null,"next_order":null,"needs_recount":false}
```

With only 5,000 boxes, and 10,000 more on order, the plan says when to order again. Another 5,600
could be used, which is four whole pallets:

```sh
call $brand PUT /designs/big/markets/us '{"ship_days":15,"shelf_days":80,"stock":{"boxes":5000,"counted_on":"2027-03-01","sales_per_week":700}}'
call $brand PUT /designs/big/markets/us/orders/po-1 '{"boxes":10000,"arrives_on":"2027-04-20"}'
call $brand GET '/designs/big/markets/us/plan?on=2027-03-01'
```
```json
{…,"orders":[{"id":"po-1","arrives_on":"2027-04-20","boxes":10000,"used":10000,"stranded":0}],
 "runs_out_on":"2027-07-29",
 "next_order":{"order_by":"2027-07-09","arrives_on":"2027-07-29","most_boxes":4800,"pallets":4},
 "needs_recount":false}
```

**If an order is delayed, move its `arrives_on` before you recount.** An order that arrives on or
before `counted_on` is taken to be in that count, so plans would ignore it, and advise you to order
those boxes again.

To replace an admin who has left or lost their password, restart with a new `ADMIN_NAME` and an
`ADMIN_PASSWORD`. The new admin replaces all earlier ones, whose passwords and sessions stop working.
If the name has been used for an admin before or is someone else's, or the password is refused,
nobody is added or removed, so check that the new admin can sign in. The people whom the old admin
added stay. Look through `/people`, since that admin chose each one's first password.

## Reading a plan

| Field | Meaning |
|-|-|
| `is_usable` | Every claim has valid evidence on the day `on`, for that day's `recipe`. |
| `can_fill` | A box that's filled on that day also has it until it leaves the shelf. |
| `filling` | The run of days for filling that's open, or else the next, or else the last that was. It's null if there's none. `last_print` is the last day to order boxes for it, whether or not you need more. |
| `shipping` | The same for shipping, for each of the product's recipes, from its first day on. A recipe that isn't listed can't be shipped. |
| `stock` | Of the boxes that were counted, how many get filled at the sales rate, and how many never do. |
| `deadlines` | Each lapse in evidence that isn't over. A study has to be valid on the `needed` days, linked by `due_on` so that printing can go on, and so started by `start_by`. |
| `orders` | The orders that arrive after the count, in the order of use: by `arrives_on`, and then by id. They're used once the counted boxes are gone. |
| `runs_out_on` | The first *short* day from `on` on, or null. That's a day when filling is allowed, but the boxes in hand don't cover its sales. What it misses is never made up. |
| `next_order` | The first short day after the count that an order can still reach (`arrives_on`), the last day to place that order (`order_by`), and the most whole `pallets` that strand no more boxes, with the boxes on them (`most_boxes`, up to a trillion). It's null if there's no such day, or if even one pallet would strand boxes. The design then isn't in `/reorders`, though `runs_out_on` still shows its shortage. |
| `needs_recount` | On a day after `counted_on`, a link for one of the design's claims in this market was added or removed, or a study with such a link was changed. Each item of `/reorders` has it too. It changes no date or number, and `?on=` doesn't affect it. |

**If `needs_recount` is true, count the boxes before you order.** A plan takes boxes to have been
filled on each day since the count that today's evidence allows, so its advice may strand boxes or
come too late. A count can be out of date while it's false, too. It can't see changed lead times,
changes to a product's recipes, sales that weren't at the given rate, deliveries that came early or
late, or a change to the evidence on the day of the count. In older data, it only sees the changes
whose time was kept.

## Routes

Everyone who is signed in may read everything. `PUT` adds or replaces a record, and `GET` and
`DELETE` work at the same path. The examples above show every body. A record may also be sent back
just as `GET` gave it. An `id` that differs from the path's gets 400.

| Path | Who may change it | List |
|-|-|-|
| `/markets/:id`, `/claims/:id`, `/studies/:id` | `legal_reviewer` | `/markets`, `/claims`, `/studies` |
| `/claims/:id/links/:market/:recipe/:study` (no `GET`) | `legal_reviewer` | `/claims/:id/links` |
| `/recipes/:id`, `/products/:id`, `/designs/:id` | `brand_manager` | `/recipes`, `/products`, `/designs` |
| `/designs/:id/markets/:market` | `brand_manager` | `/designs/:id/markets` |
| `/designs/:id/markets/:market/orders/:order` | `brand_manager` | `/designs/:id/markets/:market/orders` |
| `POST /people`, `PUT /people/:id/role` with `role`, `DELETE /people/:id` | the admin | `/people` |

- `GET /designs/:id/markets/:market/plan` is one plan, and `GET /plans` lists them all.
  `GET /deadlines` lists all deadlines, and `GET /reorders` each plan's next order, both with the
  most urgent first. Add `?on=` for a day other than today.
- A design's `boxes_per_pallet` is 1 to 1,000,000. A save that leaves it out sets it to 1, so send
  it every time. Stock and orders are in boxes, and needn't be whole pallets.
- A design has up to 200 orders in a market, including those that plans ignore. Remove old ones to
  make room, and all of them before you remove the design from that market.
- To change a recipe, add the new one, and put it in the product's `recipes` with its first day.
  Keep the earlier ones there too, since a save gets 409 if a day before today would lose or change
  its recipe. To mend a mistake in the past, use `PUT /products/:id?correct_past=true`.
- A plan applies `sales_per_week` from `counted_on` on, so send a new count with a new rate. A save
  that changes the rate and keeps a `counted_on` that's before today gets 409. To mend a rate that
  was wrong all along, use `PUT /designs/:id/markets/:market?correct_past=true`.
- A study is shown with `reviewer` and `saved_at`, which say who added it or last changed it, and
  when. The server sets them. Both are null for a study from older data, until it's changed.
- To edit a study, read it and send it back with its `saved_at`. That gets 409 if the study has been
  changed or removed since, so read it again. If `saved_at` is null or left out, the save replaces
  whatever is there. A `reviewer` that's sent is ignored.
- The id of a removed claim, recipe or design can only be used again for the same wording, formula,
  or product and claims.
- A list has `items` and `next`. Pass that as `?from=` for the next page, and up to 200 as
  `?limit=`. The next page goes on after the last item shown, even if that has since gone, so you
  can place each page's orders as you go. A page has 50 items by default.
- `/deadlines` and `/reorders` give 400 for a malformed `from`, and take a `limit` of up to 50,000.
  Each page works out every plan, so ask for large ones: 1,000 designs with five claims in 25
  markets then take a second or two in all.
- Those two get 504 if a page takes 30 seconds. That's at roughly 2,000 to 4,000 such designs if
  each claim has 200 links in each market, so when designs × markets × claims × links is 50 to 100
  million. With one link each, 10,000 designs take about a second a page. `/plans` only works out
  the plans on its page.
- `POST /login` takes `name` and `password`, `POST /password` takes `password` and `new_password`,
  and `POST /logout` ends a session. The third role, `reader`, changes nothing.
- An error has `error` and `message`. A change that doesn't fit the other records gets 409.

## What's proved, and what isn't

**Proved** of plans, `/deadlines` and `/reorders`, against the stored records (src/promises.stet).
*Evidence* is a study that's valid on that day, that's linked for that claim, market and recipe, and
that covers the recipe. All of it that's on record is found.
- A plan calls a design usable just when each of its claims has evidence for that day's recipe.
- A box that's filled or shipped within a plan's dates has evidence until it leaves the shelf, if it
  keeps to the lead times. The day before a first date is too early, and the day after a last date
  is too late. The run that's shown is the one that's open, or else the next, or else the last. An
  order on the last print date arrives on the last fill date.
- `filling` is null, or one of the product's recipes is left out of `shipping`, only if no day is
  safe for it. A recipe is never shipped before the product's first day with it.
- Used and stranded boxes add up exactly to the stock, and the used ones are the whole boxes that
  sell on the days when filling is allowed, up to the stock.
- On each coming day that a box would be out if filling went on, each claim has evidence, or a
  deadline asks for a study of that claim and recipe in time for that box.
- No deadline is a false alarm. Its claim is on the design, and has no evidence for its recipe on
  any needed day. Those days are a whole lapse, and never a piece of one. Its dates count back from
  the first box that the lapse catches, by the lead times and by that claim's `study_days`.
- Each page of `/deadlines` is cut from one list, which is in order of `start_by` and has those
  deadlines for every design in every market, each once. `next` is null only at its end.
- A plan lists just the stored orders that arrive after the count, in the order of use. Each one's
  used and stranded boxes add up exactly. No box is used before it arrives, or on a day when filling
  isn't allowed.
- Those numbers, `runs_out_on` and the dates of `next_order` are what you get by going through the
  days one by one (src/usage.stet).
- An advised order is one or more whole pallets of the design's stored size, and `most_boxes` is the
  boxes on them.
- If an order of `most_boxes` is added for the advised day, under any new id, none of it is stranded,
  and nor is any more of the stock or of another order. Any larger order of whole pallets, up to a
  trillion boxes, would add to the stranded boxes.
- `next_order` is null only if even one pallet would add to the stranded boxes, on every day after
  the count that an order can still reach. With a pallet size of 1, that means none of those days is
  short. With larger pallets, the boxes may still run out.
- `needs_recount` is true just when a time that's on record, for a change to the design's evidence
  in that market, is on a day after the count.
- Each page of `/reorders` is cut from one list, with each plan's next order once, by `order_by`,
  then design, then market. `next` is null only at its end.
- If you follow `next` to the end of either list, you see each item that stayed in it unchanged
  exactly once, however the records change between pages. That `next` reads back from its text is
  only tested.

**Proved for every route:** only a legal reviewer changes markets, claims, studies or links, only a
brand manager changes recipes, products, designs, stock or orders, and only the admin changes
people. A study that's added or changed gets the name of the reviewer who did that, and the time.
That's always later than the last `saved_at` of its id, by a millisecond if the clock hasn't passed
that. The time is also kept whenever a link is added or removed, and no later change loses one of
those times without leaving one that's at least as late.

**Proved of the function that saves a study:** it refuses a study just when that has a `saved_at`
other than the stored one. Since no two versions share one, a copy that has its `saved_at` never
overwrites a later change.

**Proved of the function that saves a product:** unless it's told to correct the past, each day
before today that had a recipe still has that one. It refuses a product just when such a day would
get another or none, and the day that it finds is the first.

**Proved of the function that saves stock:** unless it's told to correct the past, the sales from a
count until today stay as they were for as long as `counted_on` does. It refuses just a new rate
that keeps a `counted_on` from before today.

**Where the proofs stop:**
- They take the records as they are now, even for past days. Boxes count as filled on each day since
  `counted_on` that today's evidence allows, whatever really happened, which is why there's
  `needs_recount`. Any later change to the records may also strand an order that was safe.
- They say nothing of boxes whose recipe was taken off the product's list by `correct_past`, or by
  removing the product and adding it again.
- Deadlines are about boxes that keep to the lead times, so none warns that filled boxes of a retired
  recipe are waiting too long. Only `shipping` shows their last date, and it doesn't ask whether they
  had evidence while they waited.
- They trust the store, and say nothing of a request that gets no answer, as after a panic or at a
  limit of time or memory.

**Checked at every change:** a link's study covers its recipe, no record names one that doesn't
exist, an order's design is in its market and has at most 200 there, and nobody alters a claim's
wording, a recipe, or a design's product and claims, even by removing it and adding it again. That
last check reads only the rows that changed, and it's proved that this covers every id. Rule 7 in
NOTES.md says what it can't see.

**Only tested:** that the checks refuse what they should and let valid changes through, that a route
reads the current records and saves what it was sent, that the pages of `/plans` and the other lists
leave nothing out, the JSON, signing in and looking up a role, and that saved changes survive
crashes. So are reading `correct_past` and today's date for a product or for stock, the wording of
those refusals, that an unchanged study keeps its reviewer, that older data opens, that a body's
`id` is checked, that a missing pallet size is 1, and all of replacing an admin, including crashes
during that start. Plans, deadlines and reorders are also compared with a model that follows each
day's boxes forward, both directly and through the server.
