// When a plan asks for a recount.
import server/scenarios { TestClient, day, move_clock }
import ../model
import ./bodies { ad_claim, design, listing, market, product, study }
import ./example { advice, set_up_example, us_listing, us_plan, wash_link }
import ./steps { add, crash_and_restart, designs_on, log_in, update, with_server, with_server_on }

with scenarios

// Returns big's `needs_recount` in us, which its plan and `/plans` have to agree on.
fn needs_recount(client: TestClient, query: Str = "") -> Bool {
  flag = client.get("{us_plan}{query}").json_at("needs_recount")
  expect flag is "true" | "false"
  expect client.get("/plans{query}").json_at("items.0.needs_recount") == flag
  flag == "true"
}

// Enters the example, and lets a day pass. Returns a legal reviewer.
fn set_up_day_after_count() -> TestClient {
  _ = set_up_example()
  move_clock(day)
  log_in("lee")
}

test "after a late study, the advice asks for a recount until there's one" {
  with_server_on("2026-12-01", () => {
    (_, early_bo) = set_up_example(
      wash: study(valid_through: "2027-03-10"),
      suds: product([("2026-01-01", "powder-1")]),
      big: design(boxes_per_pallet: 1_200),
      stock: listing(7_000, "2026-12-01"),
    )
    expect not needs_recount(early_bo)

    move_clock(day * 37)
    (lee, bo) = (log_in("lee"), log_in("bo"))
    add(lee, "/studies/late", study(valid_from: "2027-03-11"))
    expect not needs_recount(bo)
    add(lee, "/claims/twice/links/us/powder-1/late")
    expect advice(bo, "2027-01-07") == "2027-02-09 (2027-01-20, 2027-02-09, 21600, 18)"

    for _ in 0..2 {
      for query in ["", "?on=2026-12-01"] {
        expect needs_recount(bo, query)
        expect bo.get("/reorders{query}").json_at("items.0.needs_recount") == "true"
      }

      crash_and_restart()
    }

    update(bo, us_listing, listing(7_000, "2027-01-07"))
    expect not needs_recount(bo)
    expect bo.get("/reorders").json_at("items.0.needs_recount") == "false"
    expect advice(bo, "2027-01-07") == "2027-03-18 (2027-02-26, 2027-03-18, 18000, 15)"
  })
}

test "an unlinked study asks for a recount, even once it's removed" {
  with_server(() => {
    lee = set_up_day_after_count()
    expect lee.delete(wash_link).status() == 204 and needs_recount(lee)
    crash_and_restart()
    expect needs_recount(lee)
    expect lee.delete("/studies/wash").status() == 204 and needs_recount(lee)
  })
}

test "a changed study asks for a recount" {
  with_server(() => {
    lee = set_up_day_after_count()
    update(lee, "/studies/wash", study(valid_through: "2027-10-31"))
    expect needs_recount(lee)
  })
}

test "evidence that changes on the day of the count in UTC asks for no recount" {
  with_server(() => {
    (lee, _) = set_up_example()
    move_clock(14h + 50m)
    expect lee.delete(wash_link).status() == 204 and not needs_recount(lee)
    move_clock(10m)
    expect lee.delete(wash_link).status() == 404 and not needs_recount(lee)
    expect lee.put(wash_link, "").status() == 201 and needs_recount(lee)
  })
}

test "setting the clock back doesn't hide a change to the evidence" {
  with_server(() => {
    lee = set_up_day_after_count()
    update(lee, "/studies/wash", study(valid_through: "2027-10-31"))
    move_clock(day * -1)
    expect lee.put("/studies/wash", study()).status() == 200 and needs_recount(lee)
    expect lee.delete(wash_link).status() == 204 and needs_recount(lee)
    add(lee, wash_link)
    expect lee.delete(wash_link).status() == 204 and needs_recount(lee)
  })
}

test "repeats, and the evidence for other markets and claims, ask for no recount" {
  with_server(() => {
    lee = set_up_day_after_count()
    update(lee, wash_link)
    update(lee, "/studies/wash", study())
    add(lee, "/markets/us-west", market("West"))
    add(lee, "/claims/gentle", ad_claim("Gentle on wool", study_days: 30))
    for other in [
      "/claims/twice/links/us-west/powder-1/wash", "/claims/gentle/links/us/powder-1/wash",
    ] {
      add(lee, other)
      expect not needs_recount(lee)
      expect lee.delete(other).status() == 204 and not needs_recount(lee)
    }
  })
}

type Region = us | ca
type Trial = wash | rinse
type Backing = (model.Wording, Region, Trial)

type Event =
  | link(Backing)
  | unlink(Backing)
  | save_study(Trial, Bool)
  | remove_study(Trial)
  | count(Region)
  | next_day
  | crash

type Events = List<Event> where it.size <= 12

// A plain record of the evidence, and of the day of each change to a claim's evidence in a market.
type Diary {
  today: Int = 0,
  studies: Map<Trial, Bool> = Map(),
  links: List<Backing> = [],
  changes: List<(Int, model.Wording, Region)> = [],
  counted: List<Int> = [0, 0],
}

// Has the server do it too.
fn Diary.enter(edit self, lee: TestClient, bo: TestClient, event: Event) {
  match event {
    :link(link) => if @studies.has(link.2) {
      is_new = not @links.has(link)
      status = lee.put("/claims/{link.0}/links/{link.1}/powder-1/{link.2}", "").status()
      expect status == if is_new { 201 } else { 200 }
      if is_new { @changes.push((@today, link.0, link.1)) }
      @links.push_unique(link)
    }
    :unlink(link) => {
      was_there = @links.has(link)
      status = lee.delete("/claims/{link.0}/links/{link.1}/powder-1/{link.2}").status()
      expect status == if was_there { 204 } else { 404 }
      if was_there { @changes.push((@today, link.0, link.1)) }
      @links.retain(it => it != link)
    }
    :save_study(id, is_retitled) => {
      body = if is_retitled { study(title: "Soak trial") } else { study() }
      expect lee.put("/studies/{id}", body).status() == if @studies.has(id) { 200 } else { 201 }
      if @studies.get(id) != is_retitled {
        for link in @links.filter(it => it.2 == id) { @changes.push((@today, link.0, link.1)) }
      }

      @studies[id] = is_retitled
    }
    :remove_study(id) => if @studies.has(id) and @links.all(it => it.2 != id) {
      expect lee.delete("/studies/{id}").status() == 204
      _ = @studies.swap_remove(id)
    }
    :count(region) => {
      counted = listing(counted_on: "2027-03-{(1 + @today).zero_pad(2)}")
      for id in ["big", "tub"] { update(bo, "/designs/{id}/markets/{region}", counted) }

      @counted[Int(region)] = @today
    }
    :next_day => {
      move_clock(day)
      @today += 1
    }
    :crash => crash_and_restart()
  }
}

test "a plan asks for a recount just when its evidence changed on a day after its count" (
  linked: List<Backing>,
  events: Events,
) {
  set_time_limit(2m)
  with_server(() => {
    // "big" says only "twice", and "tub" also says "gentle".
    (lee, bo) = set_up_example()
    add(lee, "/markets/ca", market("Canada"))
    add(lee, "/claims/gentle", ad_claim("Gentle on wool", study_days: 30))
    add(bo, "/designs/tub", design(claims: ["twice", "gentle"]))
    for path in ["big/markets/ca", "tub/markets/ca", "tub/markets/us"] {
      add(bo, "/designs/{path}", listing())
    }

    var diary = Diary {
      studies: Map.of_pairs([(Trial.wash, false)]),
      links: [(:twice, :us, :wash)],
    }

    diary.enter(lee, bo, :save_study(:rinse, false))
    for link in Set.of(linked) { diary.enter(lee, bo, :link(link)) }
    diary.enter(lee, bo, :next_day)

    for event in events {
      diary.enter(lee, bo, event)
      for page in [bo.get("/plans"), bo.get("/reorders")] {
        for at, id in designs_on(page) {
          expected = diary.changes.any(((changed, wording, region)) => {
            region.name == page.text_at("items.{at}.market")
              and (id == "tub" or wording == :twice)
              and changed > diary.counted[Int(region)]
          })

          expect page.json_at("items.{at}.needs_recount") == "{expected}"
        }
      }
    }
  })
}
