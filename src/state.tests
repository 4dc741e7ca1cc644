// These tests break each rule on purpose, as a route with a bug would.
import ./samples

fn gentle() -> Claim { Claim { wording: "Gentle on wool", study_days: 30 } }

// As lee saves it, in a change that `is_allowed` makes.
fn wash_trial() -> Study {
  Study {
    ..samples.study("old", "2027-01-01", "2027-12-31"),
    reviewer: "lee",
    saved_at: Moment.epoch(),
  }
}

fn suds() -> Product {
  Product { name: "Suds", recipes: [samples.change("2027-01-01", "old")] }
}

fn big_box() -> Design {
  Design { name: "Big box", product: "suds", claims: ["gentle"], print_days: 20, fill_days: 5 }
}

fn listing() -> Listing {
  counted = Stock { boxes: 9, counted_on: samples.date("2027-03-01"), sales_per_week: 7 }
  Listing { ship_days: 15, shelf_days: 80, stock: counted }
}

fn company() -> State {
  var state = State {}
  state.people.put("lee", Person { name: "lee", role: :legal_reviewer })
  state.people.put("bo", Person { name: "bo", role: :brand_manager })
  state.markets.put("us", Market { name: "USA" })
  for id in ["old", "spare"] { state.recipes.put(id, Recipe { formula: "A" }) }
  state.claims.put("gentle", gentle())
  state.studies.put("wash", Study { ..wash_trial(), saved_at: Moment.from_ms(-1) })
  for id in ["soak", "dry"] { state.studies.put(id, wash_trial()) }
  state.removed_studies.put("gone", Moment.epoch())
  state.links.put(("gentle", "de", "old", "wash"), Link {
    reviewer: "lee",
    linked_at: Moment.epoch(),
  })

  state.links.put(("gentle", "de", "old", "dry"), Link {
    reviewer: "lee",
    linked_at: Moment.from_ms(5),
  })

  state.unlinked.put(("gone", "de"), Moment.epoch())
  state.products.put("suds", suds())
  state.designs.put("big", big_box())
  state.markets.put("de", Market { name: "Germany" })
  state.designs.put("tub", big_box())
  state.listings.put(("tub", "de"), listing())
  state.removed_claims.put("gone", gentle())
  state.removed_recipes.put("gone", Recipe { formula: "B" })
  state.removed_designs.put("gone", big_box())
  state
}

// Returns whether the rules let this person make this edit to `company()`.
fn is_allowed(user_id: Str, make_edit: fn(edit State)) -> Bool {
  before = company()
  var after = copy before, tx = saved_state.fake_tx(user_id, Moment.epoch())
  make_edit(edit after)
  saved_state.run_rules(before, after, edit tx)
  tx.broken_rule is none
}

test "nobody but the admin changes a role, even their own" {
  expect not is_allowed("bo", state => state.people.put("bo", Person {
    name: "bo",
    role: :legal_reviewer,
  }))
}

type Evidence = markets | claims | studies | links | unlinked | removed_claims | removed_studies

test "only legal reviewers change the evidence" {
  (who, kind) = (each("lee", "bo", ""), each(Evidence.all))
  link = Link { reviewer: "lee", linked_at: Moment.epoch() }
  was_allowed = is_allowed(who, state => match kind {
    :markets => state.markets.put("ca", Market { name: "Canada" })
    :claims => state.claims.put("soft", gentle())
    :studies =>
      state.studies.put("rinse", Study { ..wash_trial(), reviewer: state.people.get(who)?.name })
    :links => state.links.put(("gentle", "us", "old", "wash"), link)
    :unlinked => state.unlinked.put(("gentle", "us"), Moment.epoch())
    :removed_claims => state.removed_claims.put("soft", gentle())
    :removed_studies => state.removed_studies.put("rinse", Moment.epoch())
  })

  expect was_allowed == (who == "lee")
}

type Packaging =
  | recipes
  | products
  | designs
  | listings
  | orders
  | removed_recipes
  | removed_designs

test "only brand managers change designs and stock" {
  (who, kind) = (each("lee", "bo", ""), each(Packaging.all))
  order = Order { boxes: 9, arrives_on: samples.date("2027-04-01") }
  was_allowed = is_allowed(who, state => match kind {
    :recipes => state.recipes.put("new", Recipe { formula: "B" })
    :products => state.products.put("foam", suds())
    :designs => state.designs.put("small", big_box())
    :listings => state.listings.put(("big", "us"), listing())
    :orders => state.orders.put(("tub", "de", "po-1"), order)
    :removed_recipes => state.removed_recipes.put("new", Recipe { formula: "B" })
    :removed_designs => state.removed_designs.put("small", big_box())
  })

  expect was_allowed == (who == "bo")
}

test "a study that's added or changed has its reviewer's name and the time" {
  id = each("wash", "rinse")
  renamed = Study { ..wash_trial(), title: "Rinse trial" }
  expect is_allowed("lee", state => state.studies.put(id, renamed))
  for wrong in [
    Study { ..renamed, reviewer: "bo" },
    Study { ..renamed, reviewer: none },
    Study { ..renamed, saved_at: Moment.from_ms(1) },
    Study { ..renamed, saved_at: none },
  ] {
    expect not is_allowed("lee", state => state.studies.put(id, wrong))
  }
}

test "a study whose last version has the clock's time gets the next millisecond" {
  (id, ms) = (each("soak", "gone"), each(0, 1, 2))
  renamed = Study { ..wash_trial(), title: "Rinse trial", saved_at: Moment.from_ms(ms) }
  expect is_allowed("lee", state => state.studies.put(id, renamed)) == (ms == 1)
}

test "no change forgets when a study was last saved" {
  expect is_allowed("lee", state => {
    state.removed_studies.put("soak", Moment.epoch())
    state.studies.remove("soak")
  })

  expect not is_allowed("lee", state => state.studies.remove("soak"))
  expect not is_allowed("lee", state => state.removed_studies.remove("gone"))
  expect not is_allowed("lee", state => state.removed_studies.put("gone", Moment.from_ms(-1)))
}

test "a link that's added or removed leaves its time" {
  (moment, is_now) = each((Moment.epoch(), true), (Moment.from_ms(-1), false))
  link = Link { reviewer: "lee", linked_at: moment }
  expect is_allowed("lee", state => state.links.put(("gentle", "us", "old", "wash"), link))
    == is_now

  market = each("de", "us")
  was_allowed = is_allowed("lee", state => {
    state.links.remove(("gentle", "de", "old", "wash"))
    state.unlinked.put(("gentle", market), moment)
  })

  expect was_allowed == (is_now and market == "de")
}

test "no change hides an earlier one to a link" {
  ms = each(4, 5)
  was_allowed = is_allowed("lee", state => {
    state.links.remove(("gentle", "de", "old", "dry"))
    state.unlinked.put(("gentle", "de"), Moment.from_ms(ms))
  })

  expect was_allowed == (ms == 5)
  expect not is_allowed("lee", state => state.unlinked.remove(("gone", "de")))
  expect not is_allowed("lee", state => state.unlinked.put(("gone", "de"), Moment.from_ms(-1)))
}

test "no change forgets what an id stood for" {
  expect is_allowed("bo", state => {
    state.removed_designs.put("big", big_box())
    state.designs.remove("big")
  })

  expect is_allowed("bo", state => {
    state.removed_recipes.put("spare", Recipe { formula: "A" })
    state.recipes.remove("spare")
  })

  expect not is_allowed("bo", state => state.designs.remove("big"))
  expect not is_allowed("bo", state => state.recipes.remove("spare"))
  expect not is_allowed("bo", state => state.removed_designs.remove("gone"))
  expect not is_allowed("lee", state => state.removed_claims.remove("gone"))
  expect not is_allowed("bo", state => state.removed_recipes.remove("gone"))
  expect not is_allowed("bo", state => state.removed_recipes.put("gone", Recipe { formula: "C" }))
}

fn add_links(edit state: State, count: Int) {
  state.claims.put("twice", Claim { wording: "Lasts twice as long", study_days: 60 })
  for i in 0..count {
    state.studies.put("s{i}", wash_trial())
    state.links.put(("twice", "us", "old", "s{i}"), Link {
      reviewer: "lee",
      linked_at: Moment.epoch(),
    })
  }
}

test "a claim has at most 1,000 links in a market" {
  expect is_allowed("lee", state => add_links(edit state, 1_000))
  expect not is_allowed("lee", state => add_links(edit state, 1_001))
}
