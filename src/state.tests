// These tests break each rule on purpose, as a route with a bug would.
import ./samples

fn company() -> State {
  var state = State {}
  state.people.put("lee", Person { name: "lee", role: :legal_reviewer })
  state.people.put("bo", Person { name: "bo", role: :brand_manager })
  state.markets.put("us", Market { name: "USA" })
  state.recipes.put("old", Recipe { formula: "A" })
  state.removed_recipes.put("gone", Recipe { formula: "B" })
  state
}

// Returns whether the rules let this person make this edit to `company()`.
fn is_allowed(user_id: Str, make_edit: fn(edit State)) -> Bool {
  before = company()
  var after = copy before, tx = saved_state.fake_tx(user_id, Moment.epoch())
  make_edit(edit after)
  saved_state.run_rules(before, after, edit tx)
  tx.broken_rule is none
}

test "nobody but the admin changes a role, even their own" {
  expect not is_allowed("bo", state => state.people.put("bo", Person {
    name: "bo",
    role: :legal_reviewer,
  }))
}

test "only legal reviewers change the evidence" {
  who = each("lee", "bo", "")
  expect is_allowed(who, state => state.markets.put("ca", Market { name: "Canada" }))
    == (who == "lee")
}

test "only brand managers change designs and stock" {
  who = each("lee", "bo", "")
  expect is_allowed(who, state => state.recipes.put("new", Recipe { formula: "B" }))
    == (who == "bo")
}

fn add_links(edit state: State, count: Int) {
  state.claims.put("twice", Claim { wording: "Lasts twice as long", study_days: 60 })
  for i in 0..count {
    state.studies.put("s{i}", samples.study("old", "2027-01-01", "2027-12-31"))
    state.links.put(("twice", "us", "old", "s{i}"), Link {
      reviewer: "lee",
      linked_at: Moment.epoch(),
    })
  }
}

test "a claim has at most 1,000 links in a market" {
  expect is_allowed("lee", state => add_links(edit state, 1_000))
  expect not is_allowed("lee", state => add_links(edit state, 1_001))
}

test "no change forgets what an id stood for" {
  expect is_allowed("bo", state => {
    state.removed_recipes.put("old", Recipe { formula: "A" })
    state.recipes.remove("old")
  })

  expect not is_allowed("bo", state => state.recipes.remove("old"))
  expect not is_allowed("bo", state => state.removed_recipes.remove("gone"))
  expect not is_allowed("bo", state => state.removed_recipes.put("gone", Recipe { formula: "C" }))
}
