// What was approved stays what it was, even if it's removed and added again.
part of state

// A kind of record whose id always stands for the same thing.
trait Approved: Copy + Owned + Equal {
  const rule: Literal
  const refusal: Literal
  may_become(self, edited: Self) -> Bool uses nothing
}

Claim is Approved {
  rule = "a claim's wording is fixed"
  refusal = "A claim can't be reworded, even after it's removed. Add one with a new id, and link it to its evidence."

  fn may_become(self, edited: Claim) -> Bool { edited.wording == @wording }
}

Recipe is Approved {
  rule = "a recipe is fixed"
  refusal = "A recipe can't be altered, even after it's removed. Add one with a new id, and change the product to it."

  fn may_become(self, edited: Recipe) -> Bool { edited == self }
}

Design is Approved {
  rule = "a design's product and claims are fixed"
  refusal = "A design's product and claims can't be changed, even after it's removed. Add one with a new id."

  fn may_become(self, edited: Design) -> Bool {
    edited.product == @product
      and @claims.all(claim_id => edited.claims.has(claim_id))
      and edited.claims.all(claim_id => @claims.has(claim_id))
  }
}

// The records of one kind, whether or not they've been removed.
type Known<V: Approved, By: store.Indexes<Code, V> = store.NoIndexes> {
  rows: read store.Table<Code, V, store.InMemory, By>,
  removed: read store.Table<Code, V>,
}

fn State.known_claims(self) -> Known<Claim> { Known { rows: @claims, removed: @removed_claims } }

fn State.known_recipes(self) -> Known<Recipe> {
  Known { rows: @recipes, removed: @removed_recipes }
}

fn State.known_designs(self) -> Known<Design, DesignIndexes> {
  Known { rows: @designs, removed: @removed_designs }
}

fn Known.get(self, id: Code) -> V? { @rows.get(id) else @removed.get(id) }

// The id still stands for whatever it did before.
fn Known.keeps(self, before: Known<V, By>, id: Code) -> Bool {
  approved = before.get(id) else return true
  @get(id) is some(edited) and approved.may_become(edited)
}

// Call this from `State.rules` itself, or its `proved require` won't reach the routes.
inline fn guard_approved<V: Approved, By: store.Indexes<Code, V>>(
  before: Known<V, By>,
  after: Known<V, By>,
  edit tx: Tx,
) {
  is_kept = after.rows.all_changes(before.rows, (id, _, _) => after.keeps(before, id))
    and after.removed.all_changes(before.removed, (id, _, _) => after.keeps(before, id))
  tx.guard_rule(V.rule, is_kept, message: V.refusal)

  // That test reads only the rows that changed, but no id at all loses or changes its meaning. So
  // what holds of one change holds of any number of them.
  if not tx.skips_proof {
    proved require if is_kept {
      every id: Code { after.keeps(before, id) }
    }
  }
}
