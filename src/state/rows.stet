// The records that are stored, and their keys. A study is in evidence.stet, and an order in
// supply.stet.
part of state

pub type Role = legal_reviewer | brand_manager | reader

pub data Person is Json { name: Text, role: Role }

pub data Market is Json { name: Words }

// The wording never changes, since that's what its studies were judged against. `study_days` is how
// long a new study takes, from ordering it to linking it.
pub data Claim is Json { wording: Words, study_days: Days }

// The claim, the market, the recipe and the study.
pub type LinkKey = (Code, Code, Code, Code)

// A reviewer's judgment that the study backs the claim. It has their name, which outlasts their
// account.
pub data Link { reviewer: Text, linked_at: Moment }

// A recipe never changes, since its studies would then cover something that they didn't test.
pub data Recipe is Json { formula: Words }

// What goes into the boxes, and its recipes over time.
pub data Product is Json { name: Words, recipes: Changes }

// One artwork for a product's box. Its product and its claims never change, since they're printed.
pub data Design is Json {
  name: Words,
  product: Code,
  claims: Codes,
  print_days: Days,
  fill_days: Days,
  boxes_per_pallet: PalletSize = 1,
}

// The design and the market.
pub type ListingKey = (Code, Code)

// How a design is sold in one market.
pub data Listing is Json { ship_days: Days, shelf_days: Days, stock: Stock }

// The design, the market and the order's own id.
pub type OrderKey = (Code, Code, Code)
