// The JSON that scenes send. The defaults are the records of example.tests, so a call names only
// what differs. These don't use the server's types, so they can also make bodies that it refuses.
import json { Json }

pub fn market(name: Str = "United States") -> Text { json.object().put("name", name).finish() }

pub fn ad_claim(wording: Str = "Lasts twice as long", study_days: Int = 60) -> Text {
  json.object().put("wording", wording).put("study_days", study_days).finish()
}

pub fn study(
  title: Str = "Wash trial",
  recipes: List<Text> = ["powder-1"],
  valid_from: Str = "2026-01-01",
  valid_through: Str = "2027-12-31",
) -> Text {
  json.object()
    .put("title", title)
    .put("recipes", recipes)
    .put("valid_from", valid_from)
    .put("valid_through", valid_through)
    .finish()
}

pub fn recipe(formula: Str = "12% surfactant") -> Text {
  json.object().put("formula", formula).finish()
}

// Each of `recipes` is a first day and a recipe.
pub fn product(recipes: [(Str, Str)] = [("2027-01-01", "powder-1")], name: Str = "Suds") -> Text {
  changes = recipes.map(((from, id)) => json.object().put("from", from).put("recipe", id).finish())
  json.object().put("name", name).raw_list("recipes", changes).finish()
}

// It leaves out `boxes_per_pallet` unless that's given.
pub fn design(
  product_id: Str = "suds",
  claims: List<Text> = ["twice"],
  print_days: Int = 20,
  boxes_per_pallet: Int? = none,
) -> Text {
  var body = json.object()
    .put("name", "Big box")
    .put("product", product_id)
    .put("claims", claims)
    .put("print_days", print_days)
    .put("fill_days", 5)
  if boxes_per_pallet is some(size) { body = body.put("boxes_per_pallet", size) }
  body.finish()
}

pub fn listing(
  boxes: Int = 5_000,
  counted_on: Str = "2027-03-01",
  sales_per_week: Int = 700,
  shelf_days: Int = 80,
) -> Text {
  stock = json.object()
    .put("boxes", boxes)
    .put("counted_on", counted_on)
    .put("sales_per_week", sales_per_week)
  json.object().put("ship_days", 15).put("shelf_days", shelf_days).object("stock", stock).finish()
}

pub fn order(boxes: Int = 500, arrives_on: Str = "2027-04-01") -> Text {
  json.object().put("boxes", boxes).put("arrives_on", arrives_on).finish()
}

// Returns the object with this field replaced, or else added at its end.
pub fn with_field(object: Str, name: Str, value: any Json) -> Text {
  var tree = json.decode<json.Tree>(object)
  expect tree.put(name, json.decode<json.Tree>(json.encode(value)))
  tree.json()
}
