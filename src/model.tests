// A slow model of a plan for the market "us". It follows each day's boxes forward to the shelf,
// where the code works backward from the lapses. Days count from 2027-01-01.
import format { Flat }
import time { Date }
import ./deadlines { Deadline }
import ./evidence { Study }
import ./fields { Code }
import ./plan { FillWindow, Plan, ShipWindow }
import ./recipe_changes { Change, Changes }
import ./samples { date }
import ./stock { Projection, Stock }
import ./supply { NextOrder, Order, OrderUse, Outlook }

// By this day every study has run out, and only the last recipe is still on a shelf.
pub const last_day = 70

pub type Today = Int where 0 <= it <= last_day
pub type Offset = Int where 0 <= it <= 30
pub type Short = Int where 0 <= it <= 3
pub type Wait = Int where 1 <= it <= 12
pub type SmallPallet = Int where 1 <= it <= 12
pub type Recipe = old | new

pub table Wording | study_days: Int {
  twice           | 9
  gentle          | 4
}

pub data Linked {
  wording: Wording,
  linked_to: Recipe,
  covers_both: Bool,
  covers: Recipe,
  is_abroad: Bool,
  start: Offset,
  length: Offset,
}

// Each later recipe comes some days after the one before. It may be the same, or an earlier one.
pub type LaterRecipes = List<(Wait, Recipe)> where it.size <= 4

pub type FewBoxes = Int where 1 <= it <= 40

// Each order has its day and its boxes. The later it's listed, the lower its id.
pub type Orders = List<(Offset, FewBoxes)> where it.size <= 5

pub data World {
  links: List<Linked>,
  says_gentle: Bool,
  launch: Short,
  later_recipes: LaterRecipes,
  lead: (Short, Short, Short, Short),
  counted_on: Offset,
  boxes: u8,
  sales_per_week: Offset,
  orders: Orders,
  boxes_per_pallet: SmallPallet,
}

pub fn on_day(offset: Int) -> Date { date("2027-01-01").plus_days(offset) else panic("it's near") }

pub fn Linked.market(self) -> Text {
  if @is_abroad { "ca" } else { "us" }
}

pub fn Linked.study(self) -> Study {
  Study {
    title: "Trial",
    recipes: if @covers_both { ["old", "new"] } else { [@covers.name] },
    valid_from: on_day(@start),
    valid_through: on_day(@start + @length),
  }
}

// Swaps the two markets, so that its plan is this world's for "ca", which has one order fewer.
pub fn World.abroad(self) -> World {
  links = @links.map(link => Linked { ..link, is_abroad: not link.is_abroad })
  World { ..self, links, orders: copy @orders[min(1, @orders.size)..] }
}

pub fn World.wordings(self) -> List<Wording> {
  if @says_gentle { [:twice, :gentle] } else { [:twice] }
}

// Returns each recipe with its first day.
fn World.history(self) -> List<(Int, Recipe)> {
  var found: List<(Int, Recipe)> = [(@launch, :old)], day: Int = @launch
  for (wait, recipe) in @later_recipes {
    day += wait
    found.push((day, recipe))
  }

  found
}

pub fn World.changes(self) -> Changes {
  @history().map(((day, recipe)) => Change { from: on_day(day), recipe: recipe.name })
}

pub fn World.stock(self) -> Stock {
  Stock { boxes: @boxes, counted_on: on_day(@counted_on), sales_per_week: @sales_per_week }
}

fn order_id(at: Int) -> Code { "po-{9 - at}" }

pub fn World.placed(self) -> List<(Code, Order)> {
  List.filled_by(@orders.size, at => {
    (day, boxes) = @orders[at]
    (order_id(at), Order { boxes, arrives_on: on_day(day) })
  })
}

pub fn World.recipe(self, day: Int) -> Recipe? { @history().last_where(it => it.0 <= day)?.1 }

// The days from a box's filling until it leaves the shelf.
pub fn World.life(self) -> Int { @lead.1 + @lead.2 + @lead.3 }

pub fn World.may_say(self, wording: Wording, recipe: Recipe, day: Int) -> Bool {
  @links.any(link => {
    link.wording == wording
      and not link.is_abroad
      and link.linked_to == recipe
      and (link.covers_both or link.covers == recipe)
      and link.start <= day <= link.start + link.length
  })
}

// One of the design's claims has a link in this market. A link's study has to cover its recipe.
pub fn World.has_links(self) -> Bool {
  @links.any(link => {
    @wordings().has(link.wording)
      and not link.is_abroad
      and (link.covers_both or link.covers == link.linked_to)
  })
}

fn World.is_usable(self, recipe: Recipe, day: Int) -> Bool {
  @wordings().all(wording => @may_say(wording, recipe, day))
}

fn World.survives(self, recipe: Recipe, first_day: Int, stages: [Int]) -> Bool {
  var day = first_day
  for stage in stages {
    for _ in 0..stage {
      if not @is_usable(recipe, day) { return false }
      day += 1
    }
  }

  @is_usable(recipe, day)
}

fn World.may_fill(self, day: Int) -> Bool {
  @recipe(day) is some(recipe) and @survives(recipe, day, [@lead.1, @lead.2, @lead.3])
}

fn World.may_ship(self, recipe: Recipe, day: Int) -> Bool {
  (any filled in 0..=day { @recipe(filled) == recipe })
    and @survives(recipe, day, [@lead.2, @lead.3])
}

// Sells a day at a time, carrying over the parts of a box.
fn World.projection(self) -> Projection {
  var left = Int(@boxes), used = 0, sevenths = 0
  for day in @counted_on..=last_day {
    if @may_fill(day) { sevenths += @sales_per_week }
    while sevenths >= 7 and left > 0 {
      sevenths -= 7
      left -= 1
      used += 1
    }
  }

  Projection { boxes: @boxes, used, stranded: left }
}

// The counted boxes, or an order's.
data Pile { id: Text, day: Int, boxes: Int, left: Int }

data Ending { piles: List<Pile>, short_days: List<Int> }

fn Ending.stranded(self) -> Int { @piles.sum(pile => pile.left) }

// Takes in each day's orders, and then fills that day's boxes one by one, each from the first pile
// that has any. `extra` is one more order to try.
fn World.hand_out(self, may_fill: fn(Int) -> Bool, extra: Pile? = none) -> Ending {
  var piles: List<Pile> = [Pile { id: "", day: @counted_on, boxes: @boxes, left: @boxes }]
  var sevenths = 0, short_days = List<Int>()
  for day in @counted_on..=last_day {
    if extra is some(pile) and pile.day == day { piles.push(pile) }
    for at, (arrival, boxes) in reverse @orders {
      if arrival == day and day != @counted_on {
        piles.push(Pile { id: order_id(at), day, boxes, left: boxes })
      }
    }

    if may_fill(day) { sevenths += @sales_per_week }
    while sevenths >= 7 {
      sevenths -= 7
      if piles.find_where(pile => pile.left > 0) is some(at) {
        piles[at].left -= 1
      } else {
        short_days.push(day)
      }
    }
  }

  Ending { piles, short_days }
}

// Tries orders of more and more pallets, and returns the last that adds no stranded box.
fn World.best_order(self, may_fill: fn(Int) -> Bool, day: Int) -> NextOrder? {
  stranded = @hand_out(may_fill).stranded()
  var best: NextOrder? = none, pallets = 1, boxes: Int = @boxes_per_pallet
  while @hand_out(may_fill, Pile { id: "", day, boxes, left: boxes }).stranded() <= stranded {
    best = NextOrder {
      order_by: on_day(day - @lead.0),
      arrives_on: on_day(day),
      most_boxes: boxes,
      pallets,
    }

    pallets += 1
    boxes += @boxes_per_pallet
  }

  best
}

pub fn World.outlook(self, may_fill: fn(Int) -> Bool, today: Int) -> Outlook {
  ending = @hand_out(may_fill)
  orders = ending.piles[1..].map(pile => OrderUse {
    id: pile.id,
    arrives_on: on_day(pile.day),
    boxes: pile.boxes,
    used: pile.boxes - pile.left,
    stranded: pile.left,
  })

  arrival = ending.short_days.first_where(day => day > @counted_on and day - today >= @lead.0)
  Outlook {
    orders,
    runs_out_on: ending.short_days.first_where(day => day >= today).map(day => on_day(day)),
    next_order: if arrival is some(day) { @best_order(may_fill, day) } else { none },
  }
}

// Looks ahead from today for a good day, or else back, and returns both ends of its run.
fn good_run(today: Int, is_good: fn(Int) -> Bool) -> (Int, Int)? {
  var day = today
  while day <= last_day and not is_good(day) { day += 1 }
  while day >= 0 and not is_good(day) { day -= 1 }
  if day < 0 { return none }
  var first = day, last = day
  while is_good(first - 1) { first -= 1 }
  while is_good(last + 1) { last += 1 }
  (first, last)
}

fn World.filling(self, today: Int) -> FillWindow? {
  (first, last) = try good_run(today, day => @may_fill(day))
  FillWindow {
    last_print: on_day(last - @lead.0),
    first_fill: on_day(first),
    last_fill: on_day(last),
  }
}

fn World.shipping(self, today: Int) -> List<ShipWindow> {
  Recipe.all.filter(recipe => @history().any(it => it.1 == recipe)).filter_map(recipe => {
    (first, last) = try good_run(today, day => @may_ship(recipe, day))
    ShipWindow { recipe: recipe.name, first_ship: on_day(first), last_ship: on_day(last) }
  })
}

fn World.is_out(self, recipe: Recipe, day: Int) -> Bool {
  any filled in day - @life()..=day { @recipe(filled) == recipe }
}

// Returns each run of days on which boxes of the recipe are out, and the claim can't be made.
fn World.lapses(self, wording: Wording, recipe: Recipe) -> List<(Int, Int)> {
  var found = List<(Int, Int)>()
  for day in 0..=last_day {
    if @may_say(wording, recipe, day) or not @is_out(recipe, day) { continue }
    if found.last()?.1 == day - 1 { found[found.size - 1].1 = day } else { found.push((day, day)) }
  }

  found
}

fn World.deadlines(self, today: Int) -> List<Deadline> {
  var found = List<Deadline>()
  for recipe in Recipe.all {
    for wording in @wordings() {
      for (first, last) in @lapses(wording, recipe) {
        if last < today { continue }
        var stop = 0
        while @recipe(stop) != recipe or stop + @life() < first { stop += 1 }
        start = stop - @lead.0 - wording.study_days
        found.push(Deadline {
          claim_id: wording.name,
          recipe: recipe.name,
          needed_from: on_day(first),
          needed_through: if last == last_day { none } else { on_day(last) },
          filling_stops_on: on_day(stop),
          due_on: on_day(stop - @lead.0),
          start_by: on_day(start),
          is_late: start < today,
        })
      }
    }
  }

  found.sorted_by(deadline => deadline.start_by)
}

pub fn World.plan(self, today: Int) -> Plan {
  Plan {
    on: on_day(today),
    recipe: @recipe(today).map(recipe => recipe.name),
    is_usable: @recipe(today) is some(recipe) and @is_usable(recipe, today),
    can_fill: @may_fill(today),
    filling: @filling(today),
    shipping: @shipping(today),
    stock: @projection(),
    deadlines: @deadlines(today),
    outlook: Flat(@outlook(day => @may_fill(day), today)),
  }
}
