// Why a new pile strands nothing just if it has no more boxes than are missed from its day on. It
// pushes the later runs back, and each unmet call between them takes up one box of the push.
part of usage

// The calls from this day on that the first `count` piles leave unmet.
spec fn room(sales: Sales, piles: [Pile], count: Int, day: Int) -> Int {
  unmet(sales, piles, count, sales.before(day), sales.before(horizon + 1))
}

spec fn can_add(piles: [Pile], at: Int, added: Pile) -> Bool {
  are_by_day(piles) and is_place_for(piles, at, added.day) and added.day <= horizon
}

proof fn earlier_runs_stay(sales: Sales, a: [Pile], b: [Pile], count: Int, calls: Int) {
  require 0 <= count <= min(a.size, b.size) and every i in 0..count { a[i] == b[i] }

  claim reach(sales, a, count) == reach(sales, b, count)
  claim met(sales, a, count, calls) == met(sales, b, count, calls)

  if count > 0 { earlier_runs_stay(sales, a, b, count - 1, calls) }
}

proof fn later_runs_move(sales: Sales, piles: [Pile], at: Int, added: Pile, count: Int) {
  require can_add(piles, at, added) and at <= count <= piles.size

  spec after = with_pile(piles, at, added)
  spec calls = sales.before(horizon + 1)
  spec end = min(max(reach(sales, piles, count), sales.before(added.day)), calls)
  spec free = room(sales, piles, count, added.day)
  spec push = max(added.boxes - (free - (calls - end)), 0)
  claim min(reach(sales, after, count + 1), calls) == min(end + push, calls)
  claim met(sales, after, count + 1, calls)
    == met(sales, piles, count, calls) + min(added.boxes, free)

  decreases count

  if count == at {
    prove every i in 0..at { sales.before(piles[i].day) <= sales.before(added.day) }

    unmet_past_reach(sales, piles, at, sales.before(added.day), calls)
  } else {
    later_runs_move(sales, piles, at, added, count - 1)
    calls_grow(sales, added.day, piles[count - 1].day)
    prove after[count] == piles[count - 1]
  }
}

proof fn room_shrinks(sales: Sales, piles: [Pile], count: Int, day: Int) {
  require 0 <= count <= piles.size and day <= horizon
  claim room(sales, piles, piles.size, day) <= room(sales, piles, count, day)
  decreases piles.size - count

  if count < piles.size { room_shrinks(sales, piles, count + 1, day) }
}

proof fn stranded_add_up(sales: Sales, piles: [Pile], count: Int) {
  require are_by_day(piles) and 0 <= count <= piles.size

  claim range_list(0, count).sum(at => stranded(sales, piles, at))
    == piles[..count].sum(pile => pile.boxes) - met(sales, piles, count, sales.before(horizon + 1))

  if count > 0 {
    stranded_add_up(sales, piles, count - 1)
    uses_its_run(sales, piles, count - 1, horizon + 1)
  }
}

proof fn excess_is_stranded(sales: Sales, piles: [Pile], at: Int, added: Pile) {
  require can_add(piles, at, added)

  spec after = with_pile(piles, at, added)
  claim all_stranded(sales, after)
    == all_stranded(sales, piles) + max(added.boxes - room(sales, piles, piles.size, added.day), 0)

  stranded_add_up(sales, piles, piles.size)
  stranded_add_up(sales, after, after.size)
  later_runs_move(sales, piles, at, added, piles.size)
}

// The most whole pallets that fit in the room, and in one order.
spec fn pallets_for(sales: Sales, piles: [Pile], day: Int, boxes_per_pallet: PalletSize) -> Int {
  min(missed(sales, piles, horizon + 1) - missed(sales, piles, day), 1_000_000_000_000)
    / boxes_per_pallet
}

pub proof fn room_is_most(
  sales: Sales,
  piles: [Pile],
  day: Int,
  boxes_per_pallet: PalletSize,
  most: Int,
) {
  require are_by_day(piles) and day <= horizon
  require most == pallets_for(sales, piles, day, boxes_per_pallet) * boxes_per_pallet

  claim is_most(sales, piles, day, boxes_per_pallet, most)

  prove every boxes: OrderSize {
    every at in 0..=piles.size {
      if boxes % boxes_per_pallet == 0 and is_place_for(piles, at, day) {
        (all_stranded(sales, with_pile(piles, at, Pile { day, boxes }))
            > all_stranded(sales, piles))
          == (boxes > most)
      }
    }
  } by {
    excess_is_stranded(sales, piles, at, Pile { day, boxes })
  }
}

// The room only shrinks from day to day, so if it's less than a pallet, it stays that way.
pub proof fn no_pallet_fits(sales: Sales, piles: [Pile], from: Int, boxes_per_pallet: PalletSize) {
  require are_by_day(piles)

  claim if missed(sales, piles, horizon + 1) - missed(sales, piles, from) < boxes_per_pallet {
    every day in from..=horizon { is_most(sales, piles, day, boxes_per_pallet, 0) }
  } by {
    prove every day in from..=horizon { is_most(sales, piles, day, boxes_per_pallet, 0) } by {
      misses_grow(sales, piles, from, day)
      misses_grow(sales, piles, day, horizon + 1)
      room_is_most(sales, piles, day, boxes_per_pallet, 0)
    }
  }
}

spec fn has_room(sales: Sales, piles: [Pile], added: Pile) -> Bool {
  added.boxes <= missed(sales, piles, horizon + 1) - missed(sales, piles, added.day)
}

proof fn added_is_used(sales: Sales, piles: [Pile], at: Int, added: Pile) {
  require can_add(piles, at, added) and has_room(sales, piles, added)

  spec after = with_pile(piles, at, added)
  claim stranded(sales, after, at) == 0

  uses_its_run(sales, after, at, horizon + 1)
  earlier_runs_stay(sales, piles, after, at, sales.before(horizon + 1))
  later_runs_move(sales, piles, at, added, at)
  room_shrinks(sales, piles, at, added.day)
}

proof fn other_is_unharmed(sales: Sales, piles: [Pile], at: Int, added: Pile, i: Int) {
  require can_add(piles, at, added) and has_room(sales, piles, added) and 0 <= i < piles.size

  spec after = with_pile(piles, at, added)
  spec moved = if i < at { i } else { i + 1 }
  claim stranded(sales, after, moved) == stranded(sales, piles, i)

  uses_its_run(sales, piles, i, horizon + 1)
  uses_its_run(sales, after, moved, horizon + 1)
  if i < at {
    earlier_runs_stay(sales, piles, after, i, 0)
  } else {
    later_runs_move(sales, piles, at, added, i)
    later_runs_move(sales, piles, at, added, i + 1)
    room_shrinks(sales, piles, i + 1, added.day)
  }
}

pub proof fn room_is_safe(sales: Sales, piles: [Pile], added: Pile) {
  require are_by_day(piles) and added.day <= horizon and has_room(sales, piles, added)
  claim strands_nothing(sales, piles, added)

  prove every at in 0..=piles.size {
    if is_place_for(piles, at, added.day) {
      after = with_pile(piles, at, added)
      stranded(sales, after, at) == 0 and every i in 0..piles.size {
        stranded(sales, after, if i < at { i } else { i + 1 }) == stranded(sales, piles, i)
      }
    }
  } by {
    added_is_used(sales, piles, at, added)
    prove every i in 0..piles.size {
      stranded(sales, with_pile(piles, at, added), if i < at { i } else { i + 1 })
        == stranded(sales, piles, i)
    } by {
      other_is_unharmed(sales, piles, at, added, i)
    }
  }
}
