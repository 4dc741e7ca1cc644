// Why deadlines that are right for each claim and recipe warn of just the days when filling stops.
part of deadlines

proof fn stops_filling(deadline: Deadline, package: Package, today: Int) {
  require is_real(deadline, package, today)
  claim not can_fill(package, deadline.filling_stops_on.day_number())
}

proof fn still_cover(
  few: [Deadline],
  many: [Deadline],
  package: Package,
  printed: PrintedClaim,
  recipe: Code,
  today: Int,
) {
  require cover(few, package, printed, recipe, today)
  require every deadline in few { many.has(deadline) }
  claim cover(many, package, printed, recipe, today)
}

proof fn none_missing(found: [Deadline], package: Package, today: Int) {
  require every change in package.changes {
    every printed in package.case.claims { cover(found, package, printed, change.recipe, today) }
  }

  claim is_complete(found, package, today)
}

proof fn warns(found: [Deadline], package: Package, today: Int, day: Int) {
  require is_complete(found, package, today)
  require max(today, package.changes[0].from.day_number()) <= day <= horizon
  claim can_fill(package, day) or any deadline in found { warns_of(deadline, day) }
}

// Lists that each have no repeats have none when they're joined, if a part of each deadline's id
// says which list it's from.
proof fn no_repeats<T: Exact>(
  sources: [T],
  list_for: fn(T) -> List<Deadline>,
  name: fn(T) -> Code,
  name_in: fn((Code, Code, Date)) -> Code,
) {
  require sources.all_distinct(name)
  require every source in sources {
    list_for(source).all_distinct(deadline => deadline.lapse_id())
      and every deadline in list_for(source) { name_in(deadline.lapse_id()) == name(source) }
  }

  claim sources.flat_map(list_for).all_distinct(deadline => deadline.lapse_id())

  if sources.last() is some(last) {
    rest = sources[..sources.size - 1]
    no_repeats(rest, list_for, name, name_in)
    prove every deadline in rest.flat_map(list_for) { name_in(deadline.lapse_id()) != name(last) }
  }
}
