// Why a deadline that's made from a stop is a real one.
part of deadlines

proof fn stop_gives_lapse(
  deadline: Deadline,
  stop: Stop,
  package: Package,
  printed: PrintedClaim,
  at: Size,
  today: Int,
) {
  require at < package.changes.size
  require is_stop_for(
    stop,
    package.case,
    printed,
    recipe_changes.period(package.changes, at),
    package.lead.life(),
  )
  require deadline.is_for(stop, package.lead.print_days, today) and today <= stop.lapse.last
  claim deadline.is_for_lapse(
    package.changes,
    at,
    package.lead,
    today,
    day => has_evidence(package.case, printed, deadline.recipe, day),
  )
}

proof fn stop_gives_real_deadline(deadline: Deadline, stop: Stop, package: Package, today: Int) {
  require package.is_fill_stop(stop)
  require deadline.is_for(stop, package.lead.print_days, today) and today <= stop.lapse.last
  claim is_real(deadline, package, today)

  prove every printed in package.case.claims {
    every at in 0..package.changes.size {
      if is_stop_for(
        stop,
        package.case,
        printed,
        recipe_changes.period(package.changes, at),
        package.lead.life(),
      ) {
        is_real(deadline, package, today)
      }
    }
  } by {
    stop_gives_lapse(deadline, stop, package, printed, at, today)
  }
}
