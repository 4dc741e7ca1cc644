// Why a deadline that's made from a stop is a real one.
part of deadlines

proof fn stop_gives_real_deadline(deadline: Deadline, stop: Stop, package: Package, today: Int) {
  require package.is_fill_stop(stop)
  require deadline.is_for(stop, package.lead.print_days, today) and today <= stop.lapse.last
  claim is_real(deadline, package, today)
}
