// Why one listing's deadlines are still all there once other listings' have been added.
part of agenda

proof fn more_views(
  few: [DeadlineView],
  many: [DeadlineView],
  state: State,
  key: ListingKey,
  on: Day,
) {
  require leave_none_out(few, state, key, on)
  require every view in few { many.has(view) }
  claim leave_none_out(many, state, key, on)

  prove every deadline in deadlines_under(few, key) { deadlines_under(many, key).has(deadline) }
}
