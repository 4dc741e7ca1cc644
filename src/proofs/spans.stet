// Why the lengths of the windows add up to the number of days that are in one.
part of spans

proof fn one_window(window: Span, from: Int, to: Int) {
  claim range_list(from, to).count(day => window.first <= day <= window.last)
    == max(min(window.last + 1, to) - max(window.first, from), 0)
}

proof fn windows_add_up(windows: [Span], from: Int, to: Int) {
  require are_apart(windows)

  claim windows.sum(window => max(min(window.last + 1, to) - max(window.first, from), 0))
    == range_list(from, to).count(day => is_in_any(windows, day))

  if windows.last() is some(last) {
    windows_add_up(windows[..windows.size - 1], from, to)
    one_window(last, from, to)
  }
}
