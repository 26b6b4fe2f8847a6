test "an outbox knows where its warning ends, whatever comes before and after it" {
  var outbox = Outbox()
  outbox.add("before")
  expect outbox.warning_end is none
  outbox.add_warning()
  outbox.add("after")
  expect outbox.warning_end is some(end) and outbox.text[..end] == "before\n{miss_warning}\n"
}

test "a warning that doesn't fit isn't followed" {
  (spare, fits) = each((1, true), (0, false))
  var outbox = Outbox()
  outbox.add("x".repeat(max_outbox_size - miss_warning.size - 1 - spare))
  outbox.add_warning()
  expect (outbox.warning_end is not none) == fits and outbox.is_last == not fits
}
