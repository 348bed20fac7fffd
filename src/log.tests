test "a full queue drops the rest, and says so where the gap is" {
  var queue = Queue.new()
  first = "x".repeat(max_queued_bytes - 2)
  for text in [first, "abc", "d"] { queue.add(text) }
  expect queue.take_all().utf8()
    == "{first}\nlog: 4 bytes were dropped, as they weren't read in time\n"
  expect queue.is_empty()

  queue.add("more\n")
  expect queue.take_all().utf8() == "more\n"
}
