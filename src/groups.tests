// Groups are made and joined by a backlog, so these tests go through one.
import ./helpers { backlog_of, messages }

test "an overtaken update is replaced, and keeps its turn and its age" {
  lines: [Str] = ["a open 1", "b open 2", "a open 3"]
  expect messages(lines, shown: "a open; b open") == ["a open 3", "b open 2"]
  expect backlog_of(lines).updates()[0]
    == ("a", Update { state: :open(3), line: 3, since: helpers.at(1) })
}

test "a hold goes before an opening, and that before a waiting time" {
  expect messages(["a open 5", "b open", "c hold"], shown: "a open; b closed; c open")
    == ["c hold", "b open", "a open 5"]
}

test "changes that cancel out aren't sent" {
  expect messages(["a hold", "a open 5"], shown: "a open 5").is_empty()
}

test "changes that belong together stay together when one is overtaken" {
  expect messages(["a open; b open", "c open; d open", "e open", "b open 2; c open 3"])
    == ["a open; b open 2; c open 3; d open", "e open"]
}

test "a group is as important as its most important member" {
  expect messages(["a open 1", "b open 2; c hold"], shown: "a open; b open; c open")
    == ["b open 2; c hold", "a open 1"]
}

test "a wait that's far off goes after an opening, and before the other waits" {
  (shown, state) = each(
    ("open 5", "open 10"),
    ("open 5", "open 0"),
    ("open 5", "open"),
    ("open", "open 0"),
    ("open 0", "open {Int.max_value()}"),
  )

  expect messages(["a open 6", "b {state}", "c open"], shown: "a open 5; b {shown}; c hold")
    == ["c open", "b {state}", "a open 6"]
}

test "a wait that ends up within 4 minutes of the sign's isn't far off" {
  state = each("open 9", "open 1")
  expect messages(["a open 6", "b open 30", "b {state}"], shown: "a open 5; b open 5")
    == ["a open 6", "b {state}"]
}

test "a group has the turn of its most important member" {
  expect messages(
    ["a open 6", "b open 20", "a open 7; c open 20"],
    shown: "a open 5; b open 5; c open 5",
  ) == ["b open 20", "a open 7; c open 20"]
}
