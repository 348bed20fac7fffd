import ./helpers

// The messages for a blank sign that was busy while these lines arrived.
fn messages(lines: [Str]) -> List<Text> {
  var backlog = Backlog.new(), sent = List<Text>(), display = Map<Lift, State>()
  for index, line in lines { backlog.add(helpers.batch(line, index + 1)) }
  while backlog.take_next(display) is some(batch) {
    sent.push(helpers.words(batch))
    for lift, update in batch { display[lift] = update.state }
  }

  expect backlog.is_empty()
  sent
}

test "closures go first, and all at once" {
  expect messages(["a open 5", "b hold", "c closed", "d closed; e open 20"])
    == ["c closed; d closed; e open 20", "b hold", "a open 5"]
}

test "a closure replaces an older waiting time" {
  expect messages(["a open 5", "a closed"]) == ["a closed"]
}

test "a closure is sent even if the lift has reopened" {
  expect messages(["a closed", "a hold", "a open 1", "a open 2"]) == ["a closed", "a open 2"]
}

test "two unsent closures of a lift go as one" {
  expect messages(["a closed", "a open", "a closed"]) == ["a closed"]
  expect messages(["a closed", "a open", "a closed", "a open"]) == ["a closed", "a open"]
}

test "what travels with a closure is kept fresh" {
  expect messages(["a closed; b open 1", "b open 2"]) == ["a closed; b open 2"]
}

test "a closure brings along what belonged with the update that it replaces" {
  expect messages(["a open; b open", "a closed"]) == ["a closed; b open"]
}

test "what belongs with a reopening waits for it" {
  expect messages(["a closed; b open 1", "a open; b open 2"]) == ["a closed", "a open; b open 2"]
  expect messages(["a closed; b open 1; c hold", "d closed; e hold", "a hold; b open 2"])
    == ["a closed; d closed; e hold", "a hold; b open 2; c hold"]
}

test "a closure that belongs with a reopening goes ahead of it, with the others" {
  expect messages(["d open 5", "a closed", "a open; b closed", "c closed"])
    == ["a closed; b closed; c closed", "d open 5", "a open; b closed"]
}

test "what belongs with a closure still travels with it when another group is held back" {
  lines: List<Str> = ["a closed; c open 3", "a open; b closed"]
  expect messages(lines + ["c open 9; d open 2"])
    == ["a closed; b closed; c open 9; d open 2", "a open; b closed"]
  expect messages(lines + ["c open 9"]) == ["a closed; b closed; c open 9", "a open; b closed"]
}

test "a group is no longer held back once its reopened lift has closed again" {
  expect messages(["a closed", "a open; b closed; c open 9", "b open", "a closed"])
    == ["a closed; b closed; c open 9", "b open"]
}

test "a chain of reopenings costs its closures one message" {
  expect messages(["a closed", "a open; b closed", "b open; c closed", "c open; d closed"])
    == ["a closed; b closed; c closed; d closed", "a open; b open; c open; d closed"]
}

test "two lifts that keep swapping don't pile up messages" {
  lines =
    List.filled_by(1000, n => if n % 2 == 0 { "a closed; b open" } else { "a open; b closed" })
  expect messages(lines) == ["a closed; b closed", "a open; b closed"]
}
