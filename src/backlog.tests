import random
import ./helpers

// The messages for a blank sign that was busy while these lines arrived.
fn messages(lines: [Str]) -> List<Text> {
  var backlog = Backlog.new(), sent = List<Text>(), display = Map<Lift, State>()
  for index, line in lines { backlog.add(helpers.batch(line, index + 1)) }
  while backlog.take_next(display) is some(batch) {
    sent.push(helpers.words(batch))
    for lift, update in batch { display[lift] = update.state }
  }

  expect backlog.is_empty()
  sent
}

test "closures go first, and all at once" {
  expect messages(["a open 5", "b hold", "c closed", "d closed; e open 20"])
    == ["c closed; d closed; e open 20", "b hold", "a open 5"]
}

test "a closure replaces an older waiting time" {
  expect messages(["a open 5", "a closed"]) == ["a closed"]
}

test "a closure is sent even if the lift has reopened" {
  expect messages(["a closed", "a hold", "a open 1", "a open 2"]) == ["a closed", "a open 2"]
}

test "two unsent closures of a lift go as one" {
  expect messages(["a closed", "a open", "a closed"]) == ["a closed"]
  expect messages(["a closed", "a open", "a closed", "a open"]) == ["a closed", "a open"]
}

test "what travels with a closure is kept fresh" {
  expect messages(["a closed; b open 1", "b open 2"]) == ["a closed; b open 2"]
}

test "a closure brings along what belonged with the update that it replaces" {
  expect messages(["a open; b open", "a closed"]) == ["a closed; b open"]
}

test "what belongs with a reopening waits for it" {
  expect messages(["a closed; b open 1", "a open; b open 2"]) == ["a closed", "a open; b open 2"]
  expect messages(["a closed; b open 1; c hold", "d closed; e hold", "a hold; b open 2"])
    == ["a closed; d closed; e hold", "a hold; b open 2; c hold"]
}

test "a closure that belongs with a reopening goes ahead of it, with the others" {
  expect messages(["d open 5", "a closed", "a open; b closed", "c closed"])
    == ["a closed; b closed; c closed", "d open 5", "a open; b closed"]
}

test "what belongs with a closure still travels with it when another group is held back" {
  lines: List<Str> = ["a closed; c open 3", "a open; b closed"]
  expect messages(lines + ["c open 9; d open 2"])
    == ["a closed; b closed; c open 9; d open 2", "a open; b closed"]
  expect messages(lines + ["c open 9"]) == ["a closed; b closed; c open 9", "a open; b closed"]
}

test "a group is no longer held back once its reopened lift has closed again" {
  expect messages(["a closed", "a open; b closed; c open 9", "b open", "a closed"])
    == ["a closed; b closed; c open 9", "b open"]
}

test "a chain of reopenings costs its closures one message" {
  expect messages(["a closed", "a open; b closed", "b open; c closed", "c open; d closed"])
    == ["a closed; b closed; c closed; d closed", "a open; b open; c open; d closed"]
}

test "two lifts that keep swapping don't pile up messages" {
  lines =
    List.filled_by(1000, n => if n % 2 == 0 { "a closed; b open" } else { "a open; b closed" })
  expect messages(lines) == ["a closed; b closed", "a open; b closed"]
}

// A plain model, which keeps every change and works out the ties afresh.
data Change { line: Int, lift: Lift, state: State }

// The line on which the lift last closed, or -1.
fn last_closed(changes: [Change], lift: Lift) -> Int {
  changes.last_where(change => change.lift == lift and change.state is :closed)?.line else -1
}

fn is_after_closure(changes: [Change], change: Change) -> Bool {
  0 <= last_closed(changes, change.lift) < change.line
}

// All that's tied to the first changes, directly or not. Changes of one lift are tied unless its
// closure divides them, and `is_undivided` can overrule that.
fn tied_to(
  changes: [Change],
  take found: List<Change>,
  is_undivided: fn(Change) -> Bool,
) -> List<Change> {
  loop {
    next = changes.first_where(a => {
      not found.has(a) and found.any(b => {
        is_same_side = is_after_closure(changes, a) == is_after_closure(changes, b)
        a.line == b.line or (a.lift == b.lift and (is_same_side or is_undivided(a)))
      })
    }) else return found

    found.push(next)
  }
}

// The last state of each lift.
fn latest_words(changes: [Change]) -> Text {
  states =
    Map.of(changes.sorted_by(change => change.line), change => (copy change.lift, change.state))
  states.map((lift, state) => "{lift} {state.words()}").sorted().join("; ")
}

// The message with the closures, if there are any, and the others in no particular order.
fn model_messages(changes: [Change]) -> (Text?, List<Text>) {
  closures = changes.filter(change => change.state is :closed)
  held = tied_to(changes, changes.filter(change => is_after_closure(changes, change)), _ => false)
  going = tied_to(changes, closures, _ => false).filter(change => not held.has(change))
  rest = changes.filter(change => not going.has(change))
  went_ahead = closures.filter(closure => held.has(closure)).map(closure => copy closure.lift)

  var others = List<Text>()
  for change in rest {
    group = tied_to(changes, [change], tied => went_ahead.has(tied.lift))
    others.push_unique(latest_words(group))
  }

  (if closures.is_empty() { none } else { latest_words(closures + going) }, others)
}

test "groups are split and joined only as the model says" (seed: u32) {
  var rng = random.new(seed), lines = List<Text>(), changes = List<Change>()
  for line in 0..1 + rng.below(9) {
    reports = Map.of_pairs(List.filled_by(1 + rng.below(3), _ => {
      state: State = if rng.below(3) == 0 { :closed } else { :open(line) }
      ("lift{rng.below(7)}", state)
    }))

    lines.push(reports.map((lift, state) => "{lift} {state.words()}").join("; "))
    for lift, state in reports { changes.push(Change { line, lift, state }) }
  }

  var sent = messages(lines.map(line => line[..]))
  (first, others) = model_messages(changes)
  if first is some(closing) { expect sent.remove(0) == closing }
  expect sent.sorted() == others.sorted()
}
