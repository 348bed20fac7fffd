import random
import ./helpers { display_words, messages }

test "closures go first, and all at once" {
  expect messages(["a open 5", "b hold", "c closed", "d closed; e open 20"])
    == ["c closed; d closed; e open 20", "b hold", "a open 5"]
}

test "a closure replaces an older waiting time" {
  expect messages(["a open 5", "a closed"]) == ["a closed"]
}

test "a closure is sent even if the lift has reopened" {
  expect messages(["a closed", "a hold", "a open 1", "a open 2"]) == ["a closed", "a open 2"]
}

test "two unsent closures of a lift go as one" {
  expect messages(["a closed", "a open", "a closed"]) == ["a closed"]
  expect messages(["a closed", "a open", "a closed", "a open"]) == ["a closed", "a open"]
}

test "what travels with a closure is kept fresh" {
  expect messages(["a closed; b open 1", "b open 2"]) == ["a closed; b open 2"]
}

test "a closure brings along what belonged with the update that it replaces" {
  expect messages(["a open; b open", "a closed"]) == ["a closed; b open"]
}

test "what belongs with a reopening waits for it" {
  expect messages(["a closed; b open 1", "a open; b open 2"]) == ["a closed", "a open; b open 2"]
  expect messages(["a closed; b open 1; c hold", "d closed; e hold", "a hold; b open 2"])
    == ["a closed; d closed; e hold", "a hold; b open 2; c hold"]
}

test "a closure that belongs with a reopening goes ahead of it, with the others" {
  expect messages(["d open 5", "a closed", "a open; b closed", "c closed"])
    == ["a closed; b closed; c closed", "d open 5", "a open; b closed"]
}

test "what belongs with a closure still travels with it when another group is held back" {
  lines: List<Str> = ["a closed; c open 3", "a open; b closed"]
  expect messages(lines + ["c open 9; d open 2"])
    == ["a closed; b closed; c open 9; d open 2", "a open; b closed"]
  expect messages(lines + ["c open 9"]) == ["a closed; b closed; c open 9", "a open; b closed"]
}

test "a group is no longer held back once its reopened lift has closed again" {
  expect messages(["a closed", "a open; b closed; c open 9", "b open", "a closed"])
    == ["a closed; b closed; c open 9", "b open"]
}

test "a chain of reopenings costs its closures one message" {
  expect messages(["a closed", "a open; b closed", "b open; c closed", "c open; d closed"])
    == ["a closed; b closed; c closed; d closed", "a open; b open; c open; d closed"]
}

test "two lifts that keep swapping don't pile up messages" {
  lines =
    List.filled_by(1000, n => if n % 2 == 0 { "a closed; b open" } else { "a open; b closed" })
  expect messages(lines) == ["a closed; b closed", "a open; b closed"]
}

// A plain model, which keeps every change and works out the ties afresh.
data Change { line: Int, lift: Lift, state: State }

// The line on which the lift last closed, or -1.
fn last_closed(changes: [Change], lift: Lift) -> Int {
  changes.last_where(change => change.lift == lift and change.state is :closed)?.line else -1
}

fn is_after_closure(changes: [Change], change: Change) -> Bool {
  0 <= last_closed(changes, change.lift) < change.line
}

// All that's tied to the first changes, directly or not. Changes of one lift are tied unless its
// closure divides them, and `is_undivided` can overrule that.
fn tied_to(
  changes: [Change],
  take found: List<Change>,
  is_undivided: fn(Change) -> Bool,
) -> List<Change> {
  loop {
    next = changes.first_where(a => {
      not found.has(a) and found.any(b => {
        is_same_side = is_after_closure(changes, a) == is_after_closure(changes, b)
        a.line == b.line or (a.lift == b.lift and (is_same_side or is_undivided(a)))
      })
    }) else return found

    found.push(next)
  }
}

// The last state of each lift.
fn latest(changes: [Change]) -> Display {
  Map.of(changes.sorted_by(change => change.line), change => (copy change.lift, change.state))
}

// The message with the closures, if there are any, and the others in no particular order.
fn model_messages(changes: [Change]) -> (Display?, List<Display>) {
  closures = changes.filter(change => change.state is :closed)
  deferred =
    tied_to(changes, changes.filter(change => is_after_closure(changes, change)), _ => false)
  going = tied_to(changes, closures, _ => false).filter(change => not deferred.has(change))
  rest = changes.filter(change => not going.has(change))
  went_ahead = closures.filter(closure => deferred.has(closure)).map(closure => copy closure.lift)

  var others = List<Display>()
  for change in rest {
    group = tied_to(changes, [change], tied => went_ahead.has(tied.lift))
    others.push_unique(latest(group))
  }

  (if closures.is_empty() { none } else { latest(closures + going) }, others)
}

// Returns a random feed's lines, and the same feed as the model's changes. Each line has a number
// of reports from `sizes`, with states from `states_for` that line.
fn random_feed(
  edit rng: random.Rng,
  max_lines: Int,
  lift_count: Int,
  sizes: [Int],
  states_for: fn(Int) -> List<State>,
) -> (List<Text>, List<Change>) {
  var lines = List<Text>(), changes = List<Change>()
  for line in 0..1 + rng.below(max_lines) {
    states = states_for(line)
    reports = Map.of_pairs(List.filled_by(sizes[rng.below(sizes.size)], _ => {
      ("lift{rng.below(lift_count)}", states[rng.below(states.size)])
    }))

    lines.push(reports.map((lift, state) => "{lift} {state.words()}").join("; "))
    for lift, state in reports { changes.push(Change { line, lift, state }) }
  }

  (lines, changes)
}

test "groups are split and joined only as the model says" (seed: u32) {
  var rng = random.new(seed)
  (lines, changes) = random_feed(edit rng, max_lines: 9, lift_count: 7, sizes: [1, 2, 3], line => {
    [:closed, :open(line), :open(line)]
  })

  var sent = messages(lines.map(line => line[..]))
  (first, others) = model_messages(changes)
  if first is some(closing) { expect sent.remove(0) == display_words(closing) }
  expect sent.sorted() == others.map(display_words).sorted()
}

// Holds come first, then openings, far-off waits and other waits.
fn model_rank(shown: State?, state: State) -> Int {
  match (shown, state) {
    (_, :hold) => 0
    (some(:open(some(a))), :open(some(b))) if b - 4 <= a <= b + 4 => 3
    (some(:open(_)), _) => 2
    else => 1
  }
}

// The best rank among the group's changes, and when that lift began to wait. It's none if they have
// all canceled out.
fn model_importance(group: Display, changes: [Change], display: Display) -> (Int, Int)? {
  group
    .filter_map((lift, state) => {
      if display.get(lift) == state { return none }
      turn = changes.find_where(
        change => change.lift == lift and change.line > last_closed(changes, lift)
      )
      (model_rank(display.get(lift), state), try turn)
    })
    .min()
}

fn model_filled(changes: [Change], take display: Display, fill_to: Int) -> List<Text> {
  (closing, others) = model_messages(changes)
  var message = closing else Map(), groups = others, sent = List<Text>()
  loop {
    closed_now = message.keys()
    ranked = groups.filter_map(group => (try model_importance(group, changes, display), group))
    for (_, group) in ranked.sorted_by(((importance, _)) => importance) {
      if closed_now.any(lift => group.has(lift)) { continue }
      if not message.is_empty() and message.size + group.size > fill_to { continue }
      for lift, state in group { message[lift] = state }
      groups.retain(other => other != group)
    }

    if message.is_empty() { return sent }
    sent.push(display_words(message))
    for lift, state in message { display[lift] = state }
    message.clear()
  }
}

test "messages are ordered and filled as the model says" (seed: u32) {
  var rng = random.new(seed)
  states: [State] = [:closed, :hold, :open(none), :open(0), :open(1), :open(5), :open(9), :open(10)]
  for fill_to in 1..=6 {
    display = Map.of_pairs(List.filled_by(8, n => ("lift{n}", states[rng.below(8)])))
    (lines, changes) =
      random_feed(edit rng, max_lines: 14, lift_count: 9, sizes: [1, 1, 2], _ => states)
    expect messages(lines.map(line => line[..]), display_words(display), fill_to)
      == model_filled(changes, display, fill_to)
  }
}
