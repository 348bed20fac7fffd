// Why joining updates to an urgent message keeps the backlog's rules.
part of backlog

// What `urgent_position` promises of the position that it chooses.
spec fn can_join(urgent: [Batch], position: Int, tied: Batch, is_closing: Bool) -> Bool {
  0 <= position <= urgent.size
    and (is_closing or position < urgent.size)
    and (position < urgent.size or position == 0 or any lift: Lift {
      tied.has(lift)
        and says_closed(urgent[position - 1], lift)
        and every i in 0..position - 1 { not says_closed(urgent[i], lift) }
    })
    and (every i in position + 1..urgent.size {
      every lift, _ in tied { not urgent[i].has(lift) }
    })
    and every lift, _ in tied {
      if position < urgent.size
          and says_closed(urgent[position], lift)
          and not says_closed(tied, lift) {
        is_closing and any i in 0..position { says_closed(urgent[i], lift) }
      }
    }
}

spec fn is_joined(after: [Batch], before: [Batch], position: Int, tied: Batch) -> Bool {
  0 <= position <= before.size
    and after.size == max(before.size, position + 1)
    and (every i in 0..before.size { i == position or identical(after[i], before[i]) })
    and every lift: Lift {
      if tied.has(lift) {
        after[position].has(lift) and agrees(after[position][lift], tied[lift])
      } else if position < before.size {
        after[position].get(lift) == before[position].get(lift)
      } else {
        not after[position].has(lift)
      }
    }
}

proof fn join_keeps_closures(
  after: [Batch],
  before: [Batch],
  position: Int,
  tied: Batch,
  is_closing: Bool,
) {
  require can_join(before, position, tied, is_closing), is_joined(after, before, position, tied)
  require not is_closing or says_any_closed(tied)
  require every message in before { says_any_closed(message) }
  claim every message in after { says_any_closed(message) }
  claim every lift: Lift {
    if says_closed(tied, lift) or any_closes(before, lift) { any_closes(after, lift) }
  }

  claim every lift: Lift, count: Int {
    if closes_within(before, count, lift) { closes_within(after, count, lift) }
  }
}

proof fn join_keeps_last_states(
  after: [Batch],
  before: [Batch],
  position: Int,
  tied: Batch,
  is_closing: Bool,
) {
  require can_join(before, position, tied, is_closing), is_joined(after, before, position, tied)
  claim every lift: Lift {
    last_state_in(after, lift) == (tied.get(lift)?.state else last_state_in(before, lift))
  }
}

proof fn join_keeps_each_needed(
  after: [Batch],
  before: [Batch],
  position: Int,
  tied: Batch,
  is_closing: Bool,
) {
  require can_join(before, position, tied, is_closing), is_joined(after, before, position, tied)
  require is_each_needed(before)
  claim is_each_needed(after)
}

proof fn rest_is_needed(messages: [Batch]) {
  require is_each_needed(messages), messages.size > 0
  claim is_each_needed(messages[1..])
}

// The lift for whose sake a message goes ahead of the next.
spec fn reason_for(messages: [Batch], i: Int) -> Lift {
  if not (0 <= i < messages.size) { return "" }
  messages[i].keys().first_where(lift => holds_back(messages, i, lift)) else ""
}

// Each message ahead of a closure is there for a different lift.
pub proof fn Backlog.closure_waits_at_most(self, lift: Lift, others: [Lift]) {
  require @owes_closure(lift)
  require every other: Lift {
    if other != lift and @has_overtaken_closure(other) { others.has(other) }
  }

  claim @closes_within(others.size + 1, lift)

  first = @urgent.find_where(message => says_closed(message, lift)) else return
  prove every i in 0..first { holds_back(@urgent, i, reason_for(@urgent, i)) }
  pigeonhole(range_list(0, first), i => reason_for(@urgent, i), others)
}

proof fn join_keeps_together(
  after: [Batch],
  before: [Batch],
  position: Int,
  tied: Batch,
  is_closing: Bool,
) {
  require can_join(before, position, tied, is_closing), is_joined(after, before, position, tied)
  require all_precede(before, tied)
  claim every changes: Batch, i: Int {
    if is_first_to_cover(before, i, changes) { is_first_to_cover(after, i, changes) }
  }

  claim every changes: Batch {
    if every i in 0..before.size { covers_none(before[i], changes) } {
      (not covers_all(tied, changes) or is_first_to_cover(after, position, changes))
        and if every lift, _ in changes { not tied.has(lift) } {
          every i in 0..after.size { covers_none(after[i], changes) }
        }
    }
  }
}

proof fn rest_is_together(messages: [Batch]) {
  require messages.size > 0
  claim every changes: Batch, i: Int {
    if i > 0 and is_first_to_cover(messages, i, changes) {
      is_first_to_cover(messages[1..], i - 1, changes)
    }
  }
}

proof fn changes_are_newest(backlog: Backlog, changes: Batch) {
  require every lift: Lift, line: Int, state: State {
    if backlog.holds(lift, line, state) and changes.has(lift) { line < changes[lift].line }
  }

  claim all_precede(backlog.urgent, changes),
    every message in backlog.urgent { covers_none(message, changes) }
  claim every lift, update in changes {
    if backlog.routine.get(lift) is some(was) { was.line < update.line }
  }

  prove every message in backlog.urgent {
    every lift, was in message { backlog.holds(lift, was.line, was.state) }
  }

  prove every lift: Lift {
    if backlog.routine.get(lift) is some(was) { backlog.holds(lift, was.line, was.state) }
  }
}

proof fn join_renews_closures(
  after: [Batch],
  before: [Batch],
  position: Int,
  tied: Batch,
  changes: Batch,
) {
  require can_join(before, position, tied, says_any_closed(changes)),
    is_joined(after, before, position, tied)
  require all_precede(before, tied),
    every lift, change in changes { says(tied, lift, change.line, change.state) }
  claim renews_closures(after, before, changes)
}
