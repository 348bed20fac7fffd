// Why a sign's rules hold, where the prover needs to be told.
part of signs

proof fn precedes_changes(messages: [Batch], heard: [Batch], changes: Batch) {
  require all_precede(heard, changes), every message in messages { is_from(message, heard) }
  claim all_precede(messages, changes)
}

proof fn hearing_keeps_caught_up(
  heard: [Batch],
  after: Backlog,
  before: Backlog,
  in_flight: Batch,
  display: Display,
  changes: Batch,
) {
  require all_precede(heard, changes), after.comes_from(before, changes)
  claim every earlier in heard {
    if is_caught_up(earlier, heard, before, in_flight, display) {
      is_caught_up(earlier, heard + [changes], after, in_flight, display)
    }
  }
}

proof fn sending_splits_no_line(
  heard: [Batch],
  after: Backlog,
  before: Backlog,
  message: Batch,
  display: Display,
  closures_alone: Bool,
) {
  require after.is_left_after(message, before)
  require every lift: Lift, line: Int, state: State {
    if before.has_update(lift, line, state) { any_says(heard, lift, line, state) }
  }

  require every changes in heard {
    after.has_kept_together(changes, message, closures_alone, before, display)
      or is_caught_up(changes, heard, before, Map(), display)
  }

  claim every changes in heard {
    (after.has_in_one_group(changes) and covers_none(message, changes))
      or after.lets_closures_ahead(changes, message, closures_alone)
      or is_caught_up(changes, heard, after, message, display)
  } by {
    sending_keeps_line_whole(changes, heard, after, before, message, display, closures_alone)
  }
}

proof fn sending_keeps_line_whole(
  changes: Batch,
  heard: [Batch],
  after: Backlog,
  before: Backlog,
  message: Batch,
  display: Display,
  closures_alone: Bool,
) {
  require after.is_left_after(message, before)
  require every lift: Lift, line: Int, state: State {
    if before.has_update(lift, line, state) { any_says(heard, lift, line, state) }
  }

  require after.has_kept_together(changes, message, closures_alone, before, display)
    or is_caught_up(changes, heard, before, Map(), display)
  claim (after.has_in_one_group(changes) and covers_none(message, changes))
    or after.lets_closures_ahead(changes, message, closures_alone)
    or is_caught_up(changes, heard, after, message, display)

  prove is_from(message, heard)

  if is_caught_up(changes, heard, before, Map(), display) {
    prove is_no_newer(changes, message)
    prove is_caught_up(changes, heard, after, message, display)
  } else if not after.has_sent_or_kept(changes, message, closures_alone) {
    prove every lift, change in changes {
      had_state_since(heard, lift, change.line, display.get(lift))
    }

    prove is_caught_up(changes, heard, after, message, display)
  }
}

proof fn showing_keeps_caught_up(
  heard: [Batch],
  waiting: Backlog,
  message: Batch,
  before: Display,
  after: Display,
) {
  require every lift: Lift {
    after.get(lift) == (message.get(lift)?.state else before.get(lift))
  }

  claim every changes: Batch, nothing: Batch {
    if nothing.is_empty() and is_caught_up(changes, heard, waiting, message, before) {
      is_caught_up(changes, heard, waiting, nothing, after)
    }
  }
}

proof fn repainting_catches_up(heard: [Batch], waiting: Backlog, message: Batch, display: Display) {
  require waiting.is_empty(), is_latest_of(message, heard)
  claim every changes in heard { is_caught_up(changes, heard, waiting, message, display) }
}
