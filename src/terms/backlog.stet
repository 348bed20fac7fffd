// The words that claims about a backlog use.
part of backlog

// An update that gives this lift this state, as of this line, is waiting.
pub spec fn Backlog.holds(self, lift: Lift, line: Int, state: State) -> Bool {
  (@routine.get(lift) is some(update) and update.line == line and update.state == state)
    or any_says(@urgent, lift, line, state)
}

// Nothing that's waiting is older than what the batch says of its lift.
pub spec fn Backlog.follows(self, batch: Batch) -> Bool {
  every lift: Lift, line: Int, state: State {
    if @holds(lift, line, state) and batch.has(lift) { batch[lift].line <= line }
  }
}

// All that's waiting was waiting in the earlier backlog, or is one of the changes.
pub spec fn Backlog.comes_from(self, earlier: Backlog, changes: Batch) -> Bool {
  every lift: Lift, line: Int, state: State {
    if @holds(lift, line, state) {
      earlier.holds(lift, line, state) or says(changes, lift, line, state)
    }
  }
}

// This and the message are parts of the earlier backlog, and of each lift the message has the
// oldest.
pub spec fn Backlog.is_left_after(self, message: Batch, earlier: Backlog) -> Bool {
  (every lift, update in message { earlier.holds(lift, update.line, update.state) })
    and every lift: Lift, line: Int, state: State {
      if @holds(lift, line, state) {
        earlier.holds(lift, line, state) and (not message.has(lift) or message[lift].line < line)
      }
    }
}

// The state that the lift is left in, once all of this has been sent.
pub spec fn Backlog.last_state(self, lift: Lift) -> State? {
  @routine.get(lift)?.state else last_state_in(@urgent, lift)
}

spec fn last_state_in(messages: [Batch], lift: Lift) -> State? {
  last = try messages.find_last_where(message => message.has(lift))
  messages[last].get(lift)?.state
}

// It takes no more messages than this to send it all.
pub spec fn Backlog.size(self) -> Int { @urgent.size + @routine.size() }

pub spec fn Backlog.owes_closure(self, lift: Lift) -> Bool { any_closes(@urgent, lift) }

spec fn any_closes(messages: [Batch], lift: Lift) -> Bool {
  any i in 0..messages.size { says_closed(messages[i], lift) }
}

// One of the next `count` messages closes the lift.
pub spec fn Backlog.closes_within(self, count: Int, lift: Lift) -> Bool {
  closes_within(@urgent, count, lift)
}

spec fn closes_within(messages: [Batch], count: Int, lift: Lift) -> Bool {
  any i in 0..messages.size { i < count and says_closed(messages[i], lift) }
}

// A message goes ahead of another only to give a lift's first closure, which a later one overtakes.
spec fn is_each_needed(messages: [Batch]) -> Bool {
  every i in 0..messages.size - 1 {
    any lift: Lift { holds_back(messages, i, lift) }
  }
}

spec fn holds_back(messages: [Batch], i: Int, lift: Lift) -> Bool {
  0 <= i < messages.size
    and says_closed(messages[i], lift)
    and (every earlier in 0..i { not says_closed(messages[earlier], lift) })
    and any later in i + 1..messages.size { messages[later].has(lift) }
}

// The lift has closed and then changed again, and both are waiting.
pub spec fn Backlog.has_overtaken_closure(self, lift: Lift) -> Bool {
  any i in 0..@urgent.size { holds_back(@urgent, i, lift) }
}

// Each message has one of the changes' closures, or else all that it had before.
pub spec fn renews_closures(after: [Batch], before: [Batch], changes: Batch) -> Bool {
  every i in 0..after.size {
    (any lift: Lift {
      says_closed(changes, lift) and says(after[i], lift, changes[lift].line, :closed)
    }) or (i < before.size and batches.keeps_closures(after[i], before[i]))
  }
}

// The first message to have any of these changes, or something later, will have them all.
pub spec fn Backlog.holds_together(self, changes: Batch) -> Bool {
  (any i in 0..@urgent.size { is_first_to_cover(@urgent, i, changes) })
    or (@routine.holds_together(changes)
      and every i in 0..@urgent.size { covers_none(@urgent[i], changes) })
}

spec fn is_first_to_cover(messages: [Batch], i: Int, changes: Batch) -> Bool {
  0 <= i < messages.size
    and covers_all(messages[i], changes)
    and every earlier in 0..i { covers_none(messages[earlier], changes) }
}

// Changes that were waiting together have all gone in the message, have all stayed, or have all
// been dropped because the display has them.
pub spec fn Backlog.has_kept_together(
  self,
  changes: Batch,
  message: Batch,
  earlier: Backlog,
  display: Display,
) -> Bool {
  covers_all(message, changes)
    or (covers_none(message, changes) and @holds_together(changes))
    or (@urgent.is_empty() and every lift, change in changes {
      not message.has(lift)
        and not @routine.has(lift)
        and earlier.routine.get(lift) is some(update)
        and update.line >= change.line
        and display.get(lift) == update.state
        and earlier.holds(lift, update.line, update.state)
    })
}
