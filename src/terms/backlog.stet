// The words that claims about a backlog use.
part of backlog

// An update that gives this lift this state, as of this line, is waiting.
pub spec fn Backlog.has_update(self, lift: Lift, line: Int, state: State) -> Bool {
  (@routine.get(lift) is some(update) and update.line == line and update.state == state)
    or (@closures.get(lift) is some(closure) and closure.line == line and closure.state == state)
}

// Nothing that's waiting is older than what the batch says of its lift.
pub spec fn Backlog.follows(self, batch: Batch) -> Bool {
  every lift: Lift, line: Int, state: State {
    if @has_update(lift, line, state) and batch.has(lift) { batch[lift].line <= line }
  }
}

// All that's waiting was waiting in the earlier backlog, or is one of the changes.
pub spec fn Backlog.comes_from(self, earlier: Backlog, changes: Batch) -> Bool {
  every lift: Lift, line: Int, state: State {
    if @has_update(lift, line, state) {
      earlier.has_update(lift, line, state) or says(changes, lift, line, state)
    }
  }
}

// This and the message are parts of the earlier backlog, and of each lift the message has the
// oldest.
pub spec fn Backlog.is_left_after(self, message: Batch, earlier: Backlog) -> Bool {
  (every lift, update in message { earlier.has_update(lift, update.line, update.state) })
    and every lift: Lift, line: Int, state: State {
      if @has_update(lift, line, state) {
        earlier.has_update(lift, line, state)
          and (not message.has(lift) or message[lift].line <= line)
      }
    }
}

// The state that the lift is left in, once all of this has been sent.
pub spec fn Backlog.last_state(self, lift: Lift) -> State? {
  @routine.get(lift)?.state else @closures.get(lift)?.state
}

// It takes no more messages than this to send it all. A closure may be repeated once.
pub spec fn Backlog.size(self) -> Int { 2 * @closures.size() + @routine.size() }

pub spec fn Backlog.owes_closure(self, lift: Lift) -> Bool { @closures.has(lift) }

// Each unsent closure is newer than what the batch says of its lift.
pub spec fn Backlog.closes_after(self, batch: Batch) -> Bool {
  every lift, closure in @closures.waiting {
    if batch.has(lift) { batch[lift].line < closure.update.line }
  }
}

// The group of the lift's first waiting update that's from this line or a later one.
spec fn Backlog.group_for(self, lift: Lift, line: Int) -> Group? {
  if @closures.get(lift) is some(closure) and closure.line >= line {
    @closures.group_of(lift)
  } else if @routine.get(lift) is some(update) and update.line >= line {
    @routine.group_of(lift)
  } else {
    none
  }
}

// One group has every one of the changes, or a later update of the same lift.
pub spec fn Backlog.has_in_one_group(self, changes: Batch) -> Bool {
  (every lift, change in changes { @group_for(lift, change.line) is not none })
    and every a: Lift, b: Lift {
      if changes.has(a) and changes.has(b) {
        @group_for(a, changes[a].line) == @group_for(b, changes[b].line)
      }
    }
}

// The exception to rule 4. Of these changes the message has only closures, and they're all waiting
// in one group. That's because closures go alone, or because the group has a reopening.
pub spec fn Backlog.lets_closures_ahead(
  self,
  changes: Batch,
  message: Batch,
  closures_alone: Bool,
) -> Bool {
  @has_in_one_group(changes)
    and (every lift, change in changes {
      not message.has(lift) or message[lift].line < change.line or says_closed(message, lift)
    })
    and (closures_alone or @ties_to_reopening(changes, message))
}

// The changes are tied to the reopening or hold of a lift that the message closes.
spec fn Backlog.ties_to_reopening(self, changes: Batch, message: Batch) -> Bool {
  any reopened: Lift {
    says_closed(message, reopened)
      and @routine.get(reopened) is some(update)
      and update.state is not :closed
      and every lift, _ in changes { @routine.ties(lift, reopened) }
  }
}

// Rule 4: the changes have all gone in the message, have all stayed, or have let closures go ahead.
pub spec fn Backlog.has_sent_or_kept(
  self,
  changes: Batch,
  message: Batch,
  closures_alone: Bool,
) -> Bool {
  covers_all(message, changes)
    or (covers_none(message, changes) and @has_in_one_group(changes))
    or @lets_closures_ahead(changes, message, closures_alone)
}

// That's true of changes that were waiting together, or they have all been dropped because the
// display has them.
pub spec fn Backlog.has_kept_together(
  self,
  changes: Batch,
  message: Batch,
  closures_alone: Bool,
  earlier: Backlog,
  display: Display,
) -> Bool {
  @has_sent_or_kept(changes, message, closures_alone)
    or (@closures.is_empty() and every lift, change in changes {
      not message.has(lift)
        and not @routine.has(lift)
        and earlier.routine.get(lift) is some(update)
        and update.line >= change.line
        and display.get(lift) == update.state
        and earlier.has_update(lift, update.line, update.state)
    })
}

// The message that would be next if there were no filling.
pub fn Backlog.unfilled_message(self, display: Display, closures_alone: Bool) -> Batch? {
  var rest = copy self
  rest.take_beginning(display, closures_alone)
}
