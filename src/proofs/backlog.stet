// Why adding changes and taking the closures keep the backlog's rules.
part of backlog

// The message has every closure. Each other update has either gone with them or stayed, and
// whatever else is left repeats a closure.
spec fn has_split(before: Backlog, message: Batch, left: Groups) -> Bool {
  every lift: Lift {
    if before.closures.get(lift) is some(closure) {
      message.get(lift) == closure
        and if before.routine.has(lift) {
          left.get(lift) == before.routine.get(lift)
        } else {
          left.get(lift) is not some(repeat) or agrees(repeat, closure)
        }
    } else if message.has(lift) {
      before.routine.get(lift) is some(update)
        and agrees(message[lift], update)
        and not left.has(lift)
    } else {
      left.get(lift) == before.routine.get(lift)
    }
  }
}

// Whole groups have moved to the message, but none with a lift that it already had.
spec fn has_filled(message: Batch, left: Groups, beginning: Batch, before: Groups) -> Bool {
  (every lift: Lift {
    if message.has(lift) and not beginning.has(lift) {
      before.get(lift) is some(update) and agrees(message[lift], update) and not left.has(lift)
    } else {
      message.get(lift) == beginning.get(lift)
        and left.waiting.get(lift) == before.waiting.get(lift)
    }
  })
    and every a: Lift, b: Lift {
      if before.ties(a, b) { left.has(a) == left.has(b) }
    }
}

// No update has changed and no tie is broken, and all that's new repeats one of the closures.
spec fn only_repeats(after: Groups, before: Groups, closures: Groups) -> Bool {
  (every lift: Lift {
    if before.has(lift) {
      after.get(lift) == before.get(lift)
    } else if after.get(lift) is some(repeat) {
      closures.get(lift) is some(closure) and agrees(repeat, closure)
    }
  })
    and every a: Lift, b: Lift {
      if before.ties(a, b) { after.ties(a, b) }
    }
}

// What has become of a lift's change on this line, given whether its group had a closure. If the
// group was deferred, `member` is one of its lifts.
spec fn has_followed_group(
  after: Backlog,
  message: Batch,
  lift: Lift,
  line: Int,
  is_urgent: Bool,
  member: Lift?,
) -> Bool {
  is_sent = message.has(lift) and message[lift].line >= line
  is_waiting = after.routine.get(lift) is some(update) and update.line >= line
  if member is some(other) {
    is_waiting and after.routine.ties(lift, other) and (not is_sent or says_closed(message, lift))
  } else if is_urgent {
    is_sent
  } else {
    is_waiting and not is_sent
  }
}

proof fn groups_stay_whole(
  before: Backlog,
  after: Backlog,
  message: Batch,
  urgent: Set<Group>,
  deferred: Map<Group, Lift>,
  closures_alone: Bool,
) {
  require after.closures.is_empty()
  require every _, closure in before.closures.waiting { urgent.has(closure.group) }
  require closures_alone or every _, reopened in deferred {
    says_closed(message, reopened)
      and after.routine.get(reopened) is some(update)
      and update.state is not :closed
  }

  require every lift: Lift, line: Int {
    if before.group_for(lift, line) is some(group) {
      has_followed_group(after, message, lift, line, urgent.has(group), deferred.get(group))
    }
  }

  require every a: Lift, b: Lift {
    if before.routine.group_of(a) is some(group)
        and not urgent.has(group)
        and before.routine.ties(a, b) {
      after.routine.ties(a, b)
    }
  }

  claim every changes: Batch {
    if before.has_in_one_group(changes) { after.has_sent_or_kept(changes, message, closures_alone) }
  } by {
    if changes.keys().first() is some(first)
        and before.group_for(first, changes[first].line) is some(group) {
      prove every lift, change in changes {
        before.group_for(lift, change.line) == group
          and has_followed_group(
            after,
            message,
            lift,
            change.line,
            urgent.has(group),
            deferred.get(group),
          )
      }

      if deferred.has(group) {
        prove after.has_in_one_group(changes)
        prove closures_alone or after.ties_to_reopening(changes, message)
      } else if not urgent.has(group) {
        prove covers_none(message, changes) and after.has_in_one_group(changes)
      }
    }
  }
}

proof fn filling_keeps_groups_whole(
  before: Backlog,
  unfilled: Backlog,
  after: Backlog,
  beginning: Batch,
  message: Batch,
  display: Display,
) {
  require unfilled.closures.is_empty(), after.closures.is_empty()
  require has_filled(message, after.routine, beginning, unfilled.routine)
  claim every changes: Batch {
    if unfilled.has_kept_together(changes, beginning, closures_alone: false, before, display) {
      after.has_kept_together(changes, message, closures_alone: false, before, display)
    }
  } by {
    if covers_all(beginning, changes) {
      prove covers_all(message, changes)
    } else if unfilled.lets_closures_ahead(changes, beginning, closures_alone: false) {
      prove every lift, _ in changes { after.routine.has(lift) }
      prove after.lets_closures_ahead(changes, message, closures_alone: false)
    } else if covers_none(beginning, changes)
        and unfilled.has_in_one_group(changes)
        and changes.keys().first() is some(first) {
      prove every lift, change in changes {
        unfilled.routine.ties(lift, first)
          and unfilled.routine.waiting[lift].update.line >= change.line
      }

      if after.routine.has(first) {
        prove covers_none(message, changes) and after.has_in_one_group(changes)
      } else {
        prove covers_all(message, changes)
      }
    }
  }
}

proof fn changes_are_newest(backlog: Backlog, changes: Batch) {
  require every lift: Lift, line: Int, state: State {
    if backlog.has_update(lift, line, state) and changes.has(lift) { line < changes[lift].line }
  }

  claim every lift, change in changes {
    (backlog.closures.get(lift) is not some(closure) or closure.line < change.line)
      and (backlog.routine.get(lift) is not some(update) or update.line < change.line)
  }

  prove every lift: Lift {
    if backlog.closures.get(lift) is some(was) { backlog.has_update(lift, was.line, was.state) }
  }

  prove every lift: Lift {
    if backlog.routine.get(lift) is some(was) { backlog.has_update(lift, was.line, was.state) }
  }
}
