// All that a sign has yet to be sent, and the order in which it goes.
import ./batches {
  Batch, Display, Update, closes, has_closure, overlaps, says_any_closed, says_closed,
}
import ./lifts { Lift }
import ./routine { Routine }

// `urgent` has the messages with closures, which go first and in order. Nearly always there's at
// most one. A second is needed when a closure belongs with the reopening of a lift that the first
// closes, as in "a closed" and then "a open; b closed".
pub type Backlog { urgent: List<Batch> = [], routine: Routine = Routine.new() }
  claim every message in @urgent { says_any_closed(message) }
  // A lift's updates are queued in the order of their lines.
  claim is_in_order(@urgent)
  claim every lift: Lift, line: Int {
    if any_holds(@urgent, lift, line) and @routine.get(lift) is some(update) { line <= update.line }
  }

spec fn is_in_order(messages: [Batch]) -> Bool {
  every lift: Lift, i: Int, j: Int {
    if 0 <= i < j < messages.size and messages[i].has(lift) and messages[j].has(lift) {
      messages[i][lift].line <= messages[j][lift].line
    }
  }
}

spec fn any_holds(messages: [Batch], lift: Lift, line: Int) -> Bool {
  any i in 0..messages.size { messages[i].has(lift) and messages[i][lift].line == line }
}

spec fn any_closes(messages: [Batch], lift: Lift) -> Bool {
  any i in 0..messages.size { says_closed(messages[i], lift) }
}

// An update of this lift from this line is waiting.
pub spec fn Backlog.holds(self, lift: Lift, line: Int) -> Bool {
  @routine.get(lift)?.line == line or any_holds(@urgent, lift, line)
}

pub spec fn Backlog.owes_closure(self, lift: Lift) -> Bool { any_closes(@urgent, lift) }

pub fn Backlog.new() -> Backlog { Backlog {} }

// A backlog of updates that belong together, and that aren't urgent even if some are closures.
pub fn Backlog.of_routine(updates: Batch) -> Backlog {
  var routine = Routine.new()
  _ = routine.add(updates)
  Backlog { routine }
}

pub fn Backlog.is_empty(self) -> Bool { @urgent.is_empty() and @routine.is_empty() }

// Every waiting update, the oldest first for each lift.
pub fn Backlog.updates(self) -> List<(Lift, Update)> {
  (@urgent + [@routine.updates()]).flat_map(batch => (copy batch).into_list())
}

// A waiting closure of each lift that has one.
pub fn Backlog.closures(self) -> Batch {
  claim every lift: Lift {
    if @owes_closure(lift) { result.has(lift) }
  }

  claim every lift, update in result { update.state is :closed and @holds(lift, update.line) }

  var found = Map<Lift, Update>()
  for message in @urgent { batches.merge(edit found, batches.closures(message)) }
  found
}

// Adds changes that belong together.
pub fn Backlog.add(edit self, changes: Batch) {
  proved require every lift, update in changes {
    every line: Int {
      if @holds(lift, line) { line <= update.line }
    }
  }

  claim every lift: Lift, line: Int {
    if @holds(lift, line) {
      (old self).holds(lift, line) or changes.get(lift)?.line == line
    }
  }

  // A new closure is kept, and no old one is merged away.
  claim every lift: Lift {
    if says_closed(changes, lift) or (old self).owes_closure(lift) { @owes_closure(lift) }
  }

  group = @routine.add(changes)
  is_closing = has_closure(changes)
  if not is_closing and not @urgent.any(message => overlaps(changes, message)) { return }

  if add_urgent(edit @urgent, @routine.members(group), is_closing) { @routine.remove(group) }
}

// Adds updates that belong together to an urgent message, or returns false if they're routine.
// `is_closing` says that one of them is a new closure.
fn add_urgent(edit urgent: List<Batch>, tied: Batch, is_closing: Bool) -> Bool {
  proved require is_in_order(urgent), every message in urgent { says_any_closed(message) }
  proved require every lift: Lift, line: Int {
    if any_holds(urgent, lift, line) and tied.has(lift) { line <= tied[lift].line }
  }

  claim is_in_order(urgent), every message in urgent { says_any_closed(message) }
  claim every lift: Lift {
    if says_closed(tied, lift) or any_closes(old urgent, lift) { any_closes(urgent, lift) }
  }

  claim every lift: Lift, line: Int {
    if any_holds(urgent, lift, line) {
      any_holds(old urgent, lift, line) or (result and tied.get(lift)?.line == line)
    }
  }

  prove every lift: Lift, i: Int {
    if 0 <= i < urgent.size and urgent[i].has(lift) and tied.has(lift) {
      any_holds(urgent, lift, urgent[i][lift].line) and urgent[i][lift].line <= tied[lift].line
    }
  }

  position = urgent_position(urgent, tied, is_closing) else return false
  if position == urgent.size {
    urgent.push(tied)
  } else {
    batches.merge(edit urgent[position], tied)
  }

  true
}

// Returns the position of the urgent message that these updates join, which may be a new one at the
// end, or none if they're routine.
fn urgent_position(urgent: [Batch], tied: Batch, is_closing: Bool) -> Size? {
  claim if says_any_closed(tied) { result is not none }
  claim if result is some(position) and position < urgent.size {
    every lift, _ in tied {
      if says_closed(urgent[position], lift) {
        says_closed(tied, lift) or any_closes(urgent[..position], lift)
      }
    }
  }

  claim if result is some(position) {
    position <= urgent.size and every i in position + 1..urgent.size {
      every lift, _ in tied { not urgent[i].has(lift) }
    }
  }

  // Joining a message before this one would send a lift's states out of order.
  last = urgent.find_last_where(message => overlaps(tied, message)) else {
    return if is_closing { 0 } else { none }
  }

  if not is_closing {
    if tied.any((lift, _) => reopens(tied, urgent[last], lift)) { return none }

    // They may freshen a message that's ahead of a closure, but not make it longer.
    is_ahead = last < urgent.size - 1
    return if is_ahead and tied.any((lift, _) => not urgent[last].has(lift)) { none } else { last }
  }

  // A closure may be replaced if an earlier message closes that lift too. Without this, two lifts
  // that kept swapping would add messages forever.
  loses_closure = tied.any((lift, _) => {
    reopens(tied, urgent[last], lift) and not urgent[..last].any(message => closes(message, lift))
  })

  if loses_closure { last + 1 } else { last }
}

fn reopens(newer: Batch, older: Batch, lift: Lift) -> Bool {
  closes(older, lift) and not closes(newer, lift)
}

// Removes and returns the next message for a sign with this display. Returns none, and is then
// empty, if nothing that's waiting would make a difference.
pub fn Backlog.take_next(edit self, display: Display) -> Batch? {
  claim every lift: Lift, line: Int {
    if @holds(lift, line) { (old self).holds(lift, line) }
  }

  // Nothing older than the message is left behind.
  claim if result is some(message) {
    every lift, update in message {
      (old self).holds(lift, update.line) and every line: Int {
        if @holds(lift, line) { line >= update.line }
      }
    }
  }

  claim every lift: Lift {
    if (old self).owes_closure(lift) {
      result is some(message)
        and says_any_closed(message)
        and (says_closed(message, lift) or @owes_closure(lift))
    }
  }

  if @urgent.is_empty() { @routine.take_next(display) } else { @urgent.remove(0) }
}
