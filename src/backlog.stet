// All that a sign has yet to be sent, and the order in which it goes.
part terms/backlog, proofs/backlog

import ./batches {
  Batch, Display, Update, agrees, all_precede, any_says, closes, covers_all, covers_none,
  has_closure, is_in_order, overlaps, says, says_any_closed, says_closed,
}
import ./lifts { Lift, State }
import ./routine { Routine }

// `urgent` has the messages with closures, which go first and in order. Nearly always there's at
// most one. Another is needed when a closure belongs with the reopening of a lift that the last
// closes, as in "a closed" and then "a open; b closed".
pub type Backlog { pub readonly urgent: List<Batch> = [], routine: Routine = Routine.new() }
  claim every message in @urgent { says_any_closed(message) }
  claim is_each_needed(@urgent)
  // A lift's updates are queued in the order of their lines.
  claim is_in_order(@urgent)
  claim every lift: Lift, i: Int {
    if 0 <= i < @urgent.size and @urgent[i].has(lift) and @routine.get(lift) is some(update) {
      @urgent[i][lift].line < update.line
    }
  }

pub fn Backlog.new() -> Backlog { Backlog {} }

// A backlog of updates that belong together, and that aren't urgent even if some are closures.
pub fn Backlog.of_routine(updates: Batch) -> Backlog {
  claim every lift: Lift, line: Int, state: State {
    result.holds(lift, line, state) == says(updates, lift, line, state)
  }

  claim every lift: Lift { result.last_state(lift) == updates.get(lift)?.state }

  claim every changes: Batch {
    if covers_all(updates, changes) { result.holds_together(changes) }
  }

  var routine = Routine.new()
  _ = routine.add(updates)
  Backlog { routine }
}

pub fn Backlog.is_empty(self) -> Bool { @urgent.is_empty() and @routine.is_empty() }

// Every waiting update, the oldest first for each lift.
pub fn Backlog.updates(self) -> List<(Lift, Update)> {
  (@urgent + [@routine.updates()]).flat_map(batch => (copy batch).into_list())
}

// A waiting closure of each lift that has one.
pub fn Backlog.closures(self) -> Batch {
  claim every lift: Lift { @owes_closure(lift) == result.has(lift) }

  claim every lift, update in result {
    update.state is :closed and @holds(lift, update.line, update.state)
  }

  var found = Map<Lift, Update>()
  for done, message in @urgent {
    invariant every lift: Lift {
      found.has(lift) == any i in 0..done { says_closed(@urgent[i], lift) }
    }

    batches.merge(edit found, batches.closures(message))
  }

  found
}

// Adds changes that belong together.
pub fn Backlog.add(edit self, changes: Batch) {
  proved require every lift: Lift, line: Int, state: State {
    if @holds(lift, line, state) and changes.has(lift) { line < changes[lift].line }
  }

  claim @comes_from(old self, changes)
  claim every lift: Lift {
    @last_state(lift) == (changes.get(lift)?.state else (old self).last_state(lift))
  }

  claim @holds_together(changes)
  claim every earlier: Batch {
    if (old self).holds_together(earlier) { @holds_together(earlier) }
  }

  // A new closure is kept, and no old one is merged away or put back.
  claim every lift: Lift {
    if says_closed(changes, lift) or (old self).owes_closure(lift) { @owes_closure(lift) }
  }

  claim every lift: Lift, count: Int {
    if (old self).closes_within(count, lift) { @closes_within(count, lift) }
  }

  claim renews_closures(@urgent, old @urgent, changes)

  // Changes with no closure add no message, and no lift to one that's ahead of a closure.
  claim if not says_any_closed(changes) {
    @urgent.size == old @urgent.size and every i in 0..@urgent.size - 1 {
      every lift, _ in @urgent[i] { (old @urgent)[i].has(lift) }
    }
  }

  proof changes_are_newest(self, changes)
  group = @routine.add(changes)
  spec grouped = @routine
  prove every earlier: Batch {
    if (old @routine).holds_together(earlier) { grouped.holds_together(earlier) }
  }

  prove grouped.holds_together(changes)

  is_closing = has_closure(changes)
  if not is_closing and not @urgent.any(message => overlaps(changes, message)) { return }

  tied = @routine.members(group)
  position = urgent_position(@urgent, tied, is_closing) else return
  join(edit @urgent, position, tied)
  @routine.remove(group)

  proof join_keeps_closures(@urgent, old @urgent, position, tied, is_closing)
  proof join_renews_closures(@urgent, old @urgent, position, tied, changes)
  proof join_keeps_each_needed(@urgent, old @urgent, position, tied, is_closing)
  proof join_keeps_last_states(@urgent, old @urgent, position, tied, is_closing)
  proof join_keeps_together(@urgent, old @urgent, position, tied, is_closing)
  prove every earlier: Batch {
    if grouped.holds_together(earlier) {
      covers_all(tied, earlier)
        or (@routine.holds_together(earlier) and every lift, _ in earlier { not tied.has(lift) })
    }
  }
}

// Adds updates to the urgent message at this position, which may be a new one at the end.
fn join(edit urgent: List<Batch>, position: Size, tied: Batch) {
  proved require position <= urgent.size
  claim is_joined(urgent, old urgent, position, tied)

  if position == urgent.size {
    urgent.push(tied)
  } else {
    batches.merge(edit urgent[position], tied)
  }
}

// Returns the position of the urgent message that these updates join, which may be a new one at the
// end, or none if they're routine. `is_closing` says that one of them is a new closure.
fn urgent_position(urgent: [Batch], tied: Batch, is_closing: Bool) -> Size? {
  claim if is_closing { result is not none }
  claim if result is some(position) { can_join(urgent, position, tied, is_closing) }
  claim if result is some(position) and not is_closing and position < urgent.size - 1 {
    every lift, _ in tied { urgent[position].has(lift) }
  }

  // Joining a message before this one would send a lift's states out of order.
  last = urgent.find_last_where(message => overlaps(tied, message)) else {
    return if is_closing { 0 } else { none }
  }

  if not is_closing {
    if tied.any((lift, _) => reopens(tied, urgent[last], lift)) { return none }

    // They may freshen a message that's ahead of a closure, but not make it longer.
    is_ahead = last < urgent.size - 1
    return if is_ahead and tied.any((lift, _) => not urgent[last].has(lift)) { none } else { last }
  }

  // A closure may be replaced if an earlier message closes that lift too. Without this, two lifts
  // that kept swapping would add messages forever.
  loses_closure = tied.any((lift, _) => {
    reopens(tied, urgent[last], lift) and not urgent[..last].any(message => closes(message, lift))
  })

  if loses_closure { last + 1 } else { last }
}

fn reopens(newer: Batch, older: Batch, lift: Lift) -> Bool {
  closes(older, lift) and not closes(newer, lift)
}

// Removes and returns the next message for a sign with this display. Returns none, and is then
// empty, if nothing that's waiting would make a difference.
pub fn Backlog.take_next(edit self, display: Display) -> Batch? {
  claim @is_left_after(result else Map(), old self)
  claim if (old @urgent).is_empty() {
    @urgent.is_empty()
  } else {
    result is some(message)
      and identical(message, (old @urgent)[0])
      and identical(@urgent, (old @urgent)[1..])
  }

  claim every lift: Lift, count: Int {
    if (old self).closes_within(count, lift) {
      result is some(message) and (says_closed(message, lift) or @closes_within(count - 1, lift))
    }
  }

  claim every lift: Lift {
    if (old self).owes_closure(lift) {
      result is some(message)
        and says_any_closed(message)
        and (says_closed(message, lift) or @owes_closure(lift))
    }
  }

  claim every changes: Batch {
    if (old self).holds_together(changes) {
      @has_kept_together(changes, result else Map(), old self, display)
    }
  }

  // Nothing later is waiting for the lifts of a message that has no closure.
  claim if result is some(message) and not says_any_closed(message) {
    every lift, _ in message { @last_state(lift) is none }
  }

  // The sign will end up showing what it would have before.
  claim every lift: Lift {
    (@last_state(lift) else result?.get(lift)?.state else display.get(lift))
      == ((old self).last_state(lift) else display.get(lift))
  }

  claim if result is none {
    every lift: Lift { @last_state(lift) is none }
  } else {
    @size() < (old self).size()
  }

  if @urgent.is_empty() { return @routine.take_next(display) }
  proof rest_is_needed(@urgent)
  proof rest_is_together(@urgent)
  @urgent.remove(0)
}
