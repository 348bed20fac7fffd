// All that a sign has yet to be sent, and the order in which it goes.
import ./batches {
  Batch, Display, Update, closes, has_closure, overlaps, says_any_closed, says_closed,
}
import ./lifts { Lift }
import ./routine { Routine }

// `urgent` has the messages with closures, which go first and in order. Nearly always there's at
// most one. A second is needed when a closure belongs with the reopening of a lift that the first
// closes, as in "a closed" and then "a open; b closed".
pub type Backlog { urgent: List<Batch> = [], routine: Routine = Routine.new() }
  claim every message in @urgent { says_any_closed(message) }

pub spec fn Backlog.owes_closure(self, lift: Lift) -> Bool {
  any i in 0..@urgent.size { says_closed(@urgent[i], lift) }
}

pub fn Backlog.new() -> Backlog { Backlog {} }

pub fn Backlog.is_empty(self) -> Bool { @urgent.is_empty() and @routine.is_empty() }

// Every waiting update, the oldest first for each lift.
pub fn Backlog.updates(self) -> List<(Lift, Update)> {
  (@urgent + [@routine.updates()]).flat_map(batch => (copy batch).into_list())
}

// A waiting closure of each lift that has one.
pub fn Backlog.closures(self) -> Batch {
  claim every lift: Lift {
    if @owes_closure(lift) { result.has(lift) }
  }

  claim every _, update in result { update.state is :closed }

  var found = Map<Lift, Update>()
  for message in @urgent { batches.merge(edit found, batches.closures(message)) }
  found
}

// Adds changes that belong together.
pub fn Backlog.add(edit self, changes: Batch) {
  // A new closure is kept, and no old one is merged away.
  claim every lift: Lift {
    if says_closed(changes, lift) or (old self).owes_closure(lift) { @owes_closure(lift) }
  }

  group = @routine.add(changes)
  if not has_closure(changes) and not @urgent.any(message => overlaps(changes, message)) { return }

  tied = @routine.members(group)
  position = urgent_position(@urgent, tied) else return
  @routine.remove(group)
  if position == @urgent.size {
    @urgent.push(tied)
  } else {
    batches.merge(edit @urgent[position], tied)
  }
}

// Returns the position of the urgent message that these updates join, which may be a new one at the
// end, or none if they're routine.
fn urgent_position(urgent: [Batch], tied: Batch) -> Size? {
  // Joining a message before this one would send a lift's states out of order.
  last = urgent.find_last_where(message => overlaps(tied, message)) else {
    return if has_closure(tied) { 0 } else { none }
  }

  if not tied.any((lift, _) => reopens(tied, urgent[last], lift)) { return last }
  if not has_closure(tied) { return none }

  // A closure may be replaced if an earlier message closes that lift too. Without this, two lifts
  // that kept swapping would add messages forever.
  loses_closure = tied.any((lift, _) => {
    reopens(tied, urgent[last], lift) and not urgent[..last].any(message => closes(message, lift))
  })

  if loses_closure { last + 1 } else { last }
}

fn reopens(newer: Batch, older: Batch, lift: Lift) -> Bool {
  closes(older, lift) and not closes(newer, lift)
}

// Removes and returns the next message for a sign with this display. Returns none, and is then
// empty, if nothing that's waiting would make a difference.
pub fn Backlog.take_next(edit self, display: Display) -> Batch? {
  claim every lift: Lift {
    if (old self).owes_closure(lift) {
      result is some(message)
        and says_any_closed(message)
        and (says_closed(message, lift) or @owes_closure(lift))
    }
  }

  if @urgent.is_empty() { @routine.take_next(display) } else { @urgent.remove(0) }
}
