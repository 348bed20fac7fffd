// Updates, and sets of them that travel together.
import ./lifts { Lift, State }

pub data Update {
  state: State,
  // The number of the feed's line that gave this state. A higher one is newer.
  line: Int,
  // When the oldest change that this update stands for arrived.
  since: MonotonicTime,
}

// At most one update for each lift.
pub type Batch = Map<Lift, Update>

// What a sign has acknowledged.
pub type Display = Map<Lift, State>

// A sign that never got the older update has been waiting since that one arrived.
pub fn Update.replacing(self, older: Update?) -> Update {
  Update { ..self, since: older?.since else @since }
}

pub spec fn says(batch: Batch, lift: Lift, line: Int, state: State) -> Bool {
  batch.has(lift) and batch[lift].line == line and batch[lift].state == state
}

pub spec fn any_says(batches: [Batch], lift: Lift, line: Int, state: State) -> Bool {
  any i in 0..batches.size { says(batches[i], lift, line, state) }
}

pub spec fn is_from(batch: Batch, history: [Batch]) -> Bool {
  every lift, update in batch { any_says(history, lift, update.line, update.state) }
}

pub spec fn is_no_newer(a: Batch, b: Batch) -> Bool {
  every lift: Lift {
    if a.has(lift) and b.has(lift) { a[lift].line <= b[lift].line }
  }
}

// Each of the newer updates is from a later line than any of its lift in the batches.
pub spec fn all_precede(batches: [Batch], newer: Batch) -> Bool {
  every i in 0..batches.size {
    every lift: Lift {
      if batches[i].has(lift) and newer.has(lift) { batches[i][lift].line < newer[lift].line }
    }
  }
}

// The picture has the latest update of each lift in the history, and nothing else.
pub spec fn is_latest_of(picture: Batch, history: [Batch]) -> Bool {
  is_from(picture, history) and is_as_new_as(picture, history)
}

pub spec fn is_as_new_as(picture: Batch, history: [Batch]) -> Bool {
  every i in 0..history.size {
    every lift: Lift {
      if history[i].has(lift) {
        picture.has(lift) and history[i][lift].line <= picture[lift].line
      }
    }
  }
}

pub spec fn says_closed(batch: Batch, lift: Lift) -> Bool {
  batch.has(lift) and batch[lift].state == State.closed
}

pub spec fn has_only_closures(batch: Batch) -> Bool {
  every _, update in batch { update.state is :closed }
}

// The batch has a closure from a later line than all that the earlier ones say of that lift.
pub spec fn has_new_closure(batch: Batch, earlier: [Batch]) -> Bool {
  any lift: Lift {
    says_closed(batch, lift) and every i in 0..earlier.size {
      if earlier[i].has(lift) { earlier[i][lift].line < batch[lift].line }
    }
  }
}

// The batch has every one of the changes, or a later update of the same lift.
pub spec fn covers_all(batch: Batch, changes: Batch) -> Bool {
  every lift, change in changes { batch.has(lift) and batch[lift].line >= change.line }
}

pub spec fn covers_none(batch: Batch, changes: Batch) -> Bool {
  every lift, change in changes { not batch.has(lift) or batch[lift].line < change.line }
}

// Rule 10: filling only adds to a message, and never takes it over `fill_to`.
pub spec fn is_filled_from(filled: Batch?, unfilled: Batch?, fill_to: Int) -> Bool {
  some(beginning) = unfilled else return filled is none
  filled is some(message)
    and (every lift, update in beginning { message.get(lift) == update })
    and message.size <= max(beginning.size, fill_to)
}

pub spec fn agrees(a: Update, b: Update) -> Bool { a.state == b.state and a.line == b.line }

pub fn closes(batch: Batch, lift: Lift) -> Bool { batch.get(lift)?.state is some(:closed) }

pub fn awaited_since(take batch: Batch, since: MonotonicTime) -> Batch {
  claim every lift: Lift {
    result.has(lift) == (old batch).has(lift)
      and (not result.has(lift) or agrees(result[lift], (old batch)[lift]))
  }

  for _, edit update in batch { update.since = since }
  batch
}

pub fn merge(edit older: Batch, newer: Batch) {
  claim every lift: Lift {
    if newer.has(lift) {
      older.has(lift) and agrees(older[lift], newer[lift])
    } else {
      older.get(lift) == (old older).get(lift)
    }
  }

  claim older.size <= (old older).size + newer.size

  for lift, update in newer { older[lift] = update.replacing(older.get(lift)) }
}
