// Updates, and sets of them that travel together.
import ./lifts { Lift, State }

pub data Update {
  state: State,
  // The number of the feed's line that gave this state. A higher one is newer.
  line: Int,
  // When the oldest change that this update stands for arrived.
  since: MonotonicTime,
}

// At most one update for each lift.
pub type Batch = Map<Lift, Update>

// What a sign has acknowledged.
pub type Display = Map<Lift, State>

// A sign that never got the older update has been waiting since that one arrived.
pub fn Update.replacing(self, older: Update?) -> Update {
  Update { ..self, since: older?.since else @since }
}

pub spec fn says_closed(batch: Batch, lift: Lift) -> Bool {
  batch.has(lift) and batch[lift].state == State.closed
}

pub spec fn says_any_closed(batch: Batch) -> Bool {
  any _, update in batch { update.state == State.closed }
}

pub spec fn agrees(a: Update, b: Update) -> Bool { a.state == b.state and a.line == b.line }

pub fn closes(batch: Batch, lift: Lift) -> Bool { batch.get(lift)?.state is some(:closed) }

pub fn has_closure(batch: Batch) -> Bool { batch.any((_, update) => update.state is :closed) }

pub fn closures(batch: Batch) -> Batch { batch.filter((_, update) => update.state is :closed) }

pub fn overlaps(a: Batch, b: Batch) -> Bool { a.any((lift, _) => b.has(lift)) }

pub fn awaited_since(take batch: Batch, since: MonotonicTime) -> Batch {
  claim every lift: Lift {
    result.has(lift) == (old batch).has(lift)
      and (not result.has(lift) or agrees(result[lift], (old batch)[lift]))
  }

  for _, edit update in batch { update.since = since }
  batch
}

pub fn merge(edit older: Batch, newer: Batch) {
  claim every lift: Lift {
    if newer.has(lift) {
      older.has(lift) and agrees(older[lift], newer[lift])
    } else {
      older.get(lift) == (old older).get(lift)
    }
  }

  for lift, update in newer { older[lift] = update.replacing(older.get(lift)) }
}
