// The current state of every lift, and the signs that follow it.
import ./batches { Batch, Update, says_closed }
import ./lifts { Lift, Report }
import ./signs { Sign }

pub type Resort {
  // The latest update of each lift.
  pub readonly picture: Batch = Map(),
  pub readonly signs: List<Sign>,
  pub readonly feed: FeedProgress = FeedProgress {},
}
  claim @feed.lines >= 0 and every _, update in @picture { 0 <= update.line <= @feed.lines }
  claim every sign in @signs {
    every lift: Lift { sign.is_no_newer_than(lift, @picture.get(lift)?.line else 0) }
  }

pub data FeedProgress {
  lines: Int = 0,
  rejected_lines: Int = 0,
  last_line_at: MonotonicTime? = none,
  has_ended: Bool = false,
}

// A sign's position in the list.
pub type SignId = Size

pub fn Resort.new(sign_count: Size, now: MonotonicTime) -> Resort {
  Resort { signs: List.filled(sign_count, Sign.new(now)) }
}

// Takes in the reports of the feed's next line.
pub fn Resort.hear(edit self, reports: Map<Lift, Report>, now: MonotonicTime) {
  // When a lift closes, every sign is owed that closure.
  claim every lift, report in reports {
    if report is :state(:closed) and not says_closed(old @picture, lift) {
      every sign in @signs { sign.is_owed_closure(lift) }
    }
  }

  @feed.lines += 1
  @feed.last_line_at = now
  changes = changes_in(reports, @picture, @feed.lines, now)
  if changes.is_empty() { return }
  for lift, update in changes { @picture[lift] = update }
  for edit sign in @signs { sign.hear(changes) }
}

fn changes_in(reports: Map<Lift, Report>, picture: Batch, line: Int, now: MonotonicTime) -> Batch {
  claim every _, update in result { update.line == line }
  claim every lift, report in reports {
    if report is :state(:closed) and not says_closed(picture, lift) { says_closed(result, lift) }
  }

  var changes = Map<Lift, Update>()
  for lift, report in reports {
    state = lifts.change(picture.get(lift)?.state, report) else continue
    changes[lift] = Update { state, line, since: now }
  }

  changes
}

// Counts a line that couldn't be read, and returns its number.
pub fn Resort.reject_line(edit self, now: MonotonicTime) -> Int {
  @feed.lines += 1
  @feed.rejected_lines += 1
  @feed.last_line_at = now
  @feed.lines
}

pub fn Resort.end_feed(edit self) { @feed.has_ended = true }

pub fn Resort.send(edit self, sign: SignId) -> Batch? { @signs[sign].send() }

pub fn Resort.acknowledge(edit self, sign: SignId) { @signs[sign].acknowledge() }

pub fn Resort.driver_started(edit self, sign: SignId) { @signs[sign].driver_started(@picture) }

pub fn Resort.driver_stopped(edit self, sign: SignId, now: MonotonicTime) {
  @signs[sign].driver_stopped(now)
}

pub fn Resort.has_backlog(self, sign: SignId) -> Bool { @signs[sign].has_backlog() }

pub fn Resort.progress(self) -> FeedProgress { @feed }

pub fn Resort.snapshot(self) -> Resort { self }
