// What one sign has acknowledged, and what it's still owed.
part terms/signs, proofs/signs

import ./backlog { Backlog }
import ./batches {
  Batch, Display, Update, all_precede, any_says, covers_all, covers_none, has_new_closure,
  has_only_closures, is_as_new_as, is_from, is_latest_of, is_no_newer, says, says_closed,
}
import ./layouts { Layout }
import ./lifts { Lift, State }

// A message that a driver has yet to answer.
type InFlight {
  message: Batch,
  // The closures in it that are owed. Any others just repeat what the sign shows.
  owed: Batch,
  // True of a repaint, and of a new driver's picture.
  is_whole_picture: Bool,
}
  claim every lift, closure in @owed {
    closure.state is :closed and says(@message, lift, closure.line, :closed)
  }

type DriverState =
  // Of a message that the last driver left unanswered, only the closures that were owed are kept.
  | down(behind_since: MonotonicTime, owed: Batch)
  | ready
  | busy(InFlight)

// What the sign has been sent and hasn't acknowledged.
fn DriverState.in_flight(self) -> Batch {
  match self {
    :down(_, owed) => owed
    :ready => Map()
    :busy(unanswered) => unanswered.message
  }
}

// Of that, the closures that are owed.
fn DriverState.owed_in_flight(self) -> Batch {
  match self {
    :down(_, owed) => owed
    :ready => Map()
    :busy(unanswered) => unanswered.owed
  }
}

pub type Sign {
  pub readonly layout: Layout,
  driver: DriverState,
  // What the present driver has acknowledged.
  pub readonly display: Display = Map(),
  backlog: Backlog = Backlog.new(),
  // The lifts of a new driver's picture, for as long as that's waiting in the backlog.
  unsent_picture: List<Lift>? = none,
  // True from when a driver fails with a whole picture unanswered, until one is acknowledged. The
  // picture may be more than any driver can take, so meanwhile closures go alone.
  pub readonly has_failed_picture: Bool = false,
  // None before the present driver's first acknowledgment, and while a repaint is in flight.
  pub readonly repaint_due: MonotonicTime? = none,
  pub readonly failures: Int = 0,
  // The changes to the sign's own lifts, for each line of the feed that had any.
  pub readonly heard: ProofOnly<List<Batch>> = proof_only([]),
  // Every message that the sign has been sent, through any of its drivers.
  pub readonly sent: ProofOnly<List<Batch>> = proof_only([]),
}
  claim every method { identical(@layout, old @layout) }
  claim every method except [hear] { identical(@heard, old @heard) }
  claim every method except [send, repaint] { identical(@sent, old @sent) }
  claim every method except [acknowledge, driver_stopped] { identical(@display, old @display) }
  claim every method { @keeps_closures_of(old self) }
  // Only a lift's closing, or a new driver, makes a sign owed a closure.
  claim every method except [hear, driver_started] {
    every lift: Lift {
      if @is_owed_closure(lift) { (old self).is_owed_closure(lift) }
    }
  }
  // Only a sign that asks for repaints has one planned, and a new driver begins with none.
  claim if @layout.repaint_after is none or @is_down() { @repaint_due is none }
  claim every method except [repaint, acknowledge, driver_stopped] {
    @repaint_due == old @repaint_due
  }
  claim every method except [acknowledge, driver_stopped] {
    @has_failed_picture == old @has_failed_picture
  }
  claim if @driver is :down(_, owed) { has_only_closures(owed) }
  // So each driver begins with a blank display.
  claim if @driver is :down(..) { @display.is_empty() }
  // All that it's sent, or may yet be, is a state that the feed gave on the line that it names.
  claim every message in @sent { is_from(message, @heard) }
  claim is_from(@driver.in_flight(), @heard)
  claim every lift: Lift, line: Int, state: State {
    if @backlog.has_update(lift, line, state) { any_says(@heard, lift, line, state) }
  }
  claim every message in @sent {
    is_no_newer(message, @driver.in_flight()) and @backlog.follows(message)
  }
  claim @backlog.follows(@driver.in_flight())
  // A line's changes are waiting together, or have all been dealt with.
  claim @is_down() or every changes in @heard {
    @backlog.has_in_one_group(changes) or @has_caught_up_with(changes)
  }
  // Only a new driver is owed a closure that the sign has been sent before.
  claim @is_down() or @is_starting() or every message in @sent { @backlog.closes_after(message) }
  claim every changes in @heard { @layout.has_all(changes) }
  // Rule 9: a sign is never sent a lift that isn't on its list.
  claim every message in @sent { @layout.has_all(message) }
  // A sign is never sent an older state after a newer one.
  claim every later in 0..@sent.size {
    every earlier in 0..later { is_no_newer(@sent[earlier], @sent[later]) }
  }

pub table Condition | words: Str {
  down              | "driver down"
  loading           | "loading"  // Its driver hasn't acknowledged every lift yet.
  behind            | "behind"
  incomplete        | "incomplete"  // It has caught up, but a lift on its list has no state.
  up_to_date        | "up to date"
}

pub fn Sign.new(layout: Layout, now: MonotonicTime) -> Sign {
  Sign { layout, driver: :down(now, Map()) }
}

// Queues changes to the sign's own lifts, which belong together.
pub fn Sign.hear(edit self, changes: Batch) {
  proved require all_precede(@heard, changes), @layout.has_all(changes)
  claim @has_queued(changes, old self)

  proof precedes_changes(@sent + [@driver.in_flight()], @heard, changes)
  @backlog.add(changes)
  proof hearing_keeps_caught_up(
    @heard,
    @backlog,
    old @backlog,
    @driver.in_flight(),
    @display,
    changes,
  )
  @heard = proof_only(@heard + [changes])
}

pub fn Sign.has_backlog(self) -> Bool { not @backlog.is_empty() }

// Rule 12: true if the next message has the unsent closures, and nothing else.
fn Sign.sends_closures_alone(self) -> Bool { @has_failed_picture and @backlog.has_closure() }

// Returns the message to send now, if the driver is ready and there's anything to say.
pub fn Sign.send(edit self) -> Batch? {
  claim if result is some(message) {
    identical(@driver.in_flight(), message) and identical(@sent, old @sent + [message])
  } else {
    identical(@sent, old @sent)
  }

  claim every lift: Lift { @shows_at_last(lift) == (old self).shows_at_last(lift) }
  claim @is_down() == (old self).is_down()
  claim if result is not none {
    (old self).is_ready() and @is_busy() and @messages_left() <= (old self).messages_left()
  }

  claim if result is some(message) { @splits_no_line(message) }
  claim if result is some(message) and (old self).needs_closures_alone() {
    (old self).is_owed_all_of(message)
  }

  claim if (old self).is_ready() { (old self).is_filled_rightly(result) }

  claim if result is some(message) {
    every lift, update in message {
      @shows_at_last(lift) == update.state
        or (update.state is :closed and (old self).is_owed_closure(lift))
    }
  }

  // A ready driver is left idle only if the sign already shows all that it has to.
  claim if result is none and (old self).is_ready() {
    @driver is :ready and every lift: Lift {
      @display.get(lift) == @shows_at_last(lift) and not @is_owed_closure(lift)
    }
  }

  // A ready driver is sent every closure that it's owed. Unless that's the driver's first message,
  // it has a closure that the sign has never been sent.
  claim every lift: Lift {
    if (old self).is_owed_closure(lift) {
      @is_owed_closure(lift)
        and (not (old self).is_ready()
          or (result is some(message)
            and says_closed(message, lift)
            and ((old self).is_starting() or has_new_closure(message, old @sent))))
    }
  }

  if @driver is not :ready { return none }
  closures_alone = @sends_closures_alone()
  prove closures_alone == @needs_closures_alone()
  owed = @backlog.unsent_closures()
  next = @backlog.take_next(@display, @layout.fill_to, closures_alone)
  proof sending_splits_no_line(
    @heard,
    @backlog,
    old @backlog,
    next else Map(),
    @display,
    closures_alone,
  )
  message = try next

  // A new driver's picture may take more than one message, as closures can go ahead of it. So the
  // one that counts as the picture is the first to leave none of it waiting.
  is_whole_picture = @unsent_picture is some(lifts) and not @backlog.has_unsent_picture(lifts)
  if is_whole_picture { @unsent_picture = none }

  @driver = :busy(InFlight { message, owed, is_whole_picture })
  @sent = proof_only(@sent + [message])
  message
}

// A closure that's over has to be sent first, as the current picture doesn't have it. So do
// closures that go alone.
pub fn Sign.can_be_repainted(self) -> Bool {
  @driver is :ready and not @backlog.has_reopening() and not @sends_closures_alone()
}

// Returns the sign's whole part of the picture as its next message, in place of all that's waiting.
pub fn Sign.repaint(edit self, picture: Batch, now: MonotonicTime) -> Batch {
  proved require @can_be_repainted(), @has_heard_all_of(picture)
  proved require every lift: Lift { @shows_at_last(lift) == @should_show(lift, picture) }
  claim @is_repainted_by(result, picture)
  claim identical(@driver.in_flight(), result), identical(@sent, old @sent + [result])
  claim every lift: Lift { @shows_at_last(lift) == (old self).shows_at_last(lift) }
  claim @splits_no_line(result)
  claim every lift: Lift {
    if (old self).is_owed_closure(lift) {
      says_closed(result, lift) and ((old self).is_starting() or has_new_closure(result, old @sent))
    }
  }

  message = batches.awaited_since(@layout.part_of(picture), @behind_since() else now)
  prove is_latest_of(message, @heard)
  prove every lift: Lift { message.get(lift)?.state == @should_show(lift, picture) }
  unsent = @backlog.unsent_closures()
  prove every lift, closure in unsent {
    says_closed(message, lift) and closure.line <= message[lift].line
  }

  owed = message.filter((lift, _) => unsent.has(lift))
  @backlog = Backlog.new()
  proof repainting_catches_up(@heard, @backlog, message, @display)
  @unsent_picture = none
  @repaint_due = none
  @driver = :busy(InFlight { message, owed, is_whole_picture: true })
  @sent = proof_only(@sent + [message])
  message
}

// True if the driver has yet to answer a message that counts as a whole picture.
pub fn Sign.has_picture_in_flight(self) -> Bool {
  @driver is :busy(in_flight) and in_flight.is_whole_picture
}

pub fn Sign.acknowledge(edit self, now: MonotonicTime) {
  // A message that went to an earlier driver can't be acknowledged.
  claim if not (old self).is_busy() { identical(@driver, old @driver) and @display == old @display }

  claim if (old self).is_busy() {
    @driver is :ready
      and @messages_left() < (old self).messages_left()
      and every lift: Lift { @display.get(lift) == (old self).shows_next(lift) }
  }

  claim every lift: Lift { @shows_at_last(lift) == (old self).shows_at_last(lift) }

  claim @has_timed_repaint(old self, now)
  claim @has_failed_picture == (old @has_failed_picture and not (old self).has_picture_in_flight())

  :busy(answered) = @driver else return
  for lift, update in answered.message { @display[lift] = update.state }
  proof showing_keeps_caught_up(@heard, @backlog, answered.message, old @display, @display)
  if answered.is_whole_picture { @has_failed_picture = false }
  @driver = :ready
  if @repaint_due is none and @layout.repaint_after is some(pause) { @repaint_due = now + pause }
}

// Nobody knows what the sign shows from now on.
pub fn Sign.driver_stopped(edit self, now: MonotonicTime) {
  claim @driver is :down(..)
  claim @has_failed_picture == (old @has_failed_picture or (old self).has_picture_in_flight())

  if @has_picture_in_flight() { @has_failed_picture = true }
  @driver = :down(@behind_since() else now, @driver.owed_in_flight())
  @unsent_picture = none
  @display.clear()
  @repaint_due = none
  @failures += 1
}

// The sign's part of the current picture takes the place of all that was waiting, except for the
// closures. If one of those is over, or the picture is failing, they go first, by themselves.
// Otherwise it all makes one message.
pub fn Sign.driver_started(edit self, picture: Batch) {
  proved require @has_heard_all_of(picture)
  claim if (old self).is_down() {
    @is_ready() and every lift: Lift { @shows_at_last(lift) == @should_show(lift, picture) }
  } else {
    identical(self, old self)
  }

  :down(since, _) = @driver else return
  current = batches.awaited_since(@layout.part_of(picture), since)
  prove is_latest_of(current, @heard)
  prove every changes in @heard { covers_all(current, changes) }
  @backlog = Backlog.of_picture(current, @owed_closures())
  @unsent_picture = if current.is_empty() { none } else { current.keys() }
  @driver = :ready
}

// The closures that the sign hasn't acknowledged, even of lifts that have reopened.
pub fn Sign.owed_closures(self) -> Batch {
  claim is_from(result, @heard), has_only_closures(result)
  claim every message in @sent { is_no_newer(message, result) }
  claim every lift: Lift { @is_owed_closure(lift) == result.has(lift) }

  var owed = @driver.owed_in_flight()
  batches.merge(edit owed, @backlog.unsent_closures())
  owed
}

// The current updates of the sign's own lifts that it doesn't show.
pub fn Sign.wrong_lifts(self, picture: Batch) -> Batch {
  picture.filter((lift, update) => @layout.has(lift) and @display.get(lift) != update.state)
}

// When the oldest change that the sign is still waiting for arrived.
pub fn Sign.behind_since(self) -> MonotonicTime? {
  if @driver is :down(since, _) { return since }
  in_flight = @driver.in_flight()
  waiting = @backlog.updates().filter_map(((lift, update)) => {
    matters = update.state is :closed or in_flight.has(lift) or @display.get(lift) != update.state
    if matters { update.since } else { none }
  })

  (in_flight.map((_, update) => update.since) + waiting).min()
}

pub fn Sign.condition(self, picture: Batch) -> Condition {
  claim (result is :up_to_date | :incomplete)
    == (@driver is :ready
      and (every lift, update in picture {
        not @layout.has(lift) or @display.get(lift) == update.state
      })
      and every lift: Lift { not @is_owed_closure(lift) })

  // Rule 9: a sign is never up to date while a lift on its list has no state.
  claim if result is :up_to_date | :incomplete {
    (result is :up_to_date) == @layout.is_complete_in(picture)
  }

  if @driver is :down(..) { return :down }
  if picture.any((lift, _) => @layout.has(lift) and not @display.has(lift)) { return :loading }
  is_settled = @driver is :ready and @owed_closures().is_empty()
  if not is_settled or not @wrong_lifts(picture).is_empty() { return :behind }
  if @layout.unreported(picture).is_empty() { :up_to_date } else { :incomplete }
}
