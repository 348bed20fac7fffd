// What one sign has acknowledged, and what it's still owed.
part terms/signs, proofs/signs

import ./backlog { Backlog }
import ./batches {
  Batch, Display, Update, all_precede, any_says, covers_all, covers_none, has_new_closure,
  has_only_closures, is_as_new_as, is_from, is_latest_of, is_no_newer, says, says_closed,
}
import ./layouts { Layout }
import ./lifts { Lift, State }

// A driver that's down holds the time since which its sign has been behind.
type DriverState = down(MonotonicTime) | ready | busy

// A whole picture that the sign has yet to acknowledge. A new driver's waits in the backlog, as a
// group with these lifts.
pub type WholePicture = waiting(List<Lift>) | in_flight

pub type Sign {
  pub readonly layout: Layout,
  driver: DriverState,
  // What the present driver has acknowledged.
  pub readonly display: Display = Map(),
  // The last message, until it's acknowledged. It outlasts a driver that stops before that.
  in_flight: Batch = Map(),
  // The closures in that message that are owed. Any others just repeat what the sign shows.
  owed_in_flight: Batch = Map(),
  backlog: Backlog = Backlog.new(),
  pub readonly whole_picture: WholePicture? = none,
  // True from when a driver fails with a whole picture unanswered, until one is acknowledged. The
  // picture may be more than any driver can take, so meanwhile closures go alone.
  pub readonly has_failed_picture: Bool = false,
  // None before the present driver's first acknowledgment, and while a repaint is in flight.
  pub readonly repaint_due: MonotonicTime? = none,
  pub readonly failures: Int = 0,
  // The changes to the sign's own lifts, for each line of the feed that had any.
  pub readonly heard: ProofOnly<List<Batch>> = proof_only([]),
  // Every message that the sign has been sent, through any of its drivers.
  pub readonly sent: ProofOnly<List<Batch>> = proof_only([]),
}
  claim every method { identical(@layout, old @layout) }
  claim every method except [hear] { identical(@heard, old @heard) }
  claim every method except [send, repaint] { identical(@sent, old @sent) }
  claim every method except [acknowledge, driver_stopped] { identical(@display, old @display) }
  claim every method { @keeps_closures_of(old self) }
  // Only a lift's closing, or a new driver, makes a sign owed a closure.
  claim every method except [hear, driver_started] {
    every lift: Lift {
      if @is_owed_closure(lift) { (old self).is_owed_closure(lift) }
    }
  }
  claim if @driver is :ready { @in_flight.is_empty() }
  // Only a sign that asks for repaints has one planned, and a new driver begins with none.
  claim if @layout.repaint_after is none or @is_down() { @repaint_due is none }
  claim every method except [repaint, acknowledge, driver_stopped] {
    @repaint_due == old @repaint_due
  }
  claim if @whole_picture is some(:in_flight) { @driver is :busy }
  claim every method except [acknowledge, driver_stopped] {
    @has_failed_picture == old @has_failed_picture
  }
  claim every lift, closure in @owed_in_flight {
    closure.state is :closed and says(@in_flight, lift, closure.line, :closed)
  }
  // So each driver begins with a blank display.
  claim if @driver is :down(_) { @display.is_empty() }
  // All that it's sent, or may yet be, is a state that the feed gave on the line that it names.
  claim every message in @sent { is_from(message, @heard) }
  claim is_from(@in_flight, @heard)
  claim every lift: Lift, line: Int, state: State {
    if @backlog.has_update(lift, line, state) { any_says(@heard, lift, line, state) }
  }
  claim every message in @sent {
    is_no_newer(message, @in_flight) and @backlog.follows(message)
  }
  claim @backlog.follows(@in_flight)
  // A line's changes are waiting together, or have all been dealt with.
  claim @is_down() or every changes in @heard {
    @backlog.has_in_one_group(changes) or @has_caught_up_with(changes)
  }
  // Only a new driver is owed a closure that the sign has been sent before.
  claim @is_down() or @is_starting() or every message in @sent { @backlog.closes_after(message) }
  claim every changes in @heard { @layout.has_all(changes) }
  // Rule 9: a sign is never sent a lift that isn't on its list.
  claim every message in @sent { @layout.has_all(message) }
  // A sign is never sent an older state after a newer one.
  claim every later in 0..@sent.size {
    every earlier in 0..later { is_no_newer(@sent[earlier], @sent[later]) }
  }

pub table Condition | words: Str {
  down              | "driver down"
  loading           | "loading"  // Its driver hasn't acknowledged every lift yet.
  behind            | "behind"
  incomplete        | "incomplete"  // It has caught up, but a lift on its list has no state.
  up_to_date        | "up to date"
}

pub fn Sign.new(layout: Layout, now: MonotonicTime) -> Sign { Sign { layout, driver: :down(now) } }

// Queues changes to the sign's own lifts, which belong together.
pub fn Sign.hear(edit self, changes: Batch) {
  proved require all_precede(@heard, changes), @layout.has_all(changes)
  claim @has_queued(changes, old self)

  proof precedes_changes(@sent + [@in_flight], @heard, changes)
  @backlog.add(changes)
  proof hearing_keeps_caught_up(@heard, @backlog, old @backlog, @in_flight, @display, changes)
  @heard = proof_only(@heard + [changes])
}

pub fn Sign.has_backlog(self) -> Bool { not @backlog.is_empty() }

// Rule 13: true if the next message has the unsent closures, and nothing else.
fn Sign.sends_closures_alone(self) -> Bool { @has_failed_picture and @backlog.has_closure() }

// Returns the message to send now, if the driver is ready and there's anything to say.
pub fn Sign.send(edit self) -> Batch? {
  claim if result is some(message) {
    identical(@in_flight, message) and identical(@sent, old @sent + [message])
  } else {
    identical(@sent, old @sent)
  }

  claim every lift: Lift { @shows_at_last(lift) == (old self).shows_at_last(lift) }
  claim @is_down() == (old self).is_down()
  claim if result is not none {
    (old self).is_ready() and @is_busy() and @messages_left() <= (old self).messages_left()
  }

  claim if result is some(message) { @splits_no_line(message) }
  claim if result is some(message) and (old self).needs_closures_alone() {
    (old self).is_owed_all_of(message)
  }

  claim if (old self).is_ready() { (old self).is_filled_rightly(result) }

  claim if result is some(message) {
    every lift, update in message {
      @shows_at_last(lift) == update.state
        or (update.state is :closed and (old self).is_owed_closure(lift))
    }
  }

  // A ready driver is left idle only if the sign already shows all that it has to.
  claim if result is none and (old self).is_ready() {
    @driver is :ready and every lift: Lift {
      @display.get(lift) == @shows_at_last(lift) and not @is_owed_closure(lift)
    }
  }

  // A ready driver is sent every closure that it's owed. Unless that's the driver's first message,
  // it has a closure that the sign has never been sent.
  claim every lift: Lift {
    if (old self).is_owed_closure(lift) {
      @is_owed_closure(lift)
        and (old @driver is :down(_) | :busy
          or (result is some(message)
            and says_closed(message, lift)
            and ((old self).is_starting() or has_new_closure(message, old @sent))))
    }
  }

  if @driver is not :ready { return none }
  closures_alone = @sends_closures_alone()
  prove closures_alone == @needs_closures_alone()
  @owed_in_flight = @backlog.unsent_closures()
  next = @backlog.take_next(@display, @layout.fill_to, closures_alone)
  proof sending_splits_no_line(
    @heard,
    @backlog,
    old @backlog,
    next else Map(),
    @display,
    closures_alone,
  )
  @in_flight = try next
  if @whole_picture is some(:waiting(lifts)) and not @backlog.has_picture_of(lifts) {
    @whole_picture = :in_flight
  }

  @driver = :busy
  @sent = proof_only(@sent + [@in_flight])
  @in_flight
}

// A closure that's over has to be sent first, as the current picture doesn't have it. So do
// closures that go alone.
pub fn Sign.can_be_repainted(self) -> Bool {
  @driver is :ready and not @backlog.has_reopening() and not @sends_closures_alone()
}

// Returns the sign's whole part of the picture as its next message, in place of all that's waiting.
pub fn Sign.repaint(edit self, picture: Batch, now: MonotonicTime) -> Batch {
  proved require @can_be_repainted(), @has_heard_all_of(picture)
  proved require every lift: Lift { @shows_at_last(lift) == @should_show(lift, picture) }
  claim @is_repainted_by(result, picture)
  claim identical(@in_flight, result), identical(@sent, old @sent + [result])
  claim every lift: Lift { @shows_at_last(lift) == (old self).shows_at_last(lift) }
  claim @splits_no_line(result)
  claim every lift: Lift {
    if (old self).is_owed_closure(lift) {
      says_closed(result, lift) and ((old self).is_starting() or has_new_closure(result, old @sent))
    }
  }

  @in_flight = batches.awaited_since(@layout.part_of(picture), @behind_since() else now)
  prove is_latest_of(@in_flight, @heard)
  prove every lift: Lift { @in_flight.get(lift)?.state == @should_show(lift, picture) }
  owed = @backlog.unsent_closures()
  prove every lift, closure in owed {
    says_closed(@in_flight, lift) and closure.line <= @in_flight[lift].line
  }

  @owed_in_flight = @in_flight.filter((lift, _) => owed.has(lift))
  @backlog = Backlog.new()
  proof repainting_catches_up(@heard, @backlog, @in_flight, @display)
  @whole_picture = :in_flight
  @repaint_due = none
  @driver = :busy
  @sent = proof_only(@sent + [@in_flight])
  @in_flight
}

pub fn Sign.acknowledge(edit self, now: MonotonicTime) {
  // A message that went to an earlier driver can't be acknowledged.
  claim if old @driver is not :busy {
    @driver == old @driver and @display == old @display and @in_flight == old @in_flight
  }

  claim if old @driver is :busy {
    @driver is :ready
      and @messages_left() < (old self).messages_left()
      and every lift: Lift { @display.get(lift) == (old self).shows_next(lift) }
  }

  claim every lift: Lift { @shows_at_last(lift) == (old self).shows_at_last(lift) }

  claim @has_timed_repaint(old self, now)
  claim @has_failed_picture
    == (old @has_failed_picture and old @whole_picture is not some(:in_flight))

  if @driver is not :busy { return }
  for lift, update in @in_flight { @display[lift] = update.state }
  proof showing_keeps_caught_up(@heard, @backlog, @in_flight, old @display, @display)
  @in_flight.clear()
  @owed_in_flight.clear()
  @driver = :ready
  if @whole_picture is some(:in_flight) {
    @whole_picture = none
    @has_failed_picture = false
  }

  if @repaint_due is none and @layout.repaint_after is some(pause) { @repaint_due = now + pause }
}

// Nobody knows what the sign shows from now on.
pub fn Sign.driver_stopped(edit self, now: MonotonicTime) {
  claim @driver is :down(_)
  claim @has_failed_picture == (old @has_failed_picture or old @whole_picture is some(:in_flight))

  if @whole_picture.take() is some(:in_flight) { @has_failed_picture = true }
  @driver = :down(@behind_since() else now)
  @display.clear()
  @repaint_due = none
  @failures += 1
}

// The sign's part of the current picture takes the place of all that was waiting, except for the
// closures. If one of those is over, or the picture is failing, they go first, by themselves.
// Otherwise it all makes one message.
pub fn Sign.driver_started(edit self, picture: Batch) {
  proved require @has_heard_all_of(picture)
  claim if (old self).is_down() {
    @is_ready() and every lift: Lift { @shows_at_last(lift) == @should_show(lift, picture) }
  } else {
    identical(self, old self)
  }

  :down(since) = @driver else return
  current = batches.awaited_since(@layout.part_of(picture), since)
  prove is_latest_of(current, @heard)
  prove every changes in @heard { covers_all(current, changes) }
  @backlog = Backlog.of_picture(current, @owed_closures())
  @whole_picture = if current.is_empty() { none } else { :waiting(current.keys()) }
  @in_flight.clear()
  @owed_in_flight.clear()
  @driver = :ready
}

// The closures that the sign hasn't acknowledged, even of lifts that have reopened.
pub fn Sign.owed_closures(self) -> Batch {
  claim is_from(result, @heard), has_only_closures(result)
  claim every message in @sent { is_no_newer(message, result) }
  claim every lift: Lift { @is_owed_closure(lift) == result.has(lift) }

  var owed = @owed_in_flight
  batches.merge(edit owed, @backlog.unsent_closures())
  owed
}

// The current updates of the sign's own lifts that it doesn't show.
pub fn Sign.wrong_lifts(self, picture: Batch) -> Batch {
  picture.filter((lift, update) => @layout.has(lift) and @display.get(lift) != update.state)
}

// When the oldest change that the sign is still waiting for arrived.
pub fn Sign.behind_since(self) -> MonotonicTime? {
  if @driver is :down(since) { return since }
  unacknowledged = (copy @in_flight).into_list() + @backlog.updates()
  unacknowledged
    .filter_map(((lift, update)) => {
      matters =
        update.state is :closed or @in_flight.has(lift) or @display.get(lift) != update.state
      if matters { update.since } else { none }
    })
    .min()
}

pub fn Sign.condition(self, picture: Batch) -> Condition {
  claim (result is :up_to_date | :incomplete)
    == (@driver is :ready
      and (every lift, update in picture {
        not @layout.has(lift) or @display.get(lift) == update.state
      })
      and every lift: Lift { not @is_owed_closure(lift) })

  // Rule 9: a sign is never up to date while a lift on its list has no state.
  claim if result is :up_to_date | :incomplete {
    (result is :up_to_date) == @layout.is_complete_in(picture)
  }

  if @driver is :down(_) { return :down }
  if picture.any((lift, _) => @layout.has(lift) and not @display.has(lift)) { return :loading }
  is_settled = @driver is :ready and @owed_closures().is_empty()
  if not is_settled or not @wrong_lifts(picture).is_empty() { return :behind }
  if @layout.unreported(picture).is_empty() { :up_to_date } else { :incomplete }
}
