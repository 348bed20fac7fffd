// What one sign has acknowledged, and what it's still owed.
import ./backlog { Backlog }
import ./batches { Batch, Display, Update, says_any_closed, says_closed }
import ./lifts { Lift }

// A driver that's down holds the time since which its sign has been behind. One that's `starting`
// is ready for its first message, which has closures and is already in `in_flight`.
type Driver = down(MonotonicTime) | starting | ready | busy

pub type Sign {
  driver: Driver,
  // What the present driver has acknowledged.
  pub readonly display: Display = Map(),
  // The last message, until it's acknowledged. It outlasts a driver that stops before that.
  in_flight: Batch = Map(),
  backlog: Backlog = Backlog.new(),
  pub readonly failures: Int = 0,
  // Every message that the sign has been sent, through any of its drivers.
  pub readonly sent: ProofOnly<List<Batch>> = proof_only([]),
}
  claim if @driver is :ready { @in_flight.is_empty() }
  // So each driver begins with a blank display.
  claim if @driver is :down(_) { @display.is_empty() }
  claim every message in @sent {
    every lift, update in message {
      every line: Int {
        if @holds(lift, line) { line >= update.line }
      }
    }
  }
  // A sign is never sent an older state after a newer one.
  claim every later in 0..@sent.size {
    every earlier in 0..later {
      every lift, update in @sent[later] {
        if @sent[earlier].has(lift) { @sent[earlier][lift].line <= update.line }
      }
    }
  }

pub table Condition | words: Str {
  down              | "driver down"
  loading           | "loading"  // Its driver hasn't acknowledged every lift yet.
  behind            | "behind"
  up_to_date        | "up to date"
}

// An update of this lift from this line may yet be sent, or sent again.
spec fn Sign.holds(self, lift: Lift, line: Int) -> Bool {
  @in_flight.get(lift)?.line == line or @backlog.holds(lift, line)
}

// Nothing about this lift that the sign has been sent, or may yet be, is from a later line.
pub spec fn Sign.is_no_newer_than(self, lift: Lift, limit: Int) -> Bool {
  (every line: Int {
    if @holds(lift, line) { line <= limit }
  })
    and every message in @sent {
      if message.has(lift) { message[lift].line <= limit }
    }
}

// The lift has closed, and the sign has yet to acknowledge that.
pub spec fn Sign.is_owed_closure(self, lift: Lift) -> Bool {
  says_closed(@in_flight, lift) or @backlog.owes_closure(lift)
}

pub fn Sign.new(now: MonotonicTime) -> Sign { Sign { driver: :down(now) } }

// Queues changes that belong together.
pub fn Sign.hear(edit self, changes: Batch) {
  proved require every lift, update in changes { @is_no_newer_than(lift, update.line) }
  claim every lift: Lift {
    if says_closed(changes, lift) or (old self).is_owed_closure(lift) { @is_owed_closure(lift) }
  }

  claim @display == old @display

  @backlog.add(changes)
}

pub fn Sign.has_backlog(self) -> Bool { @driver is :starting or not @backlog.is_empty() }

// Returns the message to send now, if the driver is ready and there's anything to say.
pub fn Sign.send(edit self) -> Batch? {
  claim @display == old @display
  claim if result is some(message) { @in_flight == message and @sent == old @sent + [message] }

  // While a closure is owed, a ready driver is sent a closure.
  claim every lift: Lift {
    if (old self).is_owed_closure(lift) {
      @is_owed_closure(lift)
        and (old @driver is not :ready or (result is some(message) and says_any_closed(message)))
    }
  }

  match @driver {
    :down(_) | :busy => return none
    :starting => {}
    :ready => @in_flight = try @backlog.take_next(@display)
  }

  @driver = :busy
  @sent = proof_only(@sent + [@in_flight])
  @in_flight
}

pub fn Sign.acknowledge(edit self) {
  // A message that went to an earlier driver can't be acknowledged.
  claim if old @driver is not :busy {
    @driver == old @driver and @display == old @display and @in_flight == old @in_flight
  }

  claim every lift, state in @display {
    (old @display).get(lift) == state or (old @in_flight).get(lift)?.state == state
  }

  // A closure stops being owed only when the sign shows it.
  claim every lift: Lift {
    if (old self).is_owed_closure(lift) {
      @is_owed_closure(lift)
        or (says_closed(old @in_flight, lift) and @display.get(lift) is some(:closed))
    }
  }

  if @driver is not :busy { return }
  for lift, update in @in_flight { @display[lift] = update.state }
  @in_flight.clear()
  @driver = :ready
}

// Nobody knows what the sign shows from now on.
pub fn Sign.driver_stopped(edit self, now: MonotonicTime) {
  claim @driver is :down(_)
  claim every lift: Lift {
    if (old self).is_owed_closure(lift) { @is_owed_closure(lift) }
  }

  @driver = :down(@behind_since() else now)
  @display.clear()
  @failures += 1
}

// The current picture takes the place of all that was waiting, except for the closures. If none of
// those is over, it all makes one message.
pub fn Sign.driver_started(edit self, picture: Batch) {
  proved require every lift, update in picture { @is_no_newer_than(lift, update.line) }
  claim every lift: Lift {
    if (old self).is_owed_closure(lift) { @is_owed_closure(lift) }
  }

  claim @display == old @display

  :down(since) = @driver else return
  current = batches.awaited_since(picture, since)
  var closures = @owed_closures()
  batches.merge(edit closures, batches.closures(current))

  if not closures.is_empty() and closures.all((lift, _) => batches.closes(current, lift)) {
    batches.merge(edit closures, current)
    @backlog = Backlog.new()
  } else {
    // The picture's closures have gone by the time that it's sent, so they don't make it urgent.
    @backlog = Backlog.of_routine(current)
  }

  @driver = if closures.is_empty() { :ready } else { :starting }
  @in_flight = closures
}

// The closures that the sign hasn't acknowledged, even of lifts that have reopened.
pub fn Sign.owed_closures(self) -> Batch {
  claim every lift, update in result { @holds(lift, update.line) }
  claim every lift: Lift {
    if @is_owed_closure(lift) { says_closed(result, lift) }
  }

  var owed = batches.closures(@in_flight)
  batches.merge(edit owed, @backlog.closures())
  owed
}

// The part of the current picture that the sign doesn't show.
pub fn Sign.wrong_lifts(self, picture: Batch) -> Batch {
  picture.filter((lift, update) => @display.get(lift) != update.state)
}

// When the oldest change that the sign is still waiting for arrived.
pub fn Sign.behind_since(self) -> MonotonicTime? {
  if @driver is :down(since) { return since }
  unacknowledged = (copy @in_flight).into_list() + @backlog.updates()
  unacknowledged
    .filter_map(((lift, update)) => {
      matters =
        update.state is :closed or @in_flight.has(lift) or @display.get(lift) != update.state
      if matters { update.since } else { none }
    })
    .min()
}

pub fn Sign.condition(self, picture: Batch) -> Condition {
  claim if result is :up_to_date {
    @driver is :ready
      and (every lift, update in picture { @display.get(lift) == update.state })
      and every lift: Lift { not @is_owed_closure(lift) }
  }

  if @driver is :down(_) { return :down }
  if picture.any((lift, _) => not @display.has(lift)) { return :loading }
  is_settled = @driver is :ready and @owed_closures().is_empty()
  if is_settled and @wrong_lifts(picture).is_empty() { :up_to_date } else { :behind }
}
