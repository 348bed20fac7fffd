// What one sign has acknowledged, and what it's still owed.
import ./backlog { Backlog }
import ./batches { Batch, Display, Update, closes }
import ./lifts { Lift }

// A driver that's down holds the time since which its sign has been behind.
type Driver = down(MonotonicTime) | ready | busy

pub type Sign {
  driver: Driver,
  // What the present driver has acknowledged.
  pub readonly display: Display = Map(),
  // The last message, until it's acknowledged. It outlasts a driver that stops before that.
  in_flight: Batch = Map(),
  backlog: Backlog = Backlog.new(),
  pub readonly failures: Int = 0,
}

pub table Condition | words: Str {
  down              | "driver down"
  loading           | "loading"  // Its driver hasn't acknowledged every lift yet.
  behind            | "behind"
  up_to_date        | "up to date"
}

pub fn Sign.new(now: MonotonicTime) -> Sign { Sign { driver: :down(now) } }

// Queues changes that belong together.
pub fn Sign.hear(edit self, changes: Batch) { @backlog.add(changes) }

pub fn Sign.has_backlog(self) -> Bool { not @backlog.is_empty() }

// Returns the message to send now, if the driver is ready and there's anything to say.
pub fn Sign.send(edit self) -> Batch? {
  if @driver is not :ready { return none }
  @in_flight = try @backlog.take_next(@display)
  @driver = :busy
  @in_flight
}

pub fn Sign.acknowledge(edit self) {
  if @driver is not :busy { return }
  for lift, update in @in_flight { @display[lift] = update.state }
  @in_flight.clear()
  @driver = :ready
}

// Nobody knows what the sign shows from now on.
pub fn Sign.driver_stopped(edit self, now: MonotonicTime) {
  @driver = :down(@behind_since() else now)
  @display.clear()
  @failures += 1
}

// The current picture takes the place of all that was waiting, except for the closures. If none of
// those is over, it all makes one message.
pub fn Sign.driver_started(edit self, picture: Batch) {
  :down(since) = @driver else return
  current = Map.of_pairs(picture.map((lift, update) => (copy lift, Update { ..update, since })))
  var closures = current.filter((_, update) => update.state is :closed)
  for (lift, update) in @unacknowledged() {
    if update.state is :closed and not closes(current, lift) { closures[lift] = update }
  }

  @backlog = Backlog.new()
  @backlog.add(closures)
  @backlog.add(current)
  @in_flight.clear()
  @driver = :ready
}

fn Sign.unacknowledged(self) -> List<(Lift, Update)> {
  (copy @in_flight).into_list() + @backlog.updates()
}

// The lifts with a closure that the sign hasn't acknowledged, even if they've reopened.
pub fn Sign.owed_closures(self) -> Set<Lift> {
  Set.of(
    @unacknowledged().filter(((_, update)) => update.state is :closed).map(((lift, _)) => lift)
  )
}

// The part of the current picture that the sign doesn't show.
pub fn Sign.wrong_lifts(self, picture: Batch) -> Batch {
  picture.filter((lift, update) => @display.get(lift) != update.state)
}

// When the oldest change that the sign is still waiting for arrived.
pub fn Sign.behind_since(self) -> MonotonicTime? {
  if @driver is :down(since) { return since }
  @unacknowledged()
    .filter_map(((lift, update)) => {
      matters =
        update.state is :closed or @in_flight.has(lift) or @display.get(lift) != update.state
      if matters { update.since } else { none }
    })
    .min()
}

pub fn Sign.condition(self, picture: Batch) -> Condition {
  if @driver is :down(_) { return :down }
  if picture.any((lift, _) => not @display.has(lift)) { return :loading }
  is_settled = @driver is :ready and @owed_closures().is_empty()
  if is_settled and @wrong_lifts(picture).is_empty() { :up_to_date } else { :behind }
}
