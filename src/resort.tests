// Plays feeds and drivers against a Resort. An observer keeps the feed's whole history, and judges
// each message by the rules in NOTES.md.
import random
import ./helpers { at }
import ./lifts { State }
import ./status

// With few lifts and states, lines often overlap and changes often cancel out.
type Name = a | b | c | d

table Said | report: Report {
  open     | :state(:open(none))
  short    | :state(:open(1))
  long     | :wait(2)
  far_off  | :wait(6)
  hold     | :state(:hold)
  closed   | :state(:closed)
}

type Which = Int where 0 <= it <= 1
type Step = line(List<(Name, Said)>) | send(Which) | acknowledge(Which) | stop(Which) | start(Which)

fn reports_of(said: [(Name, Said)]) -> Map<Lift, Report> {
  Map.of(said, ((name, what)) => (copy name.name, what.report))
}

// What the observer knows about one sign.
data Watched {
  // The lifts that it shows.
  lifts: Set<Lift>,
  has_list: Bool,
  fill_to: Int,
  repaint_after: Duration?,
  // The acknowledgment that the next repaint is timed from.
  timed_from: MonotonicTime? = none,
  is_running: Bool = false,
  is_first_message: Bool = false,
  in_flight: Batch? = none,
  display: Map<Lift, State> = Map(),
  newest_sent: Map<Lift, Int> = Map(),
  // The lifts that have closed since the sign was last sent "closed" for them.
  untold: Set<Lift> = Set(),
  // The lifts that the message in flight took from `untold`.
  being_told: Set<Lift> = Set(),
  // The lifts of the present driver's first picture, until that has been sent.
  unsent_picture: Set<Lift> = Set(),
  is_picture_in_flight: Bool = false,
  has_failed_picture: Bool = false,
}

data Observer {
  resort: Resort,
  // The state of every lift after each line, beginning with line 0.
  history: List<Map<Lift, State>> = [Map()],
  signs: List<Watched>,
}

// A sign's settings. It has no list if `listed` is empty.
data Settings { listed: List<Name> = [], fill_to: Room = 1, repaint_seconds: Pause? = none }
type Room = Int where 1 <= it <= 4
type Pause = Int where 1 <= it <= 8  // Each line takes a second.

fn Observer.new(settings: [Settings]) -> Observer {
  signs = settings.map(sign => {
    has_list = not sign.listed.is_empty()
    lifts =
      Name.all.filter(name => not has_list or sign.listed.has(name)).map(name => copy name.name)
    repaint_after = sign.repaint_seconds.map(seconds => 1s * seconds)
    Watched { lifts: Set.of(lifts), has_list, fill_to: sign.fill_to, repaint_after }
  })

  layouts = signs.map(sign => {
    Layout {
      lifts: if sign.has_list { sign.lifts } else { none },
      fill_to: sign.fill_to,
      repaint_after: sign.repaint_after,
    }
  })

  Observer { resort: Resort.new(layouts, at(0)), signs }
}

fn Observer.truth(self) -> Map<Lift, State> { @history[@history.size - 1] }

fn Observer.truth_for(self, sign: Watched) -> Map<Lift, State> {
  @truth().filter((lift, _) => sign.lifts.has(lift))
}

fn Observer.line(edit self, said: [(Name, Said)]) {
  reports = reports_of(said)
  var next = @truth()
  for lift, report in reports {
    was = copy next.get(lift)
    match (report, was) {
      (:wait(minutes), some(:open(_))) => next[lift] = :open(minutes)
      (:wait(_), _) | (:state(:open(none)), some(:open(_))) => {}
      (:state(state), _) => next[lift] = state
    }

    if report is :state(:closed) and was != State.closed {
      for edit sign in @signs {
        if sign.lifts.has(lift) { sign.untold.add(lift) }
      }
    }
  }

  unlisted = next.keys().filter(lift => {
    not @truth().has(lift) and @signs.all(sign => not sign.lifts.has(lift))
  })

  expect @resort.hear(reports, at(@history.size)) == unlisted
  @history.push(next)
}

fn Watched.repaint_due(self) -> MonotonicTime? { (try @timed_from) + (try @repaint_after) }

fn Watched.needs_closures_alone(self) -> Bool { @has_failed_picture and not @untold.is_empty() }

// True if the message is the present driver's first picture, or leaves nothing of that to send.
fn Observer.is_first_picture(self, which: Which, message: Batch) -> Bool {
  sign = @signs[which]
  picture = sign.unsent_picture
  if picture.is_empty() { return false }
  if message.any((lift, update) => picture.has(lift) and update.state is not :closed) {
    expect picture.all(lift => message.has(lift))
    return true
  }

  if picture.all(lift => @truth()[lift] is :closed) { return true }

  // If every lift closes, it depends on the ties whether their reopenings follow as one picture.
  picture.all(lift => message.has(lift)) and @resort.signs[which].has_picture_in_flight()
}

fn Observer.send(edit self, which: Which) {
  now = at(@history.size)
  is_ready = @signs[which].is_running and @signs[which].in_flight is none
  is_repaint = @signs[which].repaint_due() is some(due)
    and due <= now
    and not @signs[which].needs_closures_alone()
    and @signs[which].untold.all(lift => @truth().get(lift) == State.closed)
  was_behind_since = @resort.signs[which].behind_since()
  message = @resort.send(which, now) else {
    // Rules 1 and 6: a driver is left idle only when there's nothing to tell it.
    if is_ready {
      expect not is_repaint
      expect @signs[which].untold.is_empty() and @signs[which].display == @truth_for(@signs[which])
    }

    return
  }

  expect is_ready and not message.is_empty()
  @judge(@signs[which], message)
  if is_repaint {
    expect helpers.states_in(message) == @truth_for(@signs[which])  // Rule 11
    expect @resort.signs[which].behind_since() == (was_behind_since else now)
    expect not @resort.has_backlog(which)
  }

  is_picture = is_repaint or @is_first_picture(which, message)
  edit sign = @signs[which]
  sign.is_picture_in_flight = is_picture
  if is_picture { sign.unsent_picture.clear() }
  if is_repaint { sign.timed_from = none }
  for lift, update in message { sign.newest_sent[lift] = update.line }

  sign.being_told = replace(edit sign.untold, Set())
  sign.in_flight = message
  sign.is_first_message = false
}

fn Observer.judge(self, sign: Watched, message: Batch) {
  // Rule 2. Repeating a closure that was sent before doesn't count, except to a new driver.
  has_new_closure = message.any((lift, update) => {
    update.state is :closed
      and (sign.is_first_message or update.line > (sign.newest_sent.get(lift) else 0))
  })

  expect sign.untold.is_empty() or has_new_closure
  expect sign.untold.all(lift => batches.closes(message, lift))
  if sign.needs_closures_alone() { expect Set.of(message.keys()) == sign.untold }  // Rule 12

  var after = sign.display
  for lift, update in message {
    expect sign.lifts.has(lift)  // Rule 9
    expect @history[update.line].get(lift) == update.state
    expect update.line >= (sign.newest_sent.get(lift) else 0)  // Rule 3

    // Rule 8: only a closure may have been overtaken.
    expect update.state is :closed or @truth().get(lift) == update.state
    after[lift] = update.state
  }

  // Rule 4, and its exceptions: if the message has caught up with a line for one lift that the
  // line changed, the sign then shows the others as they were at that line or later.
  // Closures may go ahead, but only if one of them is over or the picture is failing.
  has_reopening = message.any((lift, update) => @truth().get(lift) != update.state)
  may_go_ahead = has_reopening or sign.needs_closures_alone()
  binding = message.filter((_, update) => not may_go_ahead or update.state is not :closed)
  for line in 1..@history.size {
    changed = @history[line]
      .filter((lift, state) => sign.lifts.has(lift) and @history[line - 1].get(lift) != state)
      .keys()
    if changed.any(lift => (binding.get(lift)?.line else 0) >= line) {
      expect changed.all(lift => @history[line..].any(past => past.get(lift) == after.get(lift)))
    }
  }
}

fn Observer.acknowledge(edit self, which: Which) {
  @resort.acknowledge(which, at(@history.size))
  edit sign = @signs[which]
  message = sign.in_flight.take() else return
  for lift, update in message { sign.display[lift] = update.state }
  sign.being_told.clear()
  if sign.is_picture_in_flight { sign.has_failed_picture = false }
  if sign.timed_from is none { sign.timed_from = at(@history.size) }
}

fn Observer.stop(edit self, which: Which) {
  @resort.driver_stopped(which, at(@history.size))
  edit sign = @signs[which]
  if sign.in_flight is not none and sign.is_picture_in_flight { sign.has_failed_picture = true }
  sign.in_flight = none
  sign.untold.add_all(replace(edit sign.being_told, Set()))
  sign.display.clear()
  sign.is_running = false
  sign.timed_from = none
}

fn Observer.start(edit self, which: Which) {
  @resort.driver_started(which)
  picture = @truth_for(@signs[which])
  closed = picture.filter((_, state) => state is :closed).keys()
  edit sign = @signs[which]
  if sign.is_running { return }
  sign.is_running = true
  sign.is_first_message = true
  sign.unsent_picture = Set.of(picture.keys())
  sign.untold.extend(closed)  // A new driver has been told of none.
}

fn Observer.play(edit self, step: Step) {
  match step {
    :line(said) => @line(said)
    :send(which) => @send(which)
    :acknowledge(which) => @acknowledge(which)
    :stop(which) => @stop(which)
    :start(which) => @start(which)
  }

  // Only the rows about lifts have a lift's name as their second word.
  report = status.report(@resort, ["0", "1"], at(@history.size))
  rows = report.lines().map(row => row.words().list())
  for which, watched in @signs {
    sign = @resort.signs[which]
    expect sign.display == watched.display and @resort.repaint_due(which) == watched.repaint_due()
    expect @resort.has_failed_picture(which) == watched.has_failed_picture
    wrong = @truth_for(watched).filter((lift, state) => watched.display.get(lift) != state)
    expect sign.wrong_lifts(@resort.picture).keys().sorted() == wrong.keys().sorted()

    owed = watched.untold.union(watched.being_told)
    expect Set.of(sign.owed_closures().keys()) == owed
    unreported = watched.lifts.filter(lift => watched.has_list and not @truth().has(lift))
    for lift in Name.all.map(name => name.name) {
      is_listed = rows.any(row => row.size > 1 and row[0] == "{which}" and row[1] == lift)
      expect is_listed == (wrong.has(lift) or owed.has(lift) or unreported.has(lift))
    }

    condition = sign.condition(@resort.picture)
    has_caught_up = condition is :up_to_date | :incomplete
    expect has_caught_up == (sign.behind_since() is none)
    if has_caught_up {
      expect (condition is :up_to_date) == unreported.is_empty()                    // Rule 9
      expect watched.is_running and wrong.is_empty() and watched.untold.is_empty()  // Rule 5
    }
  }
}

// However long the feed was, each sign catches up in a few messages for each lift.
fn Observer.finish(edit self) {
  for which in 0..2 {
    @play(:start(which))
    for _ in 0..2 * Name.all.size + 3 {
      @play(:acknowledge(which))
      @play(:send(which))
    }

    is_complete = not @signs[which].has_list or @signs[which].lifts.all(lift => @truth().has(lift))
    expect @resort.signs[which].condition(@resort.picture)
      == if is_complete { :up_to_date } else { :incomplete }
  }
}

fn play_all(settings: [Settings], steps: [Step]) {
  var observer = Observer.new(settings)
  for step in steps { observer.play(step) }
  observer.finish()
}

test "any steps keep the rules" (steps: List<Step>) { play_all([Settings {}, Settings {}], steps) }

test "any steps keep the rules, with any settings" (
  first: Settings,
  second: Settings,
  steps: List<Step>,
) {
  play_all([first, second], steps)
}

// Sign 0 is quick and sign 1 is slow, so that closures and groups pile up for it.
fn long_run(seed: u32) -> List<Step> {
  var rng = random.new(seed)
  List.filled_by(150, _ => {
    which: Which = if rng.below(4) == 0 { 1 } else { 0 }
    said = List.filled_by(1 + rng.below(2), _ => (Name.all[rng.below(4)], Said.all[rng.below(6)]))
    match rng.below(30) {
      0 => :stop(which)
      1..=3 => :start(which)
      4..=8 => :send(which)
      9..=13 => :acknowledge(which)
      else => :line(said)
    }
  })
}

test "a long run with a busy feed keeps the rules" (seed: u32) {
  play_all([Settings {}, Settings {}], long_run(seed))
}

test "a long run keeps the rules with any settings" (first: Settings, second: Settings, seed: u32) {
  play_all([first, second], long_run(seed))
}

// A driver that fails on a message with too many lifts, or with one that it doesn't know.
data Limits { room: Room, unknown: Name? }

fn Limits.allow(self, lifts: [Lift]) -> Bool {
  lifts.size <= @room and (@unknown is not some(name) or not lifts.has(name.name))
}

// Runs the sign's driver until it fails or has nothing to do. Returns the lifts whose closures it
// acknowledged.
fn Observer.run_driver(edit self, which: Which, limits: Limits) -> List<Lift> {
  var closed = List<Lift>()
  @play(:start(which))
  loop {
    @play(:send(which))
    message = copy (@signs[which].in_flight else return closed)
    if not limits.allow(message.keys()) {
      @play(:stop(which))
      return closed
    }

    closed.append(message.keys().filter(lift => batches.closes(message, lift)))
    @play(:acknowledge(which))
  }
}

test "whatever else a driver can't take, it's told of closures that it can take alone" (
  first: Settings,
  second: Settings,
  limits: Limits,
  seed: u32,
) {
  var observer = Observer.new([first, second])
  for time, step in long_run(seed) {
    observer.play(step)
    if time % 15 != 0 { continue }
    for which, sign in observer.signs {
      owed = sign.untold.union(sign.being_told)
      closed = observer.truth_for(sign).filter((_, state) => state is :closed).keys()
      if not limits.allow(owed.union(Set.of(closed)).keys()) { continue }

      // That's as many drivers as a sign gets once the feed has ended.
      var future = copy observer, told = Set<Lift>()
      for _ in 0..3 { told.extend(future.run_driver(which, limits)) }
      expect told.has_all(owed)
    }
  }
}

// Returns what the resort's signs are sent.
fn messages_in(take resort: Resort, steps: [Step]) -> List<Text> {
  var sent = List<Text>()
  for time, step in steps {
    match step {
      :line(said) => _ = resort.hear(reports_of(said), at(time))
      :send(which) => sent.push("{which} {helpers.words(resort.send(which, at(time)) else Map())}")
      :acknowledge(which) => resort.acknowledge(which, at(time))
      :stop(which) => resort.driver_stopped(which, at(time))
      :start(which) => resort.driver_started(which)
    }
  }

  sent
}

test "a sign with a list is sent just what it would be if the feed had no other lifts" (
  fill_to: Room,
  seed: u32,
) {
  steps = long_run(seed)
  without_b = steps.map(step => {
    if step is :line(said) { Step.line(said.filter(((name, _)) => name is not :b)) } else { step }
  })

  listed = Resort.new(List.filled(2, Layout { lifts: Set.of(["a", "c", "d"]), fill_to }), at(0))
  plain = Resort.new(List.filled(2, Layout { fill_to }), at(0))
  expect messages_in(listed, steps) == messages_in(plain, without_b)
}

test "a sign is sent the same, whether or not another is repainted" (seconds: Pause, seed: u32) {
  steps = long_run(seed)
  mixed = Resort.new([Layout { repaint_after: 1s * seconds }, Layout {}], at(0))
  plain = Resort.new([Layout {}, Layout {}], at(0))
  expect messages_in(mixed, steps).filter(message => message.starts_with("1 "))
    == messages_in(plain, steps).filter(message => message.starts_with("1 "))
}
