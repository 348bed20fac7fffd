// The current state of every lift, and the signs that follow it.
import ./batches { Batch, Update, all_precede, has_new_closure, says_closed }
import ./layouts { Layout }
import ./lifts { Lift, Report, state_after }
import ./signs { Sign }

pub type Resort {
  // The latest update of each lift.
  pub readonly picture: Batch = Map(),
  pub readonly signs: List<Sign>,
  pub readonly feed: FeedProgress = FeedProgress {},
}
  claim @feed.lines >= 0 and every _, update in @picture { 0 <= update.line <= @feed.lines }
  claim every sign in @signs { sign.has_heard_all_of(@picture) }
  // A sign's display, its message in flight and its backlog together make up its part of the
  // picture.
  claim every sign in @signs {
    sign.is_down()
      or every lift: Lift { sign.shows_at_last(lift) == sign.should_show(lift, @picture) }
  }
  // No update, restart or anything else cancels a closure, or makes it wait for one more message.
  claim every method {
    @signs.size == old @signs.size
      and every id in 0..@signs.size { @signs[id].keeps_closures_of((old @signs)[id]) }
  }
  claim every method {
    every id in 0..@signs.size { identical(@signs[id].layout, (old @signs)[id].layout) }
  }
  claim every method except [send] {
    every id in 0..@signs.size { identical(@signs[id].sent, (old @signs)[id].sent) }
  }
  claim every method except [acknowledge, driver_stopped] {
    every id in 0..@signs.size { identical(@signs[id].display, (old @signs)[id].display) }
  }
  claim every method except [send, acknowledge, driver_stopped] {
    every id in 0..@signs.size { @signs[id].repaint_due == (old @signs)[id].repaint_due }
  }
  claim every method except [acknowledge, driver_stopped] {
    every id in 0..@signs.size {
      @signs[id].has_failed_picture == (old @signs)[id].has_failed_picture
    }
  }
  claim every method except [hear] { identical(@picture, old @picture) }

pub data FeedProgress {
  lines: Int = 0,
  rejected_lines: Int = 0,
  last_line_at: MonotonicTime? = none,
  has_ended: Bool = false,
}

// A sign's position in the list.
pub type SignId = Size

// Rule 7, as far as it concerns this state.
spec fn Resort.differs_only_in(self, sign: SignId, earlier: Resort) -> Bool {
  @feed == earlier.feed
    and @signs.size == earlier.signs.size
    and every id in 0..@signs.size { id == sign or identical(@signs[id], earlier.signs[id]) }
}

pub fn Resort.new(layouts: [Layout], now: MonotonicTime) -> Resort {
  claim result.signs.size == layouts.size
  claim every id, layout in layouts { identical(result.signs[id].layout, layout) }

  Resort { signs: layouts.map(layout => Sign.new(layout, now)) }
}

// Takes in the reports of the feed's next line. Returns the lifts that it gives their first state,
// and that no sign has.
pub fn Resort.hear(edit self, reports: Map<Lift, Report>, now: MonotonicTime) -> List<Lift> {
  // The picture has what the line reported, and leaves the other lifts as they were.
  claim @feed.lines == old @feed.lines + 1
  claim every lift: Lift {
    @picture.get(lift)?.state == state_after((old @picture).get(lift)?.state, reports.get(lift))
  }

  // Every sign hears just what the line changed of its own lifts, all together and with the line's
  // number.
  claim every id in 0..@signs.size {
    has_heard_difference(@signs[id], (old @signs)[id].heard, @picture, old @picture, @feed.lines)
  }

  // When a lift closes, every sign that has it is owed that closure.
  claim every lift, report in reports {
    if report is :state(:closed) and not says_closed(old @picture, lift) {
      every sign in @signs {
        if sign.layout.has(lift) { sign.is_owed_closure(lift) and sign.has_unsent_closure(lift) }
      }
    }
  }

  @feed.lines += 1
  @feed.last_line_at = now
  changes = changes_in(reports, @picture, @feed.lines, now)
  if changes.is_empty() { return [] }
  unlisted = changes.filter_map((lift, _) => {
    if @picture.has(lift) or @signs.any(sign => sign.layout.has(lift)) { none } else { copy lift }
  })

  update_picture(edit @picture, changes)
  tell(edit @signs, changes)
  unlisted
}

fn update_picture(edit picture: Batch, changes: Batch) {
  claim every lift: Lift {
    picture.get(lift) == (changes.get(lift) else (old picture).get(lift))
  }

  for lift, update in changes { picture[lift] = update }
}

fn tell(edit signs: [Sign], changes: Batch) {
  proved require not changes.is_empty(), every sign in signs { all_precede(sign.heard, changes) }
  claim every id in 0..signs.size { has_heard_its_part(signs[id], changes, (old signs)[id]) }

  for id, edit sign in signs {
    invariant every done in 0..id { has_heard_its_part(signs[done], changes, (old signs)[done]) }
    invariant every next in id..signs.size { identical(signs[next], (old signs)[next]) }

    if sign.layout.lifts is none {
      sign.hear(changes)  // This saves a copy of every line.
    } else {
      own = sign.layout.part_of(changes)
      if not own.is_empty() { sign.hear(own) }
    }
  }
}

spec fn has_heard_its_part(sign: Sign, changes: Batch, earlier: Sign) -> Bool {
  if every lift, _ in changes { not earlier.layout.has(lift) } { return identical(sign, earlier) }
  sign.heard.last() is some(own)
    and sign.has_queued(own, earlier)
    and earlier.layout.is_part(own, changes)
}

// The sign's history has gained the difference that the two pictures have in its lifts, if any.
spec fn has_heard_difference(
  sign: Sign,
  earlier: [Batch],
  picture: Batch,
  before: Batch,
  line: Int,
) -> Bool {
  history: [Batch] = sign.heard
  if every lift: Lift {
    not sign.layout.has(lift) or picture.get(lift) == before.get(lift)
  } {
    return identical(history, earlier)
  }

  history.size == earlier.size + 1
    and identical(history[..earlier.size], earlier)
    and every lift: Lift {
      if not sign.layout.has(lift) {
        not history[earlier.size].has(lift)
      } else if picture.get(lift)?.state == before.get(lift)?.state {
        not history[earlier.size].has(lift) and picture.get(lift) == before.get(lift)
      } else {
        history[earlier.size].get(lift) == picture.get(lift) and picture.get(lift)?.line == line
      }
    }
}

fn changes_in(reports: Map<Lift, Report>, picture: Batch, line: Int, now: MonotonicTime) -> Batch {
  claim every _, update in result { update.line == line }
  claim every lift, update in result { update.state != picture.get(lift)?.state }
  claim every lift: Lift {
    (result.get(lift)?.state else picture.get(lift)?.state)
      == state_after(picture.get(lift)?.state, reports.get(lift))
  }

  var changes = Map<Lift, Update>()
  for lift, report in reports {
    state = lifts.change(picture.get(lift)?.state, report) else continue
    changes[lift] = Update { state, line, since: now }
  }

  changes
}

// Counts the line that was just heard as one with a mistake, and returns its number.
pub fn Resort.reject_last_line(edit self) -> Int {
  @feed.rejected_lines += 1
  @feed.lines
}

pub fn Resort.end_feed(edit self) { @feed.has_ended = true }

// When the sign's next repaint is due, if one is planned.
pub fn Resort.repaint_due(self, sign: SignId) -> MonotonicTime? {
  require sign < @signs.size

  if @feed.has_ended { none } else { @signs[sign].repaint_due }
}

// A repaint is due, the driver is ready, and every closure that's owed can go in the picture.
spec fn Resort.must_repaint(self, sign: SignId, now: MonotonicTime) -> Bool {
  not @feed.has_ended
    and @signs[sign].repaint_due is some(due)
    and due <= now
    and @signs[sign].is_ready()
    and not @signs[sign].needs_closures_alone()
    and every lift: Lift {
      if @signs[sign].is_owed_closure(lift) { says_closed(@picture, lift) }
    }
}

pub fn Resort.send(edit self, sign: SignId, now: MonotonicTime) -> Batch? {
  require sign < @signs.size
  claim @differs_only_in(sign, old self)
  claim identical(
    @signs[sign].sent,
    (old @signs)[sign].sent + if result is some(message) { [message] } else { [] },
  )

  // Rule 2: a ready driver is sent every closure that it's owed, and not just old ones again.
  claim every lift: Lift {
    if (old @signs)[sign].is_ready() and (old @signs)[sign].is_owed_closure(lift) {
      result is some(message)
        and says_closed(message, lift)
        and ((old @signs)[sign].is_starting() or has_new_closure(message, (old @signs)[sign].sent))
    }
  }

  // Rule 8: apart from the closures that are owed, a message only has current states.
  claim if result is some(message) {
    every lift, update in message {
      @picture.get(lift)?.state == update.state
        or (update.state is :closed and (old @signs)[sign].is_owed_closure(lift))
    }
  }

  // Rule 9: it only has the sign's own lifts.
  claim if result is some(message) { @signs[sign].layout.has_all(message) }

  // Rule 11: a repaint goes when it should, and has all of the sign's lifts. No other message is
  // changed by the setting.
  spec is_repaint = (old self).must_repaint(sign, now)
  claim if is_repaint {
    result is some(message) and @signs[sign].is_repainted_by(message, @picture)
  } else {
    result == (old @signs)[sign].ordinary_message()
      and @signs[sign].repaint_due == (old @signs)[sign].repaint_due
  }

  // Rule 11: there's no repaint without the setting, or after the feed has ended.
  claim if @signs[sign].layout.repaint_after is none or @feed.has_ended {
    result == (old @signs)[sign].ordinary_message()
  }

  // Rule 10: filling only adds to it, and never takes it over the sign's `fill_to`.
  claim if (old @signs)[sign].is_ready() and not is_repaint {
    (old @signs)[sign].is_filled_rightly(result)
  }

  // Rule 12: while the picture is failing, a message with closures that are owed has nothing else.
  claim if result is some(message) and (old @signs)[sign].needs_closures_alone() {
    (old @signs)[sign].is_owed_all_of(message)
  }

  // Rule 4, and its exceptions.
  claim if result is some(message) { @signs[sign].splits_no_line(message) }

  // Rule 6: a ready driver is sent a message until its sign shows the truth. Only a repaint adds to
  // what's left, and then is all that's left. Each acknowledgment takes from it.
  claim if result is not none {
    @signs[sign].is_busy()
      and (is_repaint or @signs[sign].messages_left() <= (old @signs)[sign].messages_left())
  } else if (old @signs)[sign].is_ready() {
    @signs[sign].condition(@picture) is :up_to_date | :incomplete and every lift: Lift {
      @signs[sign].display.get(lift) == @signs[sign].should_show(lift, @picture)
    }
  }

  if @repaint_due(sign) is some(due) and due <= now and @signs[sign].can_be_repainted() {
    return @signs[sign].repaint(@picture, now)
  }

  prove not is_repaint
  @signs[sign].send()
}

pub fn Resort.acknowledge(edit self, sign: SignId, now: MonotonicTime) {
  require sign < @signs.size
  claim @differs_only_in(sign, old self)
  claim if (old @signs)[sign].is_busy() {
    @signs[sign].is_ready() and @signs[sign].messages_left() < (old @signs)[sign].messages_left()
  }

  claim @signs[sign].has_timed_repaint((old @signs)[sign], now)

  @signs[sign].acknowledge(now)
}

pub fn Resort.driver_started(edit self, sign: SignId) {
  require sign < @signs.size
  claim @differs_only_in(sign, old self)
  claim if (old @signs)[sign].is_down() {
    @signs[sign].is_ready() and @signs[sign].display.is_empty()
  }

  @signs[sign].driver_started(@picture)
}

pub fn Resort.driver_stopped(edit self, sign: SignId, now: MonotonicTime) {
  require sign < @signs.size
  claim @differs_only_in(sign, old self), @signs[sign].is_down()

  @signs[sign].driver_stopped(now)
}

pub fn Resort.has_backlog(self, sign: SignId) -> Bool {
  require sign < @signs.size

  // The sign's keeper sleeps for as long as this is false, or until a repaint is due.
  claim if not result and @signs[sign].is_ready() {
    @signs[sign].condition(@picture) is :up_to_date | :incomplete
  }

  @signs[sign].has_backlog()
}

pub fn Resort.has_failed_picture(self, sign: SignId) -> Bool {
  require sign < @signs.size

  @signs[sign].has_failed_picture
}

pub fn Resort.owed_closures(self, sign: SignId) -> Batch {
  require sign < @signs.size

  @signs[sign].owed_closures()
}

pub fn Resort.progress(self) -> FeedProgress { @feed }

pub fn Resort.snapshot(self) -> Resort { self }
