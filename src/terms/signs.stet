// The words that claims about a sign use.
part of signs

pub spec fn Sign.is_down(self) -> Bool { @driver is :down(..) }

pub spec fn Sign.is_ready(self) -> Bool { @driver is :ready }

// The driver is ready for its first message.
pub spec fn Sign.is_starting(self) -> Bool { @driver is :ready and @display.is_empty() }

pub spec fn Sign.is_busy(self) -> Bool { @driver is :busy(_) }

// The lift's state in the picture, if it's one of the sign's own.
pub spec fn Sign.should_show(self, lift: Lift, picture: Batch) -> State? {
  if @layout.has(lift) { picture.get(lift)?.state } else { none }
}

// For the sign's own lifts, the picture has the latest update that it has heard, and nothing else.
pub spec fn Sign.has_heard_all_of(self, picture: Batch) -> Bool {
  (every lift, update in picture {
    if @layout.has(lift) { any_says(@heard, lift, update.line, update.state) }
  }) and is_as_new_as(picture, @heard)
}

// What the sign shows for the lift once it has acknowledged the message in flight.
pub spec fn Sign.shows_next(self, lift: Lift) -> State? {
  @driver.in_flight().get(lift)?.state else @display.get(lift)
}

// What it shows once it has acknowledged the backlog too.
pub spec fn Sign.shows_at_last(self, lift: Lift) -> State? {
  @backlog.last_state(lift) else @shows_next(lift)
}

// Rule 10, for a message that this sign is sent next.
pub spec fn Sign.is_filled_rightly(self, message: Batch?) -> Bool {
  unfilled = @backlog.unfilled_message(@display, @needs_closures_alone())
  batches.is_filled_from(message, unfilled, @layout.fill_to)
}

// Rule 11: the message has the current state of each of the sign's lifts, and nothing else. It's in
// flight, with nothing left waiting and no other repaint planned.
pub spec fn Sign.is_repainted_by(self, message: Batch, picture: Batch) -> Bool {
  (every lift: Lift { message.get(lift)?.state == @should_show(lift, picture) })
    and @is_busy()
    and @has_picture_in_flight()
    and @messages_left() == 1
    and @repaint_due is none
}

// An acknowledgment at this time plans a repaint if none was planned, and otherwise moves none.
pub spec fn Sign.has_timed_repaint(self, earlier: Sign, now: MonotonicTime) -> Bool {
  if earlier.is_busy() and earlier.repaint_due is none and @layout.repaint_after is some(pause) {
    @repaint_due == now + pause
  } else {
    @repaint_due == earlier.repaint_due
  }
}

// Rule 12: the picture is failing, and the sign is owed a closure.
pub spec fn Sign.needs_closures_alone(self) -> Bool {
  @has_failed_picture and any lift: Lift { @is_owed_closure(lift) }
}

pub spec fn Sign.is_owed_all_of(self, message: Batch) -> Bool {
  every lift, update in message { update.state is :closed and @is_owed_closure(lift) }
}

// The message that's next if there's no repaint.
pub fn Sign.ordinary_message(self) -> Batch? {
  var rest = copy self
  rest.send()
}

// It takes no more acknowledgments than this to get there.
pub spec fn Sign.messages_left(self) -> Int {
  claim result >= 0

  @backlog.size() + if @driver is :ready { 0 } else { 1 }
}

// Rule 4: if the message has one of a line's changes, or something later about that lift, then the
// sign catches up with the whole line. Only closures may go ahead, and only of a reopening or
// while the picture is failing.
pub spec fn Sign.splits_no_line(self, message: Batch) -> Bool {
  every changes in @heard {
    covers_none(message, changes)
      or @has_caught_up_with(changes)
      or @backlog.lets_closures_ahead(changes, message, closures_alone: @has_failed_picture)
  }
}

// Once the message in flight is acknowledged, the sign shows each of these lifts in a state that it
// had at this change or later. Nothing from before the change is still waiting.
pub spec fn Sign.has_caught_up_with(self, changes: Batch) -> Bool {
  is_caught_up(changes, @heard, @backlog, @driver.in_flight(), @display)
}

spec fn is_caught_up(
  changes: Batch,
  heard: [Batch],
  waiting: Backlog,
  in_flight: Batch,
  display: Display,
) -> Bool {
  opaque
  waiting.follows(changes) and every lift, change in changes {
    had_state_since(heard, lift, change.line, in_flight.get(lift)?.state else display.get(lift))
  }
}

spec fn had_state_since(history: [Batch], lift: Lift, line: Int, state: State?) -> Bool {
  any i in 0..history.size {
    history[i].has(lift) and history[i][lift].line >= line and history[i][lift].state == state
  }
}

// The lift has closed, and the sign has yet to acknowledge that.
pub spec fn Sign.is_owed_closure(self, lift: Lift) -> Bool {
  @driver.owed_in_flight().has(lift) or @backlog.owes_closure(lift)
}

// The lift has closed, and the present or next driver has yet to be sent that.
pub spec fn Sign.has_unsent_closure(self, lift: Lift) -> Bool {
  if @driver is :busy(_) { @backlog.owes_closure(lift) } else { @is_owed_closure(lift) }
}

// What may become of the earlier sign's closures in one step.
pub spec fn Sign.keeps_closures_of(self, earlier: Sign) -> Bool {
  // Each is owed until the driver has acknowledged a message that has it.
  (every lift: Lift {
    if earlier.is_owed_closure(lift) and not @is_owed_closure(lift) {
      earlier.is_busy()
        and says_closed(earlier.driver.in_flight(), lift)
        and @display.get(lift) is some(:closed)
    }
  })
    // One that's unsent stays so only until the next message, which has it.
    and every lift: Lift {
      if earlier.has_unsent_closure(lift) {
        if @sent.size == earlier.sent.size {
          @has_unsent_closure(lift)
        } else {
          says_closed(@driver.in_flight(), lift)
        }
      }
    }
}

// The sign is the earlier one, with these changes queued.
pub spec fn Sign.has_queued(self, changes: Batch, earlier: Sign) -> Bool {
  identical(@driver, earlier.driver)
    and @repaint_due == earlier.repaint_due
    and @has_failed_picture == earlier.has_failed_picture
    and identical(@layout, earlier.layout)
    and identical(@heard, earlier.heard + [changes])
    and (every lift: Lift {
      @shows_at_last(lift) == (changes.get(lift)?.state else earlier.shows_at_last(lift))
    })
    and identical(@display, earlier.display)
    and identical(@sent, earlier.sent)
    and @keeps_closures_of(earlier)
    and every lift: Lift {
      if says_closed(changes, lift) { @is_owed_closure(lift) and @has_unsent_closure(lift) }
    }
}
