// All that a sign has yet to be sent, and the order in which it goes.
part terms/backlog

import ./batches {
  Batch, Display, Update, covers_all, covers_none, has_only_closures, says, says_closed,
}
import ./groups { Group, Groups }
import ./lifts { Lift, State }

// `closures` has each lift's unsent closure, and `routine` has the latest update of each lift that
// has another. A group can have members in both. A lift that's in both has *reopened*, or gone on
// hold, since it closed. That has to wait until the closure has gone, and so does its group.
pub type Backlog {
  closures: Groups = Groups.new(),
  routine: Groups = Groups.new(),
  last_group: Group = 0,
}
  claim every _, closure in @closures.waiting { closure.update.state is :closed }
  claim every lift, closure in @closures.waiting {
    if @routine.get(lift) is some(later) {
      closure.update.line <= later.line and later.state is not :closed
    }
  }

pub fn Backlog.new() -> Backlog { Backlog {} }

// A backlog of the whole picture and of the closures that are owed, all in one group.
pub fn Backlog.of_picture(picture: Batch, owed: Batch) -> Backlog {
  proved require has_only_closures(owed)
  proved require every lift, closure in owed {
    picture.has(lift) and closure.line <= picture[lift].line
  }

  claim every lift: Lift, line: Int, state: State {
    if result.holds(lift, line, state) {
      says(picture, lift, line, state) or says(owed, lift, line, state)
    }
  }

  claim every lift: Lift {
    result.last_state(lift) == picture.get(lift)?.state
      and result.owes_closure(lift) == (owed.has(lift) or says_closed(picture, lift))
  }

  claim every changes: Batch {
    if covers_all(picture, changes) { result.holds_together(changes) }
  }

  var closures = Groups.new(), routine = Groups.new()
  for lift, update in picture {
    if update.state is :closed {
      closures.put(lift, update, 0)
    } else {
      if owed.get(lift) is some(closure) { closures.put(lift, closure, 0) }
      routine.put(lift, update, 0)
    }
  }

  Backlog { closures, routine }
}

pub fn Backlog.is_empty(self) -> Bool { @closures.is_empty() and @routine.is_empty() }

// Every waiting update, the oldest first for each lift.
pub fn Backlog.updates(self) -> List<(Lift, Update)> {
  @closures.updates().into_list() + @routine.updates().into_list()
}

pub fn Backlog.unsent_closures(self) -> Batch {
  claim every lift: Lift { @owes_closure(lift) == result.has(lift) }

  claim every lift, update in result {
    update.state is :closed and @holds(lift, update.line, update.state)
  }

  @closures.updates()
}

// Adds changes that belong together. Whatever belonged with the updates that they replace now
// belongs with them.
pub fn Backlog.add(edit self, changes: Batch) {
  proved require every lift: Lift, line: Int, state: State {
    if @holds(lift, line, state) and changes.has(lift) { line < changes[lift].line }
  }

  claim @comes_from(old self, changes)
  claim every lift: Lift {
    @last_state(lift) == (changes.get(lift)?.state else (old self).last_state(lift))
  }

  claim @holds_together(changes)
  claim every earlier: Batch {
    if (old self).holds_together(earlier) { @holds_together(earlier) }
  }

  // A new closure is kept, and no old one is merged away.
  claim every lift: Lift {
    @owes_closure(lift) == (says_closed(changes, lift) or (old self).owes_closure(lift))
  }

  group = @join_groups_of(changes)
  for lift, update in changes {
    if update.state is :closed {
      @closures.put(lift, update.replacing(@routine.get(lift)), group)
    } else {
      @routine.put(lift, update, group)
    }
  }

  @routine.drop_closed(changes)
}

// Makes one group of those with an update that the changes replace, and returns it. Only another
// closure replaces a closure.
fn Backlog.join_groups_of(edit self, changes: Batch) -> Group {
  replaced = changes.filter_map((lift, _) => @routine.group_of(lift))
    + changes.filter_map((lift, update) => {
      if update.state is :closed { @closures.group_of(lift) } else { none }
    })

  joined = replaced.first() else {
    @last_group += 1
    return @last_group
  }

  if replaced.any(group => group != joined) {
    absorbed = Set.of(replaced)
    @closures.join(absorbed, joined)
    @routine.join(absorbed, joined)
  }

  joined
}

// Removes and returns the next message for a sign with this display. Returns none, and is then
// empty, if nothing that's waiting would make a difference.
pub fn Backlog.take_next(edit self, display: Display) -> Batch? {
  claim @is_left_after(result else Map(), old self)
  claim every lift: Lift {
    not @owes_closure(lift)
      and if (old self).owes_closure(lift) { says_closed(result else Map(), lift) }
  }

  claim every changes: Batch {
    if (old self).holds_together(changes) {
      @has_kept_together(changes, result else Map(), old self, display)
    }
  }

  // Apart from those closures, the message only has the latest states.
  claim if result is some(message) {
    every lift, update in message {
      (old self).last_state(lift) == update.state
        or (update.state is :closed and (old self).owes_closure(lift))
    }
  }

  // The sign will end up showing what it would have before.
  claim every lift: Lift {
    (@last_state(lift) else result?.get(lift)?.state else display.get(lift))
      == ((old self).last_state(lift) else display.get(lift))
  }

  claim if result is none {
    every lift: Lift { @last_state(lift) is none }
  } else {
    @size() < (old self).size()
  }

  if @closures.is_empty() { return @routine.take_next(display) }
  @take_closures()
}

// Removes and returns every closure, with the rest of its group unless a reopening holds that back.
fn Backlog.take_closures(edit self) -> Batch {
  closures = replace(edit @closures, Groups.new())

  // A reopened lift of each group that has one.
  var held = Map<Group, Lift>()
  for lift, _ in closures.waiting {
    if @routine.group_of(lift) is some(group) { held[group] = lift }
  }

  urgent = Set.of(closures.waiting.map((_, closure) => closure.group))
  var message = closures.updates()
  batches.merge(
    edit message,
    @routine.take_groups(group => urgent.has(group) and not held.has(group)),
  )

  for lift, closure in closures.waiting {
    if held.get(closure.group) is some(reopened) {
      keep_tied(edit @routine, lift, closure.update, reopened)
    }
  }

  message
}

// A closure that goes ahead of its group leaves its lift in that group, or a later state of the
// lift could go ahead too. If there's no such state yet, the closure stays and is repeated.
fn keep_tied(edit routine: Groups, lift: Lift, closure: Update, reopened: Lift) {
  reopening = copy routine.waiting[reopened]
  if routine.group_of(lift) is some(group) {
    if group != reopening.group { routine.join(Set.of([group]), reopening.group) }
  } else {
    // The repeat isn't a change, so it mustn't make the sign seem further behind.
    routine.put(lift, Update { ..closure, since: reopening.update.since }, reopening.group)
  }
}
