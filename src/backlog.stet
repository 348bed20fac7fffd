// All that a sign has yet to be sent, and the order in which it goes.
part terms/backlog, proofs/backlog

import ./batches {
  Batch, Display, Update, agrees, covers_all, covers_none, has_only_closures, is_filled_from, says,
  says_closed,
}
import ./groups { Group, Groups }
import ./lifts { Lift, State }

// `closures` has each lift's unsent closure, and `routine` has the latest update of each lift that
// has another. A group can have members in both. A lift that's in both has *reopened*, or gone on
// hold, since it closed. That has to wait until the closure has gone, and so does its group.
pub type Backlog {
  closures: Groups = Groups.new(),
  routine: Groups = Groups.new(),
  last_group: Group = 0,
}
  claim every _, closure in @closures.waiting { closure.update.state is :closed }
  claim every lift, closure in @closures.waiting {
    if @routine.get(lift) is some(later) {
      closure.update.line <= later.line and later.state is not :closed
    }
  }

pub fn Backlog.new() -> Backlog { Backlog {} }

// A backlog of the whole picture and of the closures that are owed, all in one group.
pub fn Backlog.of_picture(picture: Batch, owed: Batch) -> Backlog {
  proved require has_only_closures(owed)
  proved require every lift, closure in owed {
    picture.has(lift) and closure.line <= picture[lift].line
  }

  claim every lift: Lift, line: Int, state: State {
    if result.has_update(lift, line, state) {
      says(picture, lift, line, state) or says(owed, lift, line, state)
    }
  }

  claim every lift: Lift {
    result.last_state(lift) == picture.get(lift)?.state
      and result.owes_closure(lift) == (owed.has(lift) or says_closed(picture, lift))
  }

  claim every changes: Batch {
    if covers_all(picture, changes) { result.has_in_one_group(changes) }
  }

  var closures = Groups.new(), routine = Groups.new()
  for lift, update in picture {
    invariant every other: Lift {
      if not picture.has(other) or _rest.has(other) {
        not closures.has(other) and not routine.has(other)
      } else if says_closed(picture, other) {
        closures.has_in(other, picture[other], 0) and not routine.has(other)
      } else {
        routine.has_in(other, picture[other], 0)
          and if owed.has(other) {
            closures.has_in(other, owed[other], 0)
          } else {
            not closures.has(other)
          }
      }
    }

    if update.state is :closed {
      closures.put(lift, update, 0)
    } else {
      if owed.get(lift) is some(closure) { closures.put(lift, closure, 0) }
      routine.put(lift, update, 0)
    }
  }

  Backlog { closures, routine }
}

pub fn Backlog.is_empty(self) -> Bool { @closures.is_empty() and @routine.is_empty() }

pub fn Backlog.has_closure(self) -> Bool { not @closures.is_empty() }

// Tells whether a new driver's picture, which had these lifts, has yet to be sent. It has for as
// long as they're all waiting in one group, and not only to repeat closures.
pub fn Backlog.has_unsent_picture(self, lifts: [Lift]) -> Bool {
  group = @routine.group_of(lifts.first() else return false) else return false
  lifts.all(lift => @routine.group_of(lift) == group)
    and lifts.any(lift => @routine.get(lift)?.state is not some(:closed))
}

// True if a closure is waiting that's already over.
pub fn Backlog.has_reopening(self) -> Bool {
  @closures.waiting.any((lift, _) => @routine.has(lift))
}

// Every waiting update, the oldest first for each lift.
pub fn Backlog.updates(self) -> List<(Lift, Update)> {
  @closures.updates().into_list() + @routine.updates().into_list()
}

pub fn Backlog.unsent_closures(self) -> Batch {
  claim every lift: Lift { @owes_closure(lift) == result.has(lift) }

  claim every lift, update in result {
    update.state is :closed and @has_update(lift, update.line, update.state)
  }

  @closures.updates()
}

// Adds changes that belong together. Whatever belonged with the updates that they replace now
// belongs with them.
pub fn Backlog.add(edit self, changes: Batch) {
  proved require every lift: Lift, line: Int, state: State {
    if @has_update(lift, line, state) and changes.has(lift) { line < changes[lift].line }
  }

  claim @comes_from(old self, changes)
  claim every lift: Lift {
    @last_state(lift) == (changes.get(lift)?.state else (old self).last_state(lift))
  }

  claim @has_in_one_group(changes)
  claim every earlier: Batch {
    if (old self).has_in_one_group(earlier) { @has_in_one_group(earlier) }
  }

  // A new closure is kept, and no old one is merged away.
  claim every lift: Lift {
    @owes_closure(lift) == (says_closed(changes, lift) or (old self).owes_closure(lift))
  }

  proof changes_are_newest(self, changes)
  group = @join_groups_of(changes)
  spec joined = self
  put_all(edit @closures, edit @routine, changes, group)
  prove every lift, change in changes { @group_for(lift, change.line) == group }
  prove every lift: Lift, line: Int {
    if joined.group_for(lift, line) is some(was) { @group_for(lift, line) == was }
  }
}

fn put_all(edit closures: Groups, edit routine: Groups, changes: Batch, group: Group) {
  claim every lift: Lift {
    if says_closed(changes, lift) {
      closures.has_in(lift, changes[lift], group)
    } else {
      closures.waiting.get(lift) == (old closures).waiting.get(lift)
    }
  }

  claim every lift: Lift {
    if says_closed(changes, lift) {
      not routine.has(lift)
    } else if changes.has(lift) {
      routine.has_in(lift, changes[lift], group)
    } else {
      routine.waiting.get(lift) == (old routine).waiting.get(lift)
    }
  }

  for lift, update in changes {
    invariant every other: Lift {
      if says_closed(changes, other) and not _rest.has(other) {
        closures.has_in(other, changes[other], group)
      } else {
        closures.waiting.get(other) == (old closures).waiting.get(other)
      }
    }

    invariant every other: Lift {
      if changes.has(other) and not says_closed(changes, other) and not _rest.has(other) {
        routine.has_in(other, changes[other], group)
      } else {
        routine.waiting.get(other) == (old routine).waiting.get(other)
      }
    }

    if update.state is :closed {
      closures.put(lift, update.replacing(routine.get(lift)), group)
    } else {
      routine.put(lift, update, group)
    }
  }

  routine.drop_closed(changes)
}

// Makes one group of those with an update that the changes replace, and returns it. Only another
// closure replaces a closure.
fn Backlog.join_groups_of(edit self, changes: Batch) -> Group {
  claim every lift: Lift {
    @closures.get(lift) == (old @closures).get(lift)
      and @routine.get(lift) == (old @routine).get(lift)
  }

  claim every earlier: Batch {
    if (old self).has_in_one_group(earlier) { @has_in_one_group(earlier) }
  }

  claim every lift, change in changes {
    (not @routine.has(lift) or @routine.group_of(lift) == result)
      and (change.state is not :closed
        or not @closures.has(lift)
        or @closures.group_of(lift) == result)
  }

  replaced = changes.filter_map((lift, _) => @routine.group_of(lift))
    + changes.filter_map((lift, update) => {
      if update.state is :closed { @closures.group_of(lift) } else { none }
    })

  prove every lift, change in changes {
    (@routine.group_of(lift) is not some(group) or replaced.has(group))
      and if change.state is :closed and @closures.group_of(lift) is some(its) { replaced.has(its) }
  }

  joined = replaced.first() else {
    @last_group += 1
    return @last_group
  }

  if replaced.any(group => group != joined) {
    absorbed = Set.of(replaced)
    @closures.join(absorbed, joined)
    @routine.join(absorbed, joined)
  }

  joined
}

// Removes and returns the next message for a sign with this display. Returns none, and is then
// empty, if nothing that's waiting would make a difference. With `closures_alone`, the message has
// the closures and nothing else.
pub fn Backlog.take_next(
  edit self,
  display: Display,
  fill_to: Int = 1,
  closures_alone: Bool = false,
) -> Batch? {
  proved require not closures_alone or @has_closure()
  claim @is_left_after(result else Map(), old self)
  claim every lift: Lift {
    not @owes_closure(lift)
      and if (old self).owes_closure(lift) { says_closed(result else Map(), lift) }
  }

  claim every changes: Batch {
    if (old self).has_in_one_group(changes) {
      @has_kept_together(changes, result else Map(), closures_alone, old self, display)
    }
  }

  claim if closures_alone {
    every lift, _ in result else Map() { (old self).owes_closure(lift) }
  }

  // Apart from those closures, the message only has the latest states.
  claim if result is some(message) {
    every lift, update in message {
      (old self).last_state(lift) == update.state
        or (update.state is :closed and (old self).owes_closure(lift))
    }
  }

  claim is_filled_from(result, (old self).unfilled_message(display, closures_alone), fill_to)

  // The sign will end up showing what it would have before.
  claim every lift: Lift {
    (@last_state(lift) else result?.get(lift)?.state else display.get(lift))
      == ((old self).last_state(lift) else display.get(lift))
  }

  claim if result is none {
    every lift: Lift { @last_state(lift) is none }
  } else {
    @size() < (old self).size()
  }

  var message = try @take_beginning(display, closures_alone)
  if closures_alone { return message }
  spec (beginning, unfilled) = (message, self)
  fill(edit message, edit @routine, display, fill_to)
  proof filling_keeps_groups_whole(old self, unfilled, self, beginning, message, display)
  message
}

// Removes and returns the part of the next message that's never cut.
fn Backlog.take_beginning(edit self, display: Display, closures_alone: Bool) -> Batch? {
  if @closures.is_empty() { return @routine.take_next(display) }
  @take_closures(closures_alone)
}

// Moves whole groups to the message, for as long as they fit.
fn fill(edit message: Batch, edit routine: Groups, display: Display, fill_to: Int) {
  claim every lift, update in old message { message.get(lift) == update }
  claim message.size <= max((old message).size, fill_to)
  claim has_filled(message, routine, old message, old routine)
  claim routine.size() <= (old routine).size()

  if message.size >= fill_to { return }

  // A lift that's in the message and still waiting has a closure that must go ahead of its group.
  deferred = Set.of(message.filter_map((lift, _) => routine.group_of(lift)))
  batches.merge(edit message, routine.take_filling(display, fill_to - message.size, deferred))
}

// Removes and returns every closure. The rest of its group comes too, unless that's *deferred* to a
// later message. A group with a reopening always is, and with `closures_alone` so is every other.
fn Backlog.take_closures(edit self, closures_alone: Bool) -> Batch {
  claim @closures.is_empty(), has_split(old self, result, @routine)
  claim @routine.size() <= (old @routine).size() + (old @closures).size()
  claim every changes: Batch {
    if (old self).has_in_one_group(changes) { @has_sent_or_kept(changes, result, closures_alone) }
  }

  claim if closures_alone {
    every lift, _ in result { (old self).owes_closure(lift) }
  }

  closures = replace(edit @closures, Groups.new())
  deferred = groups_with(if closures_alone { @routine } else { closures }, @routine)
  urgent = Set.of(closures.waiting.map((_, closure) => closure.group))
  prove every _, closure in closures.waiting { urgent.has(closure.group) }
  var message = closures.updates()
  companions = @routine.take_groups(group => urgent.has(group) and not deferred.has(group))
  batches.merge(edit message, companions)
  spec rest = @routine
  keep_tied(edit @routine, closures, deferred)
  prove has_split(old self, message, @routine)
  prove every lift: Lift, line: Int {
    if (old self).group_for(lift, line) is some(group) {
      has_followed_group(self, message, lift, line, urgent.has(group), deferred.get(group))
    }
  }

  prove every a: Lift, b: Lift {
    if (old @routine).ties(a, b) and rest.has(a) { rest.ties(a, b) and @routine.ties(a, b) }
  }

  proof groups_stay_whole(old self, self, message, urgent, deferred, closures_alone)
  message
}

// The routine groups that have a lift of `members`, each with one such lift.
fn groups_with(members: Groups, routine: Groups) -> Map<Group, Lift> {
  claim every group, lift in result { members.has(lift) and routine.group_of(lift) == group }
  claim every lift, _ in members.waiting {
    if routine.group_of(lift) is some(group) { result.has(group) }
  }

  var groups = Map<Group, Lift>()
  for lift, _ in members.waiting {
    if routine.group_of(lift) is some(group) { groups[group] = lift }
  }

  groups
}

// A closure that goes ahead of its group leaves its lift in that group, or a later state of the
// lift could go ahead too.
fn keep_tied(edit routine: Groups, closures: Groups, deferred: Map<Group, Lift>) {
  proved require every _, member in deferred { routine.has(member) }
  claim only_repeats(routine, old routine, closures)
  claim routine.size() <= (old routine).size() + closures.size()
  claim every lift, closure in closures.waiting {
    if deferred.get(closure.group) is some(member) { routine.ties(lift, member) }
  }

  for lift, closure in closures.waiting {
    invariant only_repeats(routine, old routine, closures)
    invariant routine.size() + _rest.size() <= (old routine).size() + closures.size()

    if deferred.get(closure.group) is some(member) { routine.tie(lift, closure.update, member) }
  }
}
