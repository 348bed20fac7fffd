// A sign's routine updates: those that don't travel with a new closure. There's at most one for
// each lift, in a group with the others that it has to be sent with.
import ./batches { Batch, Display, Update, agrees }
import ./lifts { Lift, State }

// The lifts are in the order in which they began to wait.
pub type Routine { waiting: Map<Lift, Waiting> = Map(), last_group: Group = 0 }

pub type Group = Int
data Waiting { update: Update, group: Group }

// The kinds of difference between a sign and the truth, the most important first.
type Difference = stopped | started | waiting_time

table difference(shown: State?, state: State) -> Difference {
  _              | :hold or :closed => :stopped
  some(:open(_)) | _                => :waiting_time
  _              | _                => :started
}

pub spec fn Routine.has(self, lift: Lift) -> Bool { @waiting.has(lift) }

pub spec fn Routine.get(self, lift: Lift) -> Update? { @waiting.get(lift)?.update }

pub spec fn Routine.is_in(self, lift: Lift, group: Group) -> Bool {
  @waiting.has(lift) and @waiting[lift].group == group
}

pub spec fn Routine.ties(self, a: Lift, b: Lift) -> Bool {
  @waiting.has(a) and @waiting.has(b) and @waiting[a].group == @waiting[b].group
}

// One group has every one of the changes, or a later update of the same lift.
pub spec fn Routine.holds_together(self, changes: Batch) -> Bool {
  (every lift, change in changes { @get(lift) is some(update) and update.line >= change.line })
    and every a: Lift, b: Lift {
      if changes.has(a) and changes.has(b) { @ties(a, b) }
    }
}

pub spec fn Routine.size(self) -> Int { @waiting.size }

pub fn Routine.new() -> Routine { Routine {} }

pub fn Routine.is_empty(self) -> Bool { @waiting.is_empty() }

pub fn Routine.updates(self) -> Batch {
  Map.of_pairs(@waiting.map((lift, waiting) => (copy lift, waiting.update)))
}

// Adds updates that belong together, in place of any older ones for their lifts. Whatever belonged
// with those now belongs with these. Returns the group that they're all in.
pub fn Routine.add(edit self, batch: Batch) -> Group {
  claim every lift: Lift {
    if batch.has(lift) {
      @is_in(lift, result) and @get(lift) is some(update) and agrees(update, batch[lift])
    } else {
      @get(lift) == (old self).get(lift)
    }
  }

  claim every a: Lift, b: Lift {
    if (old self).ties(a, b) { @ties(a, b) }
  }

  group = @join_groups_of(batch)
  for lift, update in batch {
    @waiting[lift] = Waiting { update: update.replacing(@waiting.get(lift)?.update), group }
  }

  group
}

fn Routine.join_groups_of(edit self, batch: Batch) -> Group {
  claim every lift: Lift { @get(lift) == (old self).get(lift) }

  claim every a: Lift, b: Lift {
    if (old self).ties(a, b) { @ties(a, b) }
  }

  claim every lift, _ in batch { not @has(lift) or @is_in(lift, result) }

  groups = batch.filter_map((lift, _) => @waiting.get(lift)?.group)
  joined = groups.first() else {
    @last_group += 1
    return @last_group
  }

  prove every lift, _ in batch { not @has(lift) or groups.has(@waiting[lift].group) }
  if groups.any(group => group != joined) {
    absorbed = Set.of(groups)
    for _, edit waiting in @waiting {
      if absorbed.has(waiting.group) { waiting.group = joined }
    }

    prove every lift, was in old @waiting {
      @is_in(lift, if absorbed.has(was.group) { joined } else { was.group })
    }
  }

  joined
}

pub fn Routine.members(self, group: Group) -> Batch {
  claim every lift: Lift {
    result.get(lift) == if @is_in(lift, group) { @get(lift) } else { none }
  }

  var batch = Map<Lift, Update>()
  for lift, waiting in @waiting {
    if waiting.group == group { batch[lift] = waiting.update }
  }

  batch
}

pub fn Routine.remove(edit self, group: Group) {
  claim every lift: Lift {
    @get(lift) == if (old self).is_in(lift, group) { none } else { (old self).get(lift) }
  }

  claim if any lift: Lift { (old self).is_in(lift, group) } { @size() < (old self).size() }

  claim every a: Lift, b: Lift {
    if (old self).ties(a, b) and @has(a) { @ties(a, b) }
  }

  @waiting.retain((_, waiting) => waiting.group != group)
}

// Removes and returns the group with the most important difference from the display. Of equals,
// the one that has waited longest goes first, so that a busy lift can't crowd out a quiet one.
pub fn Routine.take_next(edit self, display: Display) -> Batch? {
  // Each update stays, is returned, or is dropped because the display has it already.
  claim every lift: Lift {
    if result is some(batch) and batch.has(lift) {
      batch.get(lift) == (old self).get(lift) and not @has(lift)
    } else if @has(lift) {
      @get(lift) == (old self).get(lift)
    } else {
      not (old self).has(lift) or (old self).get(lift)?.state == display.get(lift)
    }
  }

  claim if result is none {
    every lift: Lift { not @has(lift) }
  }

  claim if result is not none { @size() < (old self).size() }

  // The same becomes of all that are in one group.
  claim every a: Lift, b: Lift {
    if (old self).ties(a, b) {
      (not @has(a) or @ties(a, b)) and if result is some(batch) { batch.has(a) == batch.has(b) }
    }
  }

  differences = @waiting.filter_map((lift, waiting) => {
    (shown, state) = (display.get(lift), waiting.update.state)
    if shown == state { none } else { (difference(shown, state), waiting.group) }
  })

  // The other groups' changes have canceled out.
  needed = Set.of(differences.map(((_, group)) => group))
  @waiting.retain((_, waiting) => needed.has(waiting.group))

  (_, group) = try differences.min_by(((kind, _)) => Int(kind))
  batch = @members(group)
  @remove(group)
  batch
}
