// Waiting updates. There's at most one for each lift, in a group with the others that it has to be
// sent with.
import ./batches { Batch, Display, Update, agrees }
import ./lifts { Lift, Minutes, State }

// The lifts are in the order in which they began to wait.
pub type Groups { pub readonly waiting: Map<Lift, Waiting> = Map() }

pub type Group = Int
pub data Waiting { update: Update, group: Group }

// The kinds of difference between a sign and the truth, the most important first.
type Difference = stopped | started | far_off_wait | other_wait

fn difference(shown: State?, state: State) -> Difference {
  :open(wait) = state else return :stopped
  some(:open(shown_wait)) = shown else return :started
  if is_far_off(shown_wait, wait) { :far_off_wait } else { :other_wait }
}

const far_off_minutes = 5

fn is_far_off(shown: Minutes?, wait: Minutes?) -> Bool {
  match (shown, wait) {
    (some(a), some(b)) => (a - b).abs() >= far_off_minutes
    (none, none) => false
    else => true
  }
}

pub fn Groups.new() -> Groups { Groups {} }

pub fn Groups.has(self, lift: Lift) -> Bool { @waiting.has(lift) }

pub fn Groups.get(self, lift: Lift) -> Update? { @waiting.get(lift)?.update }

pub fn Groups.group_of(self, lift: Lift) -> Group? { @waiting.get(lift)?.group }

pub spec fn Groups.ties(self, a: Lift, b: Lift) -> Bool { @has(a) and @group_of(a) == @group_of(b) }

// The lift has this update, perhaps with another age, in this group.
pub spec fn Groups.has_in(self, lift: Lift, update: Update, group: Group) -> Bool {
  @has(lift) and agrees(@waiting[lift].update, update) and @waiting[lift].group == group
}

pub spec fn Groups.size(self) -> Int { @waiting.size }

pub fn Groups.is_empty(self) -> Bool { @waiting.is_empty() }

pub fn Groups.updates(self) -> Batch {
  claim every lift: Lift { result.get(lift) == @get(lift) }

  var batch = Map<Lift, Update>()
  for lift, waiting in @waiting { batch[lift] = waiting.update }
  batch
}

// This takes the place of any older update of the lift, and keeps its turn and its age.
pub fn Groups.put(edit self, lift: Lift, update: Update, group: Group) {
  @waiting[lift] = Waiting { update: update.replacing(@get(lift)), group }
}

// Moves all that's in the absorbed groups to the joined one.
pub fn Groups.join(edit self, absorbed: Set<Group>, joined: Group) {
  claim every lift: Lift {
    @get(lift) == (old self).get(lift)
      and if (old self).group_of(lift) is some(was) {
        @group_of(lift) == if absorbed.has(was) { joined } else { was }
      }
  }

  claim @size() == (old self).size()

  for _, edit waiting in @waiting {
    if absorbed.has(waiting.group) { waiting.group = joined }
  }
}

// Ties the lift to the other. If nothing is waiting for the lift, it's given the update to repeat.
pub fn Groups.tie(edit self, lift: Lift, repeat: Update, other: Lift) {
  proved require @has(other)
  claim @ties(lift, other), @size() <= (old self).size() + 1
  claim every a: Lift, b: Lift {
    if (old self).ties(a, b) { @ties(a, b) }
  }

  claim every each: Lift {
    if each == lift and not (old self).has(lift) {
      agrees(@waiting[lift].update, repeat)
    } else {
      @get(each) == (old self).get(each)
    }
  }

  Waiting { update, group } = copy @waiting[other]
  if @group_of(lift) is some(own) {
    if own != group { @join(Set.of([own]), group) }
  } else {
    // A repeat isn't a change, so it mustn't make the sign seem further behind.
    @put(lift, Update { ..repeat, since: update.since }, group)
  }
}

// Drops the updates of the lifts that the changes close.
pub fn Groups.drop_closed(edit self, changes: Batch) {
  claim every lift: Lift {
    @waiting.get(lift)
      == if batches.closes(changes, lift) { none } else { (old @waiting).get(lift) }
  }

  if changes.any((lift, update) => update.state is :closed and @has(lift)) {
    @waiting.retain((lift, _) => not batches.closes(changes, lift))
  }
}

// Removes and returns all that's in the chosen groups.
pub fn Groups.take_groups(edit self, chosen: pure fn(Group) -> Bool) -> Batch {
  claim every lift: Lift {
    if (old self).group_of(lift) is some(group) and chosen(group) {
      result.get(lift) == (old self).get(lift) and not @has(lift)
    } else {
      not result.has(lift) and @waiting.get(lift) == (old @waiting).get(lift)
    }
  }

  claim @size() <= (old self).size()
  claim result.size
    == (old @waiting).map((_, waiting) => waiting.group).count(group => chosen(group))
  claim if any lift: Lift { result.has(lift) } { @size() < (old self).size() }

  var batch = Map<Lift, Update>()
  for lift, waiting in @waiting {
    if chosen(waiting.group) { batch[lift] = waiting.update }
  }

  @waiting.retain((_, waiting) => not chosen(waiting.group))
  batch
}

// The kind and the group of each update that the display lacks, the one that has waited longest
// first.
fn Groups.differences_from(self, display: Display) -> List<(Difference, Group)> {
  @waiting.filter_map((lift, waiting) => {
    (shown, state) = (display.get(lift), waiting.update.state)
    if shown == state { none } else { (difference(shown, state), waiting.group) }
  })
}

// Removes and returns the group with the most important difference from the display. Of equals,
// the one that has waited longest goes first, so that a busy lift can't crowd out a quiet one.
pub fn Groups.take_next(edit self, display: Display) -> Batch? {
  // Each update stays, is returned, or is dropped because the display has it already.
  claim every lift: Lift {
    if result is some(batch) and batch.has(lift) {
      batch.get(lift) == (old self).get(lift) and not @has(lift)
    } else if @has(lift) {
      @get(lift) == (old self).get(lift)
    } else {
      not (old self).has(lift) or (old self).get(lift)?.state == display.get(lift)
    }
  }

  claim if result is none {
    every lift: Lift { not @has(lift) }
  }

  claim if result is not none { @size() < (old self).size() }

  // The same becomes of all that are in one group.
  claim every a: Lift, b: Lift {
    if (old self).ties(a, b) {
      (not @has(a) or @ties(a, b)) and if result is some(batch) { batch.has(a) == batch.has(b) }
    }
  }

  differences = @differences_from(display)

  // The other groups' changes have canceled out.
  needed = Set.of(differences.map(((_, group)) => group))
  @waiting.retain((_, waiting) => needed.has(waiting.group))

  (_, group) = try differences.min_by(((kind, _)) => Int(kind))
  @take_groups(other => other == group)
}

// Removes and returns the groups that fit in the room, trying them in the order of `take_next`. The
// others keep their turns.
pub fn Groups.take_filling(edit self, display: Display, room: Int, deferred: Set<Group>) -> Batch {
  proved require room >= 0
  claim result.size <= room, @size() <= (old self).size()
  claim every lift: Lift {
    if result.has(lift) {
      result.get(lift) == (old self).get(lift)
        and not @has(lift)
        and (old self).group_of(lift) is some(group)
        and not deferred.has(group)
    } else {
      @waiting.get(lift) == (old @waiting).get(lift)
    }
  }

  claim every a: Lift, b: Lift {
    if (old self).ties(a, b) { result.has(a) == result.has(b) }
  }

  groups = @waiting.map((_, waiting) => waiting.group)
  sizes = tally(groups)
  var chosen = Set<Group>(), filled = 0
  for (_, group) in @differences_from(display).sorted_by(((kind, _)) => Int(kind)) {
    invariant 0 <= filled <= room and filled == groups.count(each => chosen.has(each))
    invariant every each in chosen { not deferred.has(each) }

    if filled == room { break }
    if chosen.has(group) or deferred.has(group) or sizes[group] > room - filled { continue }
    chosen.add(group)
    filled += sizes[group]
  }

  @take_groups(group => chosen.has(group))
}

fn tally(groups: [Group]) -> Map<Group, Int> {
  claim every group: Group { (result.get(group) else 0) == groups.count_of(group) }

  var counts = Map<Group, Int>()
  for group in groups { counts.increment(group) }
  counts
}
