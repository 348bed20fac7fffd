// What a sign has room for, and how often it's repainted.
import ./batches { Batch }
import ./lifts { Lift }

pub data Layout {
  // A sign with no list has every lift.
  lifts: Set<Lift>? = none,
  // How many lifts a message is filled up to.
  fill_to: FillTo = 1,
  // How long it goes between repaints, if it has any.
  repaint_after: Duration? = none,
}

pub type FillTo = Int where it >= 1, "has to be at least 1"

pub fn Layout.has(self, lift: Lift) -> Bool {
  // The claims about a sign's own lifts all rest on this.
  claim if @lifts is some(listed) {
    result == any name in listed { name == lift }
  } else {
    result
  }

  @lifts is not some(listed) or listed.has(lift)
}

pub spec fn Layout.has_all(self, batch: Batch) -> Bool {
  every lift, _ in batch { @has(lift) }
}

pub spec fn Layout.is_part(self, own: Batch, whole: Batch) -> Bool {
  every lift: Lift {
    own.get(lift) == if @has(lift) { whole.get(lift) } else { none }
  }
}

// The listed lifts that the feed has given no state.
pub fn Layout.unreported(self, picture: Batch) -> List<Lift> {
  claim result.is_empty() == @is_complete_in(picture)

  listed = @lifts else return []
  listed.filter_map(lift => if picture.has(lift) { none } else { copy lift })
}

pub spec fn Layout.is_complete_in(self, picture: Batch) -> Bool {
  @lifts is not some(listed) or every lift in listed { picture.has(lift) }
}

// The updates of the sign's own lifts, in their order.
pub fn Layout.part_of(self, batch: Batch) -> Batch {
  claim @is_part(result, batch)

  batch.filter((lift, _) => @has(lift))
}
