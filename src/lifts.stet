// What a sign can say about a lift, and how the feed's reports change that.

// A lift's name.
pub type Lift = Text

pub type Minutes = Int where it >= 0

// An open lift has no waiting time until the feed gives one.
pub type State = open(Minutes?) | hold | closed

// What the feed says about one lift.
pub type Report = state(State) | wait(Minutes)

// The state as the feed, the drivers and the operators spell it.
pub fn State.words(self) -> Text {
  match self {
    :open(some(minutes)) => "open {minutes}"
    :open(none) => "open"
    :hold => "hold"
    :closed => "closed"
  }
}

// The state that a lift is in after a report, as README.md's table of reports has it.
pub spec fn state_after(current: State?, report: Report?) -> State? {
  match (report, current) {
    (some(:wait(minutes)), some(:open(_))) => State.open(minutes)
    (some(:state(:open(none))), some(:open(_))) => current
    (some(:state(state)), _) => state
    else => current
  }
}

// Returns the lift's new state, or none if the report changes nothing.
pub fn change(current: State?, report: Report) -> State? {
  claim (result else current) == state_after(current, report)
  claim result is none or result != current

  // A waiting time never opens a lift, and a closure is never ignored.
  claim if report is :wait(_) and current is not some(:open(_)) { result is none }
  claim if report is :state(:closed) { (result else current) == some(State.closed) }

  is_open = current is some(:open(_))
  next: State = match report {
    :wait(minutes) => if is_open { :open(minutes) } else { return none }
    :state(:open(none)) if is_open => return none  // It keeps its waiting time.
    :state(state) => state
  }

  if current == next { none } else { next }
}

expect change(none, :state(:open(none))) == State.open(none)
expect change(State.open(5), :wait(6)) == State.open(6)
expect change(State.open(5), :wait(5)) is none
expect change(State.open(5), :state(:open(none))) is none
expect change(State.hold, :wait(6)) is none
expect change(State.closed, :state(:closed)) is none
