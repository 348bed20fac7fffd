// Lets tests write batches, displays and backlogs as the feed would.
import ./backlog { Backlog }
import ./batches { Batch, Display, Update }
import ./feed

pub fn at(seconds: Int) -> MonotonicTime { MonotonicTime.distant_past() + 1s * seconds }

pub fn display(text: Str) -> Display {
  reports = feed.parse_line("{text}\n") catch e { panic("{e.message}") }
  Map.of_pairs(reports.map((lift, report) => {
    :state(state) = report else panic("a display has no bare waiting times")
    (copy lift, state)
  }))
}

// Line n arrives at n seconds.
pub fn batch(text: Str, line: Int) -> Batch {
  Map.of_pairs(display(text)
    .map((lift, state) => { (copy lift, Update { state, line, since: at(line) }) }))
}

pub fn states_in(updates: Batch) -> Display {
  Map.of_pairs(updates.map((lift, update) => (copy lift, update.state)))
}

// The lifts are in alphabetical order.
pub fn display_words(states: Display) -> Text {
  states.map((lift, state) => "{lift} {state.words()}").sorted().join("; ")
}

pub fn words(updates: Batch) -> Text { display_words(states_in(updates)) }

pub fn backlog_of(lines: [Str]) -> Backlog {
  var backlog = Backlog.new()
  for index, line in lines { backlog.add(batch(line, index + 1)) }
  backlog
}

// The messages for a sign that shows `shown`, and was busy while these lines arrived.
pub fn messages(lines: [Str], shown: Str = "", fill_to: Int = 1) -> List<Text> {
  var backlog = backlog_of(lines), sent = List<Text>(), showing = display(shown)
  while backlog.take_next(showing, fill_to) is some(message) {
    sent.push(words(message))
    for lift, update in message { showing[lift] = update.state }
  }

  expect backlog.is_empty()
  sent
}
