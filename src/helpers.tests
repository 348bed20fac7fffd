// Lets tests write batches and displays as the feed would.
import ./batches { Batch, Display, Update }
import ./feed

pub fn at(seconds: Int) -> MonotonicTime { MonotonicTime.distant_past() + 1s * seconds }

pub fn display(text: Str) -> Display {
  reports = feed.parse_line("{text}\n") catch e { panic("{e.message}") }
  Map.of_pairs(reports.map((lift, report) => {
    :state(state) = report else panic("a display has no bare waiting times")
    (copy lift, state)
  }))
}

// Line n arrives at n seconds.
pub fn batch(text: Str, line: Int) -> Batch {
  Map.of_pairs(display(text)
    .map((lift, state) => { (copy lift, Update { state, line, since: at(line) }) }))
}

// The lifts are in alphabetical order.
pub fn words(updates: Batch) -> Text {
  updates.map((lift, update) => "{lift} {update.state.words()}").sorted().join("; ")
}
