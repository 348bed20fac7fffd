// The report that operators read.
import unicode
import ./batches { Batch }
import ./resort { FeedProgress, Resort }
import ./signs { Sign }

// `names` has the name of each of the resort's signs.
pub fn report(resort: Resort, names: [Text], now: MonotonicTime) -> Text {
  require names.size == resort.signs.size

  var overview: List<List<Text>> = [["SIGN", "STATE", "BEHIND", "WRONG", "FAILURES"]]
  var details: List<List<Text>> = [["SIGN", "LIFT", "SHOWS", "SHOULD SHOW"]]
  for id, sign in resort.signs {
    overview.push([
      names[id],
      sign.condition(resort.picture).words,
      if sign.behind_since() is some(since) { seconds(now - since) } else { "-" },
      "{sign.wrong_lifts(resort.picture).size}",
      "{sign.failures}",
    ])
    details.append(lift_rows(names[id], sign, resort.picture))
  }

  var text = "{feed_summary(resort.feed, now)}\n\n"
  text.add(unicode.format_table(overview, [:left, :left, :right, :right, :right]))
  if details.size > 1 { text.add("\n{unicode.format_table(details, [])}") }
  text
}

// A row for each lift that the sign shows wrongly, whose closure it has yet to acknowledge, or that
// it lists and the feed has given no state.
fn lift_rows(name: Str, sign: Sign, picture: Batch) -> List<List<Text>> {
  wrong = sign.wrong_lifts(picture)
  owed = sign.owed_closures()
  var rows = List<List<Text>>()
  for lift in (picture.keys() + sign.layout.unreported(picture)).sorted() {
    state = picture.get(lift)?.state else {
      rows.push([name, lift, "unknown", "not reported"])
      continue
    }

    if not wrong.has(lift) and not owed.has(lift) { continue }
    shown = sign.display.get(lift)?.words() else "unknown"
    first = if owed.has(lift) and state is not :closed { "closed, then " } else { "" }
    rows.push([name, lift, shown, "{first}{state.words()}"])
  }

  rows
}

fn feed_summary(feed: FeedProgress, now: MonotonicTime) -> Text {
  var text = "feed: {feed.lines.with_noun("line", "lines")}"
  if feed.rejected_lines > 0 { text.add(" ({feed.rejected_lines.with_commas()} ignored)") }
  if feed.last_line_at is some(last) { text.add(", the latest {seconds(now - last)} ago") }
  if feed.has_ended { text.add(", ended") }
  text
}

fn seconds(time: Duration) -> Text { "{time.float_seconds().to_fixed(1)}s" }
