import sim
import system { FakeStdin, Stdin }
import ./helpers { at }
import ./layouts { Layout }
import ./lifts { State }
import ./resort { Resort }

// Each line fills one read.
fn long_lines(count: Size) -> Text { "{"a open".pad_end((1 << 16) - 1)}\n".repeat(count) }

test "the signs get a turn after each read, even if the feed never pauses"
    with Stdin = FakeStdin.new(long_lines(5)), Live = Resort.new([Layout {}], at(0)) {
  sim.set_max_delay(0ms)
  var seen = List<Int>()
  _ = tasks.all(
    () => while not Live.progress().has_ended {
      _ = live.feed_moved.wait(forever)
      seen.push_unique(Live.progress().lines)
    },
    read_feed,
  )

  expect seen.last_items(5) == [1, 2, 3, 4, 5]
}

// What may stand between a line's semicolons. Only the first three say that a lift is closed.
table Part    | before: Str | after: Str        | is_mistake: Bool {
  closed      | ""          | " closed"         | false
  spaced      | " \t"       | "  closed \r"     | false
  marked      | "\u{feff}"  | " clo\u{feff}sed" | false
  hold        | ""          | " hold"           | false
  bad_minutes | ""          | " wait -1"        | true
  extra_word  | ""          | " closed now"     | true
  cut_short   | ""          | " close"          | true
  two_names   | "big "      | " closed"         | true
  bad_name    | "\u{1b}"    | " closed"         | true
  not_utf8    | "?"         | " closed"         | true
}

type Name = a | b | c | d

test "whatever else is on a line, its closures count" (parts: List<(Name, Part)>, has_ending: Bool)
    with Live = Resort.new([Layout {}], at(0)) {
  if parts.is_empty() { return }
  text = parts.map(((name, part)) => "{part.before}{name.name}{part.after}").join(";")
  line = concat([text, if has_ending { "\n" } else { "" }]).replace("?", [0xff])
  is_sound = has_ending
    and not parts.any(((_, part)) => part.is_mistake)
    and Set.of(parts.map(((name, _)) => name)).size == parts.size

  var expected = Map<Text, State>()
  for (name, part) in parts {
    if part is :closed | :spaced | :marked { expected[name.name] = :closed }
    if part is :hold and is_sound { expected[name.name] = :hold }
  }

  with Stdin = FakeStdin { input: line } { expect read_feed() == is_sound }
  expect helpers.states_in(Live.snapshot().picture) == expected
  expect Live.progress().lines == 1
}

// Returns the picture and the feed's progress, after a feed that comes in these pieces and then
// ends.
fn after_feed(pieces: [List<u8>], ending: Stdin.read) -> (Text, Int, Int) {
  with Stdin = FakeStdin.new(""), Live = Resort.new([Layout {}], at(0)) {
    for piece in pieces { Stdin.read.answer_next(:ok(piece)) }
    Stdin.read.answer_next(ending)
    is_whole = read_feed()
    progress = Live.progress()
    expect progress.has_ended and is_whole == (ending is :closed and progress.rejected_lines == 0)
    (helpers.words(Live.snapshot().picture), progress.lines, progress.rejected_lines)
  }
}

test "the same bytes have the same effect, wherever and however the feed ends" (
  parts: List<(Name, Part, Bool)>,
  lost_bytes: u8,
  piece_size: u8,
) {
  reports = parts.map(((name, part, is_last)) => {
    "{part.before}{name.name}{part.after}{if is_last { "\n" } else { ";" }}"
  })

  whole = reports.join("").into_bytes()
  bytes = whole[..whole.size - lost_bytes % (whole.size + 1)].replace("?", [0xff])
  pieces = bytes.chunks(Int(piece_size) + 1).map(piece => copy piece)
  expect after_feed(pieces, :failed(:other)) == after_feed(pieces, :closed)
}

test "a line that's too long is ignored once, even if the feed breaks off in it" {
  pieces = List.filled(17, "a closed;".pad_end(1 << 16).into_bytes())
  expect after_feed(pieces, each(:closed, :failed(:other))) == ("", 1, 1)
}
