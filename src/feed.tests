import ./lifts { State }

test "a line has any number of reports" {
  reports = parse_line("a closed;b open 15 ; Hörnli\twait 0; d hold; e open;\r\n")
  expect reports.keys() == ["a", "b", "Hörnli", "d", "e"]
  expect reports.values()
    == [:state(:closed), :state(:open(15)), :wait(0), :state(:hold), :state(:open(none))]
  expect parse_line(" \n").is_empty()
}

test "a byte-order mark isn't part of a name" {
  expect parse_line("\u{feff}a closed\n").keys() == ["a"]
}

// Pieces of names, and of the space around them.
table Piece       | spelling: Str {
  letter          | "a"
  accented        | "ö"
  space           | " "
  tab             | "\t"
  byte_order_mark | "\u{feff}"
  no_break_space  | "\u{a0}"
  joiner          | "\u{200d}"
}

// The lifts that a line names, or none if it's refused.
fn lifts_in(line: Str) -> List<Lift>? {
  parse_line("{line}\n").keys() catch _ { none }
}

test "a report names the same lift wherever it is on its line" (pieces: List<Piece>) {
  report = "{pieces.map(piece => piece.spelling).join("")} closed"
  alone = lifts_in(report)
  expect lifts_in("{report}; z hold") == alone.map(names => names + ["z"])
  expect lifts_in("z hold;{each("", " ")}{report}") == alone.map(names => ["z"] + names)
}

test "a state reads back from its words" (state: State) {
  expect parse_line("a {state.words()}\n").values() == [:state(state)]
}

test "one bad report spoils its line" {
  expect parse_line(
    "a closed; {each("b", "b shut", "b wait", "b closed 5", "b open 1 2")}\n"
  ) fails :bad_report
  expect parse_line(
    "a wait {each("-1", "+1", "1.5", "soon", "9223372036854775808")}\n"
  ) fails :bad_minutes
}

test "damaged lines are refused" {
  expect parse_line("a closed; a open\n") fails :repeated_lift
  expect parse_line("a\u{1b}[2J open\n") fails :bad_name
  expect parse_line([0xff, '\n']) fails :not_utf8
  expect parse_line("a wait 1") fails :unfinished
}

test "a bad line's closures are those reports that are just a name and \"closed\"" {
  expect closures_in("a closed; b shut; c open; a open; d closed 5; closed; e closed").keys()
    == ["a", "e"]
}

test "any bytes are read or refused" (line: List<u8>) {
  reports = parse_line(concat([line, "\n"])) catch _ { return }
  expect reports.all((lift, _) => not lift.has(';') and not lift.has(' ') and not lift.has('\n'))
}

fn is_given_by_a_line(name: Str) -> Bool {
  line = "{name} open\n"
  line.size <= max_line_bytes and (parse_line(line) catch _ { Map() }).has(name)
}

test "a list may have just the names that a line can give" (start: Text, end: Text) {
  name = start + each("", "a", " ", ";", "\u{feff}", "\u{a0}", "\u{200b}", "\n") + end
  expect can_name(name) == is_given_by_a_line(name)
}

test "a name has to fit on a line" {
  expect can_name("a".repeat(max_line_bytes - 6)) and not can_name("a".repeat(max_line_bytes - 5))
}
