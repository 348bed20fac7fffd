import ./lifts { State }

test "a line has any number of reports" {
  reports = parse_line("a closed;b open 15 ; Hörnli\twait 0; d hold; e open;\r\n")
  expect reports.keys() == ["a", "b", "Hörnli", "d", "e"]
  expect reports.values()
    == [:state(:closed), :state(:open(15)), :wait(0), :state(:hold), :state(:open(none))]
  expect parse_line(" \n").is_empty()
}

test "a byte-order mark isn't part of a name" {
  expect parse_line("\u{feff}a closed\n").keys() == ["a"]
}

test "a state reads back from its words" (state: State) {
  expect parse_line("a {state.words()}\n").values() == [:state(state)]
}

test "one bad report spoils its line" {
  expect parse_line(
    "a closed; {each("b", "b shut", "b wait", "b closed 5", "b open 1 2")}\n"
  ) fails :bad_report
  expect parse_line(
    "a wait {each("-1", "+1", "1.5", "soon", "9223372036854775808")}\n"
  ) fails :bad_minutes
}

test "damaged lines are refused" {
  expect parse_line("a closed; a open\n") fails :repeated_lift
  expect parse_line("a\u{1b}[2J open\n") fails :bad_name
  expect parse_line([0xff, '\n']) fails :not_utf8
  expect parse_line("a wait 1") fails :unfinished
}

test "any bytes are read or refused" (line: List<u8>) {
  reports = parse_line(concat([line, "\n"])) catch _ { return }
  expect reports.all((lift, _) => not lift.has(';') and not lift.has(' ') and not lift.has('\n'))
}
