// The feed's format. A line has reports that belong together, with semicolons between them:
//
//     gondola closed; ridge open 15; meadow wait 3
import ./lifts { Lift, Minutes, Report }

// This has room for tens of thousands of reports. It stops a broken feed from filling the memory.
pub const max_line_bytes = 1 << 20

pub table Problem | message: LogLine {
  not_utf8        | "it isn't UTF-8"
  bad_report      | "expected a lift and then open, open MINUTES, wait MINUTES, hold or closed"
  bad_name        | "a lift's name has a space or a control character"
  bad_minutes     | "a waiting time isn't a whole number of minutes"
  repeated_lift   | "it names a lift twice"
  too_long        | "it's longer than 1 MiB"
  unfinished      | "the feed ended in the middle of it"
}

// Names are passed to drivers and shown to operators as they are, so each has to be one word.
pub fn is_name(word: Str) -> Bool {
  for char in word.chars {
    if char.is_space() or char.is_unsafe_to_print() { return false }
  }

  not word.is_empty()
}

const byte_order_mark = "\u{feff}"

// Returns true if a line could give a state to a lift of this name.
pub fn can_name(lift: Str) -> Bool {
  is_name(lift)
    and not lift.has(';')
    and not lift.contains(byte_order_mark)
    and lift.size <= max_line_bytes - " open\n".size
}

// Reads a line with its line ending. One that has none may have lost digits or whole reports.
// A blank line has no reports.
pub fn parse_line(line: [u8]) -> Map<Lift, Report> {
  if not line.ends_with("\n") { fail Problem.unfinished }
  parse_reports(line)
}

fn parse_reports(bytes: [u8]) -> Map<Lift, Report> {
  text = bytes.utf8() else fail Problem.not_utf8
  var reports = Map<Lift, Report>()

  // A byte-order mark would become part of a name, and so pass one lift off as another.
  unmarked = text.replace(byte_order_mark, "")
  for part in unmarked.split(';') {
    words = part.words().list()
    lift = words.first() else continue
    if not is_name(lift) { fail Problem.bad_name }

    // Otherwise "gondola closed; gondola open" would hide a closure.
    if reports.has(lift) { fail Problem.repeated_lift }
    reports[lift] = parse_report(words[1..])
  }

  reports
}

// The closures on a line that has a mistake. Each report is read as if it were a line by itself.
pub fn closures_in(line: [u8]) -> Map<Lift, Report> {
  var closures = Map<Lift, Report>()
  for part in line.split(';') {
    reports = parse_reports(part) catch _ { continue }
    for lift, report in reports {
      if report is :state(:closed) { closures[lift] = report }
    }
  }

  closures
}

fn parse_report(words: [Str]) -> Report {
  match words {
    ["open"] => :state(:open(none))
    ["open", minutes] => :state(:open(parse_minutes(minutes)))
    ["wait", minutes] => :wait(parse_minutes(minutes))
    ["hold"] => :state(:hold)
    ["closed"] => :state(:closed)
    else => fail Problem.bad_report
  }
}

fn parse_minutes(word: Str) -> Minutes {
  number = word.parse_digits(10) else fail Problem.bad_minutes
  Minutes.of(number) else fail Problem.bad_minutes
}
