// What the tests in scenes/ share. They run the real main on a simulated machine.
import io
import unix
import server/scenarios {
  CommandResult, HostProcess, becomes_true, run_command, start_command, wait,
}
import ./fake_signs { Acknowledged, FakeSign, Journal, Received }

with Received = Journal {}, Acknowledged = Journal {}

// First lines, which keep a slow sign busy while the rest of the feed arrives.
pub const three_lifts = "a open 5; b open 5; c open 5"
pub const five_lifts = "a open 5; b open 5; c open 5; d open 5; e open 5"

// Runs the scene on a machine that has the program, and these signs in signs.json.
pub fn with_signs(signs: [FakeSign], scene: fn()) {
  files: [(Str, [u8])] = [("signs.json", fake_signs.config_for(signs))]
  scenarios.run(
    main,
    autostart: false,
    files: files,
    other_programs: _ => fake_signs.run_driver(signs),
    scene,
  )
}

// Starts the program, and gives its drivers a second to get ready. The feed has any early line from
// the start, so that's in their first picture.
pub fn start_relay(early_line: Str? = none) -> HostProcess {
  process = start_command("run signs.json")
  if early_line is some(line) { process.type_text("{line}\n") }
  wait(1s)
  process
}

// Writes the lines half a second apart.
pub fn say(process: HostProcess, lines: [Str]) {
  for line in lines {
    process.type_text("{line}\n")
    wait(500ms)
  }
}

// The messages after the sign's first, with the lifts in alphabetical order.
pub fn later_messages(sign: Str) -> List<Text> {
  Received.of(sign)[1..]
    .map(line => (line.cut(' ').1 else "").split_text("; ").list().sorted().join("; "))
}

// The status's line for a sign, with single spaces and no time.
pub fn status_of(sign: Str) -> Text {
  result = run_command("status")
  expect result.exit_code == 0
  line =
    result.stdout.lines().first_where(line => line.starts_with("{sign} ")) else panic("no line")
  line.words().filter(word => not word.contains(".")).join(" ")
}

// The status's rows about the sign's lifts, with single spaces.
pub fn rows_of(sign: Str) -> List<Text> {
  report = run_command("status").stdout
  details = report.cut_text("SHOULD SHOW\n").1 else return []
  details.lines().filter(row => row.starts_with("{sign} ")).map(row => row.words().list().join(" "))
}

test "an empty feed, a missing config and the help" with scenarios {
  with_signs([FakeSign { name: "base", delay: 10ms }], () => {
    expect run_command("run signs.json") == CommandResult {}
    expect run_command("run missing.json").exit_code == 2
    expect run_command("--help").stdout.contains("usage")
  })
}

test "a signal stops busy and idle drivers, and isn't logged as their failure" with scenarios {
  busy = FakeSign { name: "busy", delay: 20s }
  idle = FakeSign { name: "idle", delay: 10ms }
  with_signs([busy, idle], () => {
    process = start_relay()
    say(process, ["a closed"])
    process.signal(:term)
    expect process.wait_for_exit(3s) == 143
    expect process.stderr() == "sign busy: unacknowledged closures: a\n"
  })
}

test "there's no status without a running copy, and no second copy beside one" with scenarios {
  with_signs([FakeSign { name: "base", delay: 10ms }], () => {
    expect run_command("status").exit_code == 1
    first = start_relay()
    expect run_command("run signs.json", input: "a open\n").exit_code == 2
    expect Received.of("base").is_empty() and status_of("base") == "base up to date - 0 0"

    first.signal(:kill)
    expect run_command("run signs.json", input: "a open\n") == CommandResult {}
  })
}

// Ways to name two sockets.
table Socket | option: Str                     | file: Str {
  usual      | ""                              | "slowsigns.sock"
  relative   | "--socket ./slowsigns.sock"     | "slowsigns.sock"
  absolute   | "--socket /here/slowsigns.sock" | "slowsigns.sock"
  other      | "--socket other.sock"           | "other.sock"
}

type Event = start(Socket) | kill(Socket) | stop(Socket) | delete(Socket) | replace_config

test "a copy starts just when no other has its socket, whatever becomes of the files" (
  events: List<Event>,
) with scenarios {
  with_signs([FakeSign { name: "p" }], () => {
    var running = Map<Text, HostProcess>()
    for number, event in events {
      match event {
        :start(socket) => {
          process = start_command("run signs.json {socket.option}".trim())
          process.type_text("a open {number}\n")
          wait(1s)
          is_second = running.has(socket.file)
          expect process.exit_code() == if is_second { 2 } else { none }
          expect Received.of("p").has("1 a open {number}") == not is_second
          if not is_second { running[socket.file] = process }
        }

        :kill(socket) | :stop(socket) => {
          process = running.swap_remove(socket.file) else continue
          process.signal(if event is :kill(_) { :kill } else { :term })
          _ = process.wait_for_exit(1s)
        }

        :delete(socket) => io.remove("./{socket.file}") catch e { panic("{e}") }
        :replace_config => {
          config_text = scenarios.read_file("signs.json") else panic("there's a config")
          scenarios.remove_file("signs.json")
          scenarios.write_file("signs.json", config_text)
        }
      }
    }
  })
}

test "a bad setting is refused before any driver starts" with scenarios {
  (setting, reason) = each(
    (`"lifts": []`, "can't be empty"),
    (`"lifts": ["a", "a"]`, "names a lift twice"),
    (`"lifts": ["a b"]`, "has a name that the feed could never give"),
    (`"lifts": ["a;b"]`, "has a name that the feed could never give"),
    (`"fill_to": 0`, "has to be at least 1"),
    (`"fill_to": 1.5`, "whole number"),
    (`"repaint_seconds": 0`, "repaint_seconds has to be above 0"),
    (`"repaint_seconds": -1`, "repaint_seconds has to be above 0"),
    (`"repaint_seconds": "soon"`, "repaint_seconds must be a number of seconds"),
    (`"repaint_seconds": null`, "repaint_seconds is null"),
  )

  sound = FakeSign { name: "sound", delay: 10ms }
  p = FakeSign { name: "p", delay: 10ms, settings: [setting] }
  with_signs([sound, p], () => {
    result = run_command("run signs.json", input: "a open\n")
    expect result.exit_code == 2 and result.stderr.contains(reason)
    expect Received.of("sound").is_empty() and Received.of("p").is_empty()
  })
}

const stop_signals: List<(unix.SignalKind, Int)> = [(:term, 143), (:int, 130), (:hup, 129)]

test "stopping the program names the closures that each sign is owed" with scenarios {
  (signal, exit_code) = stop_signals[each(0..3)]
  (lines, logged) = each(
    ("a closed\nb closed\nb open 2\nc wait 9", "sign p: unacknowledged closures: a b\n"),
    ("c wait 9", ""),
  )

  p = FakeSign { name: "p", faults: [:hangs_at_message(2)] }
  q = FakeSign { name: "q" }
  with_signs([p, q], () => {
    process = start_relay()
    say(process, [three_lifts])
    say(process, lines.lines())
    expect status_of("q") == "q up to date - 0 0"
    process.signal(signal)
    expect process.wait_for_exit(100ms) == exit_code and process.stderr() == logged
  })
}

test "giving up on a sign names the closures that it's owed" with scenarios {
  with_signs([FakeSign { name: "p", faults: [:refuses_lift("ridge")] }], () => {
    result = run_command("run signs.json", input: "ridge closed; meadow open 5\n")
    expect result.exit_code == 1
    expect result.stderr.lines().last_items(2) == [
      "sign p: giving up, as the feed has ended. It may be showing the wrong state",
      "sign p: unacknowledged closures: ridge",
    ]
  })
}

type Name = a | b | c | d
type Said = open | hold | closed
type StopSignal = Int where 0 <= it <= 2

// The lifts in each of the log's lines about the sign's closures.
fn logged_closures(process: HostProcess, sign: Str) -> List<Set<Text>> {
  process.stderr().lines().filter_map(line => {
    lifts = try line.strip_prefix("sign {sign}: unacknowledged closures: ")
    Set.of(lifts.words().map(lift => copy lift))
  })
}

test "however the program ends, each closure was acknowledged or is logged once" (
  reports: List<(Name, Said)>,
  is_feed_ended: Bool,
  stop: StopSignal,
) with scenarios {
  closed = Set.of(reports.filter_map(((name, said)) => {
    if said is :closed { copy name.name } else { none }
  }))

  signs = [
    FakeSign { name: "quick" },
    FakeSign { name: "hung", faults: [:hangs_at_message(2)] },
    FakeSign { name: "listed", faults: [:hangs_at_message(2)], settings: [`"lifts": ["a", "b"]`] },
    FakeSign { name: "dark", faults: [:cannot_start] },
  ]

  with_signs(signs, () => {
    process = start_relay()
    say(process, [three_lifts, reports.map(((name, said)) => "{name.name} {said.name}\n").join("")])
    if is_feed_ended {
      process.close_input()
      expect becomes_true(25s, () => process.stderr().contains("sign dark: giving up"))
    }

    process.signal(stop_signals[stop].0)
    expect process.wait_for_exit(1s) is not none
    expect logged_closures(process, "quick").is_empty()
    own = closed.intersection(Set.of(["a", "b"]))
    for (sign, owed) in [("hung", closed), ("listed", own), ("dark", closed)] {
      expect logged_closures(process, sign) == if owed.is_empty() { [] } else { [owed] }
    }
  })
}

test "a signal doesn't finish the feed's last line" with scenarios {
  with_signs([FakeSign { name: "p" }], () => {
    process = start_relay()
    say(process, [three_lifts])
    process.type_text("a closed; b op")
    wait(1s)
    process.signal(:term)
    expect process.wait_for_exit(1s) == 143 and process.stderr() == ""
    expect later_messages("p").is_empty()
  })
}
