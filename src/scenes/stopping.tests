// What is sent and logged when a signal stops the program, or a sign is given up on.
import unix
import server/scenarios { HostProcess, becomes_true, run_command, wait }
import ../fake_signs { Acknowledged, FakeSign, Journal, Received }
import ../main { later_messages, say, start_relay, status_of, three_lifts, with_signs }

with Received = Journal {}, Acknowledged = Journal {}

const stop_signals: List<(unix.SignalKind, Int)> = [(:term, 143), (:int, 130), (:hup, 129)]

type Name = a | b | c | d
type Said = open | hold | closed
type StopSignal = Int where 0 <= it <= 2

// The lifts in each of the log's lines about the sign's closures.
fn logged_closures(process: HostProcess, sign: Str) -> List<Set<Text>> {
  process.stderr().lines().filter_map(line => {
    lifts = try line.strip_prefix("sign {sign}: unacknowledged closures: ")
    Set.of(lifts.words().map(lift => copy lift))
  })
}

test "a signal stops busy and idle drivers, and isn't logged as their failure" with scenarios {
  busy = FakeSign { name: "busy", delay: 20s }
  idle = FakeSign { name: "idle", delay: 10ms }
  with_signs([busy, idle], () => {
    process = start_relay()
    say(process, ["a closed"])
    process.signal(:term)
    expect process.wait_for_exit(3s) == 143
    expect process.stderr() == "sign busy: unacknowledged closures: a\n"
  })
}

test "a signal doesn't finish the feed's last line" with scenarios {
  with_signs([FakeSign { name: "p" }], () => {
    process = start_relay()
    say(process, [three_lifts])
    process.type_text("a closed; b op")
    wait(1s)
    process.signal(:term)
    expect process.wait_for_exit(1s) == 143 and process.stderr() == ""
    expect later_messages("p").is_empty()
  })
}

test "stopping the program names the closures that each sign is owed" with scenarios {
  (signal, exit_code) = stop_signals[each(0..3)]
  (lines, logged) = each(
    ("a closed\nb closed\nb open 2\nc wait 9", "sign p: unacknowledged closures: a b\n"),
    ("c wait 9", ""),
  )

  p = FakeSign { name: "p", faults: [:hangs_at_message(2)] }
  q = FakeSign { name: "q" }
  with_signs([p, q], () => {
    process = start_relay()
    say(process, [three_lifts])
    say(process, lines.lines())
    expect status_of("q") == "q up to date - 0 0"
    process.signal(signal)
    expect process.wait_for_exit(100ms) == exit_code and process.stderr() == logged
  })
}

test "a new driver is owed every closed lift's closure, but only once it's ready" with scenarios {
  is_ready = each(false, true)
  p = FakeSign {
    name: "p",
    faults: [:is_ready_after(2s), :quits_after_message(1, 1s), :hangs_at_message(2)],
  }

  with_signs([p], () => {
    process = start_relay(early_line: "a closed; b open 5")
    wait(if is_ready { 5s } else { 3s })
    expect Acknowledged.of("p") == ["1 a closed; b open 5"]
    expect Received.of("p")[1..] == if is_ready { ["1 a closed; b open 5"] } else { [] }

    process.signal(:term)
    expect process.wait_for_exit(1s) == 143
    owed = if is_ready { "sign p: unacknowledged closures: a\n" } else { "" }
    expect process.stderr() == "sign p: the driver quit with exit code 1\n{owed}"
  })
}

test "giving up on a sign names the closures that it's owed" with scenarios {
  with_signs([FakeSign { name: "p", faults: [:refuses_lift("ridge")] }], () => {
    result = run_command("run signs.json", input: "ridge closed; meadow open 5\n")
    expect result.exit_code == 1
    expect result.stderr.lines().last_items(2) == [
      "sign p: giving up, as the feed has ended. It may be showing the wrong state",
      "sign p: unacknowledged closures: ridge",
    ]
  })
}

test "however the program ends, each closure was acknowledged or is logged once" (
  reports: List<(Name, Said)>,
  is_feed_ended: Bool,
  stop: StopSignal,
) with scenarios {
  closed = Set.of(reports.filter_map(((name, said)) => {
    if said is :closed { copy name.name } else { none }
  }))

  signs = [
    FakeSign { name: "quick" },
    FakeSign { name: "hung", faults: [:hangs_at_message(2)] },
    FakeSign { name: "listed", faults: [:hangs_at_message(2)], settings: [`"lifts": ["a", "b"]`] },
    FakeSign { name: "dark", faults: [:cannot_start] },
  ]

  with_signs(signs, () => {
    process = start_relay()
    say(process, [three_lifts, reports.map(((name, said)) => "{name.name} {said.name}\n").join("")])
    if is_feed_ended {
      process.close_input()
      expect becomes_true(25s, () => process.stderr().contains("sign dark: giving up"))
    }

    process.signal(stop_signals[stop].0)
    expect process.wait_for_exit(1s) is not none
    expect logged_closures(process, "quick").is_empty()
    own = closed.intersection(Set.of(["a", "b"]))
    for (sign, owed) in [("hung", closed), ("listed", own), ("dark", closed)] {
      expect logged_closures(process, sign) == if owed.is_empty() { [] } else { [owed] }
    }
  })
}
