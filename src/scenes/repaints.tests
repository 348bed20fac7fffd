// Signs that have `repaint_seconds`.
import server/scenarios { run_command, wait }
import ../fake_signs { Acknowledged, FakeSign, Journal, Received }
import ../main { later_messages, say, start_relay, status_of, with_signs }

with Received = Journal {}, Acknowledged = Journal {}

// Expects the sign's next message after this long, give or take a tenth of a second.
fn expect_after(pause: Duration, sign: Str, message: Str) {
  earlier = Received.of(sign)
  wait(pause - 100ms)
  expect Received.of(sign) == earlier
  wait(200ms)
  expect Received.of(sign)[earlier.size..] == [message]
}

test "a sign is repainted though nothing changes, if it asks for that" with scenarios {
  p = FakeSign { name: "p", settings: [`"repaint_seconds": 2`] }
  q = FakeSign { name: "q" }
  with_signs([p, q], () => {
    _ = start_relay(early_line: "a open 5; b hold; c closed")
    expect Received.of("p") == ["1 c closed; a open 5; b hold"]
    expect_after(1s, "p", "2 c closed; a open 5; b hold")
    expect_after(1900ms, "p", "3 c closed; a open 5; b hold")
    wait(1m)
    expect Received.of("q") == ["1 c closed; a open 5; b hold"]
  })
}

test "other messages don't put off a repaint" with scenarios {
  with_signs([FakeSign { name: "p", settings: [`"repaint_seconds": 2`] }], () => {
    say(start_relay(early_line: "a open 5; b open 5"), ["a wait 6"])
    expect Received.of("p")[1..] == ["2 a open 6"]
    expect_after(500ms, "p", "3 a open 6; b open 5")
  })
}

test "an overdue repaint goes once, and carries the waiting changes" with scenarios {
  p = FakeSign {
    name: "p",
    faults: [:stalls_at_message(2, 6s)],
    settings: [`"repaint_seconds": 2`],
  }

  with_signs([p], () => {
    process = start_relay(early_line: "a open 5; b open 5; c open 5; d open 5")
    say(process, ["a wait 6", "b wait 7", "c hold"])
    expect_after(4500ms, "p", "3 a open 6; b open 7; c hold; d open 5")
    expect status_of("p") == "p up to date - 0 0"
    expect_after(1900ms, "p", "4 a open 6; b open 7; c hold; d open 5")
  })
}

test "a repaint's time counts from acknowledgments, and may be a fraction" with scenarios {
  with_signs([FakeSign { name: "p", delay: 700ms, settings: [`"repaint_seconds": 0.5`] }], () => {
    process = start_relay()
    wait(1m)
    expect Received.of("p").is_empty()
    say(process, ["a open 5"])
    expect_after(700ms, "p", "2 a open 5")
    expect_after(1100ms, "p", "3 a open 5")
  })
}

test "a sign is loading during a repaint that has a lift which is new to it" with scenarios {
  p = FakeSign {
    name: "p",
    faults: [:stalls_at_message(2, 2s), :stalls_at_message(3, 1s)],
    settings: [`"repaint_seconds": 1`],
  }

  with_signs([p], () => {
    say(start_relay(), ["a open 5", "a wait 6", "b open 2"])
    expect_after(1s, "p", "3 a open 6; b open 2")
    expect status_of("p") == "p loading 1 0"
    wait(1s)
    expect status_of("p") == "p up to date - 0 0"
    expect Received.of("p") == ["1 a open 5", "2 a open 6", "3 a open 6; b open 2"]
  })
}

test "a repaint has just the listed lifts that have a state" with scenarios {
  p = FakeSign { name: "p", settings: [`"lifts": ["a", "x"]`, `"repaint_seconds": 2`] }
  with_signs([p], () => {
    _ = start_relay(early_line: "a open 5; b open 5")
    expect_after(1s, "p", "2 a open 5")
    expect status_of("p") == "p incomplete - 0 0"
  })
}

test "a due repaint carries a closure, but follows one that's over" with scenarios {
  (line, expected) = each(
    ("b wait 7", "a closed; b open 7; c open 6"),
    ("a open 9; b wait 7", "a closed, a open 9; b open 7; c open 6"),
  )

  p = FakeSign {
    name: "p",
    faults: [:stalls_at_message(2, 3s)],
    settings: [`"repaint_seconds": 2`],
  }

  with_signs([p], () => {
    say(start_relay(early_line: "a open 5; b open 5; c open 5"), ["c wait 6", "a closed", line])
    wait(3s)
    expect later_messages("p")[1..].join(", ") == expected
  })
}

test "a repaint finds a driver that has hung, and the next one begins afresh" with scenarios {
  p = FakeSign {
    name: "p",
    faults: [:hangs_at_message(2)],
    settings: [`"timeout_seconds": 3`, `"repaint_seconds": 2`],
  }

  with_signs([p], () => {
    process = start_relay(early_line: "a open 5")
    expect status_of("p") == "p up to date - 0 0"
    wait(2s)
    expect run_command("status").stdout.words().list().join(" ").ends_with("p behind 1.0s 0 0")
    wait(1900ms)
    expect status_of("p") == "p behind 0 0"
    wait(200ms)
    expect status_of("p").ends_with(" 1") and process.stderr().contains("didn't answer within 3s")

    while Received.of("p").size < 3 { wait(10ms) }
    expect Received.of("p") == ["1 a open 5", "2 a open 5", "1 a open 5"]
    expect_after(2s, "p", "2 a open 5")
  })
}

test "no repaint is sent after the feed has ended" with scenarios {
  p = FakeSign {
    name: "p",
    faults: [:stalls_at_message(2, 3s)],
    settings: [`"repaint_seconds": 2`],
  }

  with_signs([p], () => {
    process = start_relay(early_line: "a open 5; b open 5")
    say(process, ["a wait 6", "b wait 7"])
    process.close_input()
    expect process.wait_for_exit(1m) == 0 and later_messages("p") == ["a open 6", "b open 7"]
  })
}
