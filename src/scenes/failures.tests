// Drivers that fail, and what the next ones are sent.
import server/scenarios { becomes_true, wait }
import ../fake_signs { Acknowledged, FakeSign, Fault, Journal, Received }
import ../main { five_lifts, later_messages, rows_of, say, start_relay, status_of, with_signs }

with Received = Journal {}, Acknowledged = Journal {}

test "a driver that fails is replaced, and its sign loses no closure" with scenarios {
  (fault, logged) = each(
    (Fault.quits_at_message(2), "the driver quit with exit code 1"),
    (Fault.hangs_at_message(2), "the driver didn't answer within 30s"),
    (Fault.babbles_at_message(2), "the driver unexpectedly said oops"),
  )

  faulty = FakeSign { name: "faulty", delay: 1200ms, faults: [fault] }
  sound = FakeSign { name: "sound", delay: 10ms }
  with_signs([faulty, sound], () => {
    process = start_relay()
    say(process, ["a open 1; b open 2; c hold", "a closed", "a open 3"])
    expect Received.of("sound").size == 3
    wait(1m)
    expect Received.of("faulty") == [
      "1 a open 1; b open 2; c hold",
      "2 a closed",
      "1 a closed",
      "2 a open 3; b open 2; c hold",
    ]
    expect process.stderr().contains("sign faulty: {logged}")
  })
}

test "a driver that has worked is replaced within half a second, every time" with scenarios {
  flaky = FakeSign {
    name: "flaky",
    delay: 10ms,
    faults: [:each_driver_quits_at_its_second_message],
  }

  with_signs([flaky], () => {
    process = start_relay()
    say(process, ["a open 0"])
    for minutes in 1..=12 {
      say(process, ["a wait {minutes}"])
      wait(100ms)
      expect Received.of("flaky").last_items(2) == ["2 a open {minutes}", "1 a open {minutes}"]
    }
  })
}

test "a broken driver is tried for as long as the feed lasts, and then given up on" with scenarios {
  dark = FakeSign { name: "dark", faults: [:cannot_start] }
  sound = FakeSign { name: "sound", delay: 10ms }
  with_signs([dark, sound], () => {
    process = start_relay()
    say(process, ["a closed"])
    wait(5m)
    expect process.exit_code() is none and Received.of("sound") == ["1 a closed"]
    expect 30 <= process.stderr().count("exit code 127") <= 70

    process.close_input()
    expect process.wait_for_exit(1m) == 1
    expect process.stderr().contains("sign dark: giving up")
  })
}

test "a driver that's never ready times out, and its sign is down" with scenarios {
  p = FakeSign { name: "p", faults: [:is_ready_after(24h)], settings: [`"timeout_seconds": 1`] }
  with_signs([p], () => {
    process = start_relay(early_line: "a closed")
    wait(100ms)
    expect process.stderr() == "sign p: the driver didn't answer within 1s\n"
    expect status_of("p") == "p driver down 1 1" and rows_of("p") == ["p a unknown closed"]
  })
}

test "a closure reaches a driver that's too slow for the whole picture" with scenarios {
  p = FakeSign {
    name: "p",
    faults: [:takes_for_each_lift(300ms)],
    settings: [`"timeout_seconds": 1`, `"repaint_seconds": 2`],
  }

  with_signs([p], () => {
    process = start_relay()
    say(process, five_lifts.split_text("; ").list())
    expect becomes_true(10s, () => process.stderr().contains("didn't answer within 1s"))

    process.type_text("e closed\n")
    expect becomes_true(10s, () => Acknowledged.of("p").has("1 e closed"))
    expect status_of("p").starts_with("p loading ")
    for _ in 0..100 {
      wait(300ms)
      expect not status_of("p").contains("up to date")
    }
  })
}

test "a closure reaches a driver that refuses another lift, and the pauses grow" with scenarios {
  with_signs([FakeSign { name: "p", faults: [:refuses_lift("Gondola")] }], () => {
    process = start_relay()
    say(process, ["ridge open 5", "Gondola open 6"])
    wait(1500ms)
    process.type_text("ridge closed\n")
    wait(10s)
    expect Acknowledged.of("p").has("1 ridge closed")
    expect status_of("p").words().list().last()?.to_int() is some(failures) and failures < 10
  })
}

test "closures go alone from a failed picture until one is acknowledged" with scenarios {
  p = FakeSign {
    name: "p",
    faults: [:is_ready_after(1s), :quits_at_message(1), :quits_after_message(4, 2m)],
  }

  with_signs([p], () => {
    process = start_relay(early_line: "a open 5; b open 5; c closed")
    wait(500ms)
    expect Received.of("p") == ["1 c closed; a open 5; b open 5"]

    say(process, ["a closed; b wait 9"])
    wait(2s)
    expect later_messages("p") == ["a closed; c closed", "a closed; b open 9; c closed"]
    expect status_of("p") == "p up to date - 0 1"

    say(process, ["b closed; a open 3"])
    wait(3m)
    expect Received.of("p")[3..] == ["3 b closed; a open 3", "1 b closed; c closed; a open 3"]
  })
}

test "a closure that goes alone isn't filled, and the picture after it is" with scenarios {
  p = FakeSign {
    name: "p",
    faults: [:is_ready_after(1s), :refuses_message(1), :stalls_at_message(2, 2s)],
    settings: [`"lifts": ["a", "b", "d"]`, `"fill_to": 4`],
  }

  with_signs([p], () => {
    process = start_relay(early_line: "a open 5; b closed; c closed")
    wait(2s)
    expect Received.of("p") == ["1 b closed; a open 5", "1 b closed"]
    expect Acknowledged.of("p").is_empty()

    say(process, ["d hold"])
    wait(2s)
    expect later_messages("p") == ["b closed", "a open 5; b closed; d hold"]
    expect Received.of("p")[2].starts_with("2 b closed; ")
    expect status_of("p") == "p up to date - 0 1"
  })
}
