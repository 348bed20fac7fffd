// Signs that list their lifts.
import server/scenarios { run_command, wait }
import ../fake_signs { Acknowledged, FakeSign, Journal, Received }
import ../main { five_lifts, later_messages, rows_of, say, start_relay, status_of, with_signs }

with Received = Journal {}, Acknowledged = Journal {}

test "a sign with a list isn't held back by the other lifts, or judged by them" with scenarios {
  p = FakeSign { name: "p", delay: 5s, settings: [`"lifts": ["a", "b"]`] }
  q = FakeSign { name: "q", delay: 5s }
  with_signs([p, q], () => {
    process = start_relay()
    say(process, [five_lifts, "c closed", "a wait 6; c open", "d closed; b wait 7"])
    expect rows_of("p") == ["p a unknown open 6", "p b unknown open 7"]
    expect status_of("p") == "p loading 2 0" and status_of("q") == "q loading 5 0"
    wait(5s)
    expect rows_of("p") == ["p a open 5 open 6", "p b open 5 open 7"]
    wait(1m)
    expect Received.of("p") == ["1 a open 5; b open 5", "2 a open 6", "3 b open 7"]
    expect later_messages("q") == ["b open 7; c closed; d closed", "a open 6; c open"]
    expect status_of("p") == "p up to date - 0 0" and rows_of("p").is_empty()
  })
}

test "a lift that isn't on a sign's list ties nothing together, and is never sent" with scenarios {
  p = FakeSign {
    name: "p",
    delay: 5s,
    faults: [:quits_after_message(3, 2m)],
    settings: [`"lifts": ["a", "b"]`],
  }

  with_signs([p], () => {
    process = start_relay()
    say(process, [five_lifts, "a wait 6; c wait 6", "b wait 7; c wait 7"])
    wait(1m)
    say(process, ["c closed"])
    expect status_of("p") == "p up to date - 0 0"
    expect Received.of("p") == ["1 a open 5; b open 5", "2 a open 6", "3 b open 7"]

    wait(2m)
    expect Received.of("p")[3..] == ["1 a open 6; b open 7"]
    expect status_of("p") == "p up to date - 0 1"
  })
}

test "a mistake about another lift still spoils the line" with scenarios {
  with_signs([FakeSign { name: "p", delay: 5s, settings: [`"lifts": ["a", "b"]`] }], () => {
    say(start_relay(), [five_lifts, "a wait 6; b closed; c shut"])
    wait(1m)
    expect later_messages("p") == ["b closed"]
  })
}

test "a sign is incomplete until each lift on its list has a state" with scenarios {
  is_reported_at_last = each(false, true)
  with_signs([FakeSign { name: "p", delay: 10ms, settings: [`"lifts": ["a", "x"]`] }], () => {
    process = start_relay()
    say(process, ["a open 5", "X closed", "X open", "x wait 3"])
    expect Received.of("p") == ["1 a open 5"]
    expect status_of("p") == "p incomplete - 0 0" and rows_of("p") == ["p x unknown not reported"]

    if is_reported_at_last {
      say(process, ["x hold"])
      expect Received.of("p") == ["1 a open 5", "2 x hold"]
      expect status_of("p") == "p up to date - 0 0" and rows_of("p").is_empty()
    }

    process.close_input()
    expect process.wait_for_exit(1s) == 0
    expect process.stderr() == "feed: no sign lists the lift X\n"
  })
}

test "a lift is logged when it first gets a state, and only if no sign has it" with scenarios {
  (q, logged) = each(
    (FakeSign { name: "q", delay: 10ms, settings: [`"lifts": ["b"]`] }, "d e"),
    (FakeSign { name: "q", delay: 10ms }, ""),
  )

  with_signs([FakeSign { name: "p", delay: 10ms, settings: [`"lifts": ["a"]`] }, q], () => {
    input = "a open; b open; c wait 1; d hold\nd open\ne closed; f open; g shut\ne open\n"
    log = run_command("run signs.json", input: input).stderr.lines()
    expect log.filter_map(line => line.strip_prefix("feed: no sign lists the lift ")).join(" ")
      == logged
  })
}
