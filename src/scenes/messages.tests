// What a sign is sent next, and what its message is filled with.
import server/scenarios { wait }
import ../fake_signs { Acknowledged, FakeSign, Journal, Received }
import ../main { five_lifts, later_messages, say, start_relay, three_lifts, with_signs }

with Received = Journal {}, Acknowledged = Journal {}

test "a quick sign gets everything, while a slow one gets what matters" with scenarios {
  quick = FakeSign { name: "quick", delay: 10ms }
  slow = FakeSign { name: "slow", delay: 5s }
  with_signs([quick, slow], () => {
    process = start_relay()
    say(process, ["a open 1; b open", "a wait 2", "b closed", "a wait 3", "b open 4"])
    expect Received.of("quick")
      == ["1 a open 1; b open", "2 a open 2", "3 b closed", "4 a open 3", "5 b open 4"]

    process.close_input()
    expect process.wait_for_exit(1m) == 0 and process.stderr() == ""
    expect Received.of("slow") == ["1 a open 1; b open", "2 b closed", "3 b open 4", "4 a open 3"]
  })
}

test "closures go ahead of a reopening, and the rest of its group follows" with scenarios {
  (lines, expected) = each(
    ("a closed; b wait 9\na open; b closed", "a closed; b closed, a open; b closed"),
    (
      "a closed\na open; b closed\nb open; c closed",
      "a closed; b closed; c closed, a open; b open; c closed",
    ),
    ("a closed\na open; b closed; c wait 20", "a closed; b closed, a open; b closed; c open 20"),
    ("a closed; c wait 9\na open; c wait 20", "a closed, a open; c open 20"),
    ("a closed; c wait 9\na open", "a closed; c open 9, a open"),
  )

  with_signs([FakeSign { name: "slow", delay: 5s }], () => {
    process = start_relay()
    say(process, [three_lifts, lines])
    process.close_input()
    expect process.wait_for_exit(1m) == 0
    expect later_messages("slow").join(", ") == expected
  })
}

test "waits that are far off go before the others" with scenarios {
  with_signs([FakeSign { name: "slow", delay: 5s }], () => {
    process = start_relay()
    say(process, [five_lifts, "a wait 9", "b wait 8", "c wait 0", "d wait 30", "b wait 11"])
    say(process, ["e hold", "e open"])
    wait(1m)
    expect later_messages("slow") == ["b open 11", "c open 0", "d open 30", "e open", "a open 9"]
  })
}

test "a message is filled with the most important groups that fit" with scenarios {
  (fill_to, lines, expected) = each(
    (
      3,
      "a wait 6\nb wait 7\nc hold\nd wait 20\ne closed",
      "c hold; d open 20; e closed, a open 6; b open 7",
    ),
    (
      2,
      "a hold\nb wait 20; c wait 6\nd wait 7\ne wait 8",
      "a hold; d open 7, b open 20; c open 6, e open 8",
    ),
    (2, "d hold\na closed\nb closed\nc closed", "a closed; b closed; c closed, d hold"),
    (
      5,
      "a closed\na open; b wait 20\nc wait 6\nd hold\nd open 5",
      "a closed; c open 6, a open; b open 20",
    ),
  )

  with_signs([FakeSign { name: "slow", delay: 5s, settings: ["\"fill_to\": {fill_to}"] }], () => {
    say(start_relay(), [five_lifts, lines])
    wait(1m)
    expect Received.of("slow")[0] == "1 {five_lifts}"
    expect later_messages("slow").join(", ") == expected
  })
}

test "a message never waits to be filled, and has its closures first" with scenarios {
  quick = FakeSign { name: "quick", delay: 10ms, settings: [`"fill_to": 4`] }
  slow = FakeSign { name: "slow", delay: 5s, settings: [`"fill_to": 4`] }
  with_signs([quick, slow], () => {
    say(start_relay(), [five_lifts, "a hold", "b closed"])
    wait(1m)
    expect later_messages("quick") == ["a hold", "b closed"]
    expect Received.of("slow")[1..] == ["2 b closed; a hold"]
  })
}
