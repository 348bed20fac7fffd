// Lines of the feed that are wrong or odd.
import server/scenarios { run_command, wait }
import ../fake_signs { Acknowledged, FakeSign, Journal, Received }
import ../main { later_messages, say, start_relay, three_lifts, with_signs }

with Received = Journal {}, Acknowledged = Journal {}

test "a bad line with no closure is reported and skipped" with scenarios {
  with_signs([FakeSign { name: "base", delay: 10ms }], () => {
    result = run_command("run signs.json", input: "a open 5\n\na hold; b shut\nb closed\na wait 1")
    expect result.exit_code == 1 and Received.of("base").join(" ").contains("b closed")
    expect not Received.of("base").join(" ").contains("hold")
    expect result.stderr.contains("line 3 was ignored: expected a lift")
    expect result.stderr.contains("line 5 was ignored: the feed ended in the middle of it")
  })
}

test "a line with a mistake still gives its closures" with scenarios {
  with_signs([FakeSign { name: "slow", delay: 5s }], () => {
    process = start_relay()
    say(process, [three_lifts, "a closed; b wait -1; c wait 7", "b closed; b open", "c closed now"])
    expect run_command("status").stdout.starts_with("feed: 4 lines (3 ignored)")
    process.close_input()
    expect process.wait_for_exit(1m) == 1 and later_messages("slow") == ["a closed; b closed"]
    expect process.stderr().lines() == [
      "feed: line 2 was ignored: a waiting time isn't a whole number of minutes. 1 closure was taken from it",
      "feed: line 3 was ignored: it names a lift twice. 1 closure was taken from it",
      "feed: line 4 was ignored: expected a lift and then open, open MINUTES, wait MINUTES, hold or closed",
    ]
  })
}

test "the closures on a bad last line are counted, and sent before the exit" with scenarios {
  with_signs([FakeSign { name: "p", delay: 5s }], () => {
    process = start_relay()
    say(process, ["a closed; b closed; c shut"])
    expect Received.of("p") == ["1 a closed; b closed"]
    expect process.stderr().ends_with(". 2 closures were taken from it\n")

    process.close_input()
    wait(1s)
    summary = run_command("status").stdout.lines()[0]
    expect summary == "feed: 1 line (1 ignored), the latest 1.5s ago, ended"
    expect process.wait_for_exit(1m) == 1 and Acknowledged.of("p") == ["1 a closed; b closed"]
  })
}

test "a line that's cut short or isn't UTF-8 still gives its closures" with scenarios {
  rest: List<u8> = each(copy "b wai".bytes, [0xff, '\n'], [])
  with_signs([FakeSign { name: "base", delay: 10ms }], () => {
    result = run_command("run signs.json", input: concat(["a open 5\na closed; ", rest]))
    expect result.exit_code == 1 and Received.of("base").join(" ").ends_with("a closed")
  })
}

test "a lift whose name comes with a byte-order mark can be closed in mid-line" with scenarios {
  with_signs([FakeSign { name: "base", delay: 10ms }], () => {
    process = start_relay()
    say(process, ["\u{feff}a open 5", "b open; \u{feff}a closed"])
    expect Received.of("base") == ["1 a open 5", "2 a closed; b open"]
  })
}

test "a line of over 1 MiB is skipped to its end, and one of 1 MiB is read" with scenarios {
  with_signs([FakeSign { name: "base", delay: 10ms }], () => {
    longest = "a closed".pad_end((1 << 20) - 1)
    too_long = "b closed;".pad_end((1 << 20) - 8) + "c closed"
    result = run_command("run signs.json", input: "{too_long}\n{longest}\nd shut\n")
    expect result.exit_code == 1 and Received.of("base") == ["1 a closed"]
    expect result.stderr.contains("line 1 was ignored: it's longer than 1 MiB")
    expect result.stderr.contains("line 3 was ignored: expected a lift")
  })
}
