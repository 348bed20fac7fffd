// What operators see while the program runs.
import tasks
import server/scenarios { run_command, wait }
import ../fake_signs { Acknowledged, FakeSign, Journal, Received }
import ../main { say, start_relay, status_of, with_signs }

with Received = Journal {}, Acknowledged = Journal {}

test "the status follows a sign through a restart" with scenarios {
  with_signs([FakeSign { name: "hill", delay: 5s, faults: [:quits_at_message(2)] }], () => {
    process = start_relay()
    say(process, ["a open 1; b open 2"])
    wait(6s)
    expect status_of("hill") == "hill up to date - 0 0"

    say(process, ["a closed"])
    expect status_of("hill") == "hill behind 1 0"
    wait(7s)
    expect status_of("hill") == "hill loading 2 1"
    wait(5s)
    expect status_of("hill") == "hill up to date - 0 1"
    expect Received.of("hill").last() == "1 a closed; b open 2"
  })
}

test "operators can ask at once, while the feed and the drivers are busy" with scenarios {
  quick = FakeSign { name: "quick", delay: 10ms }
  slow = FakeSign { name: "slow", delay: 900ms }
  with_signs([quick, slow], () => {
    process = start_relay()
    (_, results) = simulate(
      only: [],
      () => tasks.all(
        () => say(process, ["a open 1", "a closed", "a open 2"]),
        () => tasks.map_index(3, _ => run_command("status")),
      ),
    )

    expect results.all(result => result.exit_code == 0 and result.stdout.contains("slow "))
    process.close_input()
    expect process.wait_for_exit(5m) == 0
    for sign in ["quick", "slow"] {
      messages = Received.of(sign).map(line => copy (line.cut(' ').1 else ""))
      expect messages.last_items(2) == ["a closed", "a open 2"]
    }
  })
}
