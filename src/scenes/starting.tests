// What keeps the program from starting: a bad config, or another copy.
import io
import server/scenarios { CommandResult, HostProcess, run_command, start_command, wait }
import ../fake_signs { Acknowledged, FakeSign, Journal, Received }
import ../main { start_relay, status_of, with_signs }

with Received = Journal {}, Acknowledged = Journal {}

// Ways to name two sockets.
table Socket | option: Str                     | file: Str {
  usual      | ""                              | "slowsigns.sock"
  relative   | "--socket ./slowsigns.sock"     | "slowsigns.sock"
  absolute   | "--socket /here/slowsigns.sock" | "slowsigns.sock"
  other      | "--socket other.sock"           | "other.sock"
}

type Event = start(Socket) | kill(Socket) | stop(Socket) | delete(Socket) | replace_config

test "an empty feed, a missing config and the help" with scenarios {
  with_signs([FakeSign { name: "base", delay: 10ms }], () => {
    expect run_command("run signs.json") == CommandResult {}
    expect run_command("run missing.json").exit_code == 2
    expect run_command("--help").stdout.contains("usage")
  })
}

test "a bad setting is refused before any driver starts" with scenarios {
  (setting, reason) = each(
    (`"lifts": []`, "can't be empty"),
    (`"lifts": ["a", "a"]`, "names a lift twice"),
    (`"lifts": ["a b"]`, "has a name that the feed could never give"),
    (`"lifts": ["a;b"]`, "has a name that the feed could never give"),
    (`"fill_to": 0`, "has to be at least 1"),
    (`"fill_to": 1.5`, "whole number"),
    (`"repaint_seconds": 0`, "repaint_seconds has to be above 0"),
    (`"repaint_seconds": -1`, "repaint_seconds has to be above 0"),
    (`"repaint_seconds": "soon"`, "repaint_seconds must be a number of seconds"),
    (`"repaint_seconds": null`, "repaint_seconds is null"),
  )

  sound = FakeSign { name: "sound", delay: 10ms }
  p = FakeSign { name: "p", delay: 10ms, settings: [setting] }
  with_signs([sound, p], () => {
    result = run_command("run signs.json", input: "a open\n")
    expect result.exit_code == 2 and result.stderr.contains(reason)
    expect Received.of("sound").is_empty() and Received.of("p").is_empty()
  })
}

test "a socket's path that names an ordinary file is refused, and the file is kept" with scenarios {
  with_signs([FakeSign { name: "p" }], () => {
    config = scenarios.read_file("signs.json")
    expect run_command("run signs.json --socket signs.json", input: "a open\n").exit_code == 2
    expect Received.of("p").is_empty() and scenarios.read_file("signs.json") == config
  })
}

test "there's no status without a running copy, and no second copy beside one" with scenarios {
  with_signs([FakeSign { name: "base", delay: 10ms }], () => {
    expect run_command("status").exit_code == 1
    first = start_relay()
    expect run_command("run signs.json", input: "a open\n").exit_code == 2
    expect Received.of("base").is_empty() and status_of("base") == "base up to date - 0 0"

    first.signal(:kill)
    expect run_command("run signs.json", input: "a open\n") == CommandResult {}
  })
}

test "a copy with another config is kept out after the socket's file is deleted" with scenarios {
  (p, q) = (FakeSign { name: "p" }, FakeSign { name: "q" })
  with_signs([p, q], () => {
    scenarios.write_file("signs.json", fake_signs.config_for([p]))
    scenarios.write_file("other.json", fake_signs.config_for([q]))
    first = start_relay()
    io.remove("slowsigns.sock") catch e { panic("{e}") }
    expect run_command("run other.json", input: "a open\n").exit_code == 2
    expect Received.of("q").is_empty() and first.exit_code() is none
    expect run_command("status").exit_code == 1
  })
}

test "a copy starts just when no other has its socket, whatever becomes of the files" (
  events: List<Event>,
) with scenarios {
  with_signs([FakeSign { name: "p" }], () => {
    var running = Map<Text, HostProcess>()
    for number, event in events {
      match event {
        :start(socket) => {
          process = start_command("run signs.json {socket.option}".trim())
          process.type_text("a open {number}\n")
          wait(1s)
          is_second = running.has(socket.file)
          expect process.exit_code() == if is_second { 2 } else { none }
          expect Received.of("p").has("1 a open {number}") == not is_second
          if not is_second { running[socket.file] = process }
        }

        :kill(socket) | :stop(socket) => {
          process = running.swap_remove(socket.file) else continue
          process.signal(if event is :kill(_) { :kill } else { :term })
          _ = process.wait_for_exit(1s)
        }

        :delete(socket) => io.remove("./{socket.file}") catch e { panic("{e}") }
        :replace_config => {
          config_text = scenarios.read_file("signs.json") else panic("there's a config")
          scenarios.remove_file("signs.json")
          scenarios.write_file("signs.json", config_text)
        }
      }
    }
  })
}
