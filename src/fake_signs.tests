// Signs for the tests that run the real main. Their drivers are fakes, which run in place of sh.
import io
import json
import tasks

pub data FakeSign {
  name: Text,
  // How long its driver takes over each message.
  delay: Duration = 0s,
  faults: List<Fault> = [],
  // Any members of its entry in the config, as JSON, apart from the name and the command.
  settings: List<Text> = [],
}

// A message's number counts all that the sign has received, so a fault that has one happens once.
pub type Fault =
  | cannot_start
  | is_ready_after(Duration)
  | takes_for_each_lift(Duration)
  // A driver refuses by answering `error`.
  | refuses_lift(Text)
  | refuses_message(Int)
  // It exits with 1, and doesn't answer.
  | quits_at_message(Int)
  | each_driver_quits_at_its_second_message
  // It answers, and exits once it has been idle for the pause.
  | quits_after_message(number: Int, pause: Duration)
  | hangs_at_message(Int)
  | stalls_at_message(number: Int, pause: Duration)
  // It says `oops` before its answer.
  | babbles_at_message(Int)

// Messages as they were written, for each sign.
pub data Journal { by_sign: Map<Text, List<Text>> = Map() }

fn Journal.record(edit self, sign: Str, line: Str) { @by_sign.get_or_insert(sign, []).push(line) }
pub fn Journal.of(self, sign: Str) -> List<Text> { copy (@by_sign.get(sign) else return []) }

pub shared port Received = Journal { record, of }
pub shared port Acknowledged = Journal { record, of }

pub fn config_for(signs: [FakeSign]) -> Text {
  entries = signs.map(sign => {
    members: List<Text> = [
      "\"name\": {json.quote(sign.name)}",
      "\"command\": {json.quote(sign.command())}",
    ]
    "\{{(members + sign.settings).join(", ")}}"
  })

  "\{\"signs\": [{entries.join(", ")}]}"
}

fn FakeSign.command(self) -> Text { "drive {@name}" }

// Stands in for `sh -c COMMAND`, as the driver of the sign that has that command.
pub fn run_driver(signs: [FakeSign]) -> u8 {
  command = "{Env.args()[1]}"
  sign = signs.first_where(sign => sign.command() == command) else panic("a sign has the command")
  for fault in sign.faults {
    if fault is :cannot_start { return 127 }
    if fault is :is_ready_after(pause) { _ = tasks.sleep(pause) }
  }

  io.write_stdout("ready\n") catch _ { return 1 }
  io.each_stdin_line(line => sign.answer(line.utf8_lossy())) catch _ { return 1 }
  0
}

// Fails if the driver quits.
fn FakeSign.answer(self, message: Str) {
  Received.record(@name, message)
  count = Received.of(@name).size
  _ = tasks.sleep(@delay)
  for fault in @faults {
    match fault {
      :takes_for_each_lift(pause) => _ = tasks.sleep(pause * message.split(';').count())
      :refuses_lift(lift) if message.contains(lift) => return io.write_stdout("error\n")
      :refuses_message(number) if number == count => return io.write_stdout("error\n")
      :quits_at_message(number) if number == count => fail NoAnswer {}
      :hangs_at_message(number) if number == count => _ = tasks.sleep(24h)
      :stalls_at_message(number, pause) if number == count => _ = tasks.sleep(pause)
      :babbles_at_message(number) if number == count => io.write_stdout("oops\n")
      :each_driver_quits_at_its_second_message if message.starts_with("2 ") => fail NoAnswer {}
      else => {}
    }
  }

  io.write_stdout("ok {message.cut(' ').0}\n")
  Acknowledged.record(@name, message)
  for fault in @faults {
    if fault is :quits_after_message(number, pause) and number == count {
      _ = tasks.sleep(pause)
      fail NoAnswer {}
    }
  }
}
