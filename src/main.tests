// What the tests in scenes/ share. They run the real main on a simulated machine.
import server/scenarios { HostProcess, run_command, start_command, wait }
import ./fake_signs { FakeSign, Received }

// First lines, which keep a slow sign busy while the rest of the feed arrives.
pub const three_lifts = "a open 5; b open 5; c open 5"
pub const five_lifts = "a open 5; b open 5; c open 5; d open 5; e open 5"

// Runs the scene on a machine that has the program, and these signs in signs.json.
pub fn with_signs(signs: [FakeSign], scene: fn()) {
  files: [(Str, [u8])] = [("signs.json", fake_signs.config_for(signs))]
  scenarios.run(
    main,
    autostart: false,
    files: files,
    other_programs: _ => fake_signs.run_driver(signs),
    scene,
  )
}

// Starts the program, and gives its drivers a second to get ready. The feed has any early line from
// the start, so that's in their first picture.
pub fn start_relay(early_line: Str? = none) -> HostProcess {
  process = start_command("run signs.json")
  if early_line is some(line) { process.type_text("{line}\n") }
  wait(1s)
  process
}

// Writes the lines half a second apart.
pub fn say(process: HostProcess, lines: [Str]) {
  for line in lines {
    process.type_text("{line}\n")
    wait(500ms)
  }
}

// The messages after the sign's first, with the lifts in alphabetical order.
pub fn later_messages(sign: Str) -> List<Text> {
  Received.of(sign)[1..]
    .map(line => (line.cut(' ').1 else "").split_text("; ").list().sorted().join("; "))
}

// The status's line for a sign, with single spaces and no time.
pub fn status_of(sign: Str) -> Text {
  result = run_command("status")
  expect result.exit_code == 0
  line =
    result.stdout.lines().first_where(line => line.starts_with("{sign} ")) else panic("no line")
  line.words().filter(word => not word.contains(".")).join(" ")
}

// The status's rows about the sign's lifts, with single spaces.
pub fn rows_of(sign: Str) -> List<Text> {
  report = run_command("status").stdout
  details = report.cut_text("SHOULD SHOW\n").1 else return []
  details.lines().filter(row => row.starts_with("{sign} ")).map(row => row.words().list().join(" "))
}
