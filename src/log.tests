test "a full queue drops the rest, and says so where the gap is" {
  var queue = Queue.new()
  first = "x".repeat(max_queued_bytes - 2)
  for text in [first, "abc", "d"] { queue.add(text) }
  expect queue.take_all().utf8()
    == "{first}\nlog: 4 bytes were dropped, as they weren't read in time\n"
  expect queue.is_empty()

  queue.add("more\n")
  expect queue.take_all().utf8() == "more\n"
}

test "a vital line gets into a full queue, after the notice of the gap" {
  var queue = Queue.new()
  first = "x".repeat(max_queued_bytes)
  for text in [first, "abc"] { queue.add(text) }
  queue.add_vital("vital\n")
  expect queue.take_all().utf8()
    == "{first}\nlog: 3 bytes were dropped, as they weren't read in time\nvital\n"
}

// A standard error that comes and goes.
type Output { text: Text = "", is_working: Bool = true }

fn Output.set_working(edit self, is_working: Bool) { @is_working = is_working }
fn Output.written(self) -> Text { @text }

// A write that fails may have got partway.
fn Output.write(edit self, bytes: [u8]) -> Bool {
  @text.add(if @is_working { bytes.utf8_lossy() } else { "cut" })
  @is_working
}

shared port Sink = Output { set_working, written, write }

test "all that's logged while writes work is written, and each gap is marked" (works: List<Bool>)
    with Queued = Queue.new(), Sink = Output {} {
  _ = tasks.all(
    () => write_with(bytes => Sink.write(bytes)),
    () => {
      for number, is_working in works {
        Sink.set_working(is_working)
        enqueue("line {number}\n")
        _ = tasks.sleep(1m)
      }

      enter(:complete)
    },
  )

  var expected = List<Text>()
  for number, is_working in works {
    if not is_working { continue }
    if number > 0 and not works[number - 1] {
      expected.push("log: some lines were lost here, as they couldn't be written")
    }

    expected.push("line {number}")
  }

  written = Sink.written().lines().map(line => copy line)
  expect written.filter(line => not line.starts_with("cut")) == expected
}
