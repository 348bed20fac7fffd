import sim
import system { FakeStdin }
import ./helpers { at }
import ./resort { Resort }

// Each line fills one read.
fn long_lines(count: Size) -> Text { "{"a open".pad_end((1 << 16) - 1)}\n".repeat(count) }

test "the signs get a turn after each read, even if the feed never pauses"
    with Stdin = FakeStdin.new(long_lines(5)), Live = Resort.new(1, at(0)) {
  sim.set_max_delay(0ms)
  var seen = List<Int>()
  _ = tasks.all(
    () => while not Live.progress().has_ended {
      _ = live.feed_moved.wait(forever)
      seen.push_unique(Live.progress().lines)
    },
    read_feed,
  )

  expect seen.last_items(5) == [1, 2, 3, 4, 5]
}
