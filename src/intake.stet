// The task that reads the feed. It never waits for a sign.
import io
import streams
import tasks
import ./feed
import ./lifts { Lift, Report }
import ./live { Live }

// Reads standard input until it ends or the task is canceled. Returns true if it was all
// understood.
pub fn read_feed() -> Bool {
  var is_whole = true, lines = streams.LineReader.new(feed.max_line_bytes)
  read_lines(edit lines, next_chunk) catch e {
    is_whole = false
    if not tasks.is_canceled() {
      read_lines(edit lines, () => none)  // An unfinished line may have closures.
      Log.line("feed: can't be read: {e}")
    }
  }

  Live.end_feed()
  live.feed_moved.wake_all()
  is_whole and Live.progress().rejected_lines == 0
}

fn read_lines<E>(edit lines: streams.LineReader, source: fn() -> List<u8>? fails E) {
  loop {
    has_line = lines.next(source) catch streams.LineTooLong(_) {
      reject(:too_long, Map())
      continue
    }

    if not has_line { return }
    reports = feed.parse_line(lines.line_with_ending()) catch problem {
      reject(problem, feed.closures_in(lines.line_with_ending()))
      continue
    }

    log_unlisted(Live.hear(reports, Clock.monotonic()))
  }
}

// Such a lift's name may be misspelled, in the feed or in the config.
fn log_unlisted(unlisted: [Lift]) {
  for lift in unlisted {
    Log.line("feed: no sign lists the lift {lift}")
    _ = tasks.yield_now()  // One line's worth of names could fill the log's queue.
  }
}

// Ignores all of a line but these closures.
fn reject(problem: feed.Problem, closures: Map<Lift, Report>) {
  unlisted = Live.hear(closures, Clock.monotonic())
  number = Live.reject_last_line()
  taken: LogLine = match closures.size {
    0 => ""
    1 => ". 1 closure was taken from it"
    else => ". {closures.size} closures were taken from it"
  }

  Log.line("feed: line {number} was ignored: {problem.message}{taken}")
  log_unlisted(unlisted)
  _ = tasks.yield_now()  // One read's worth of bad lines could fill the log's queue.
}

// The signs get a turn before each read, even if the feed never pauses.
fn next_chunk() -> List<u8>? {
  live.feed_moved.wake_all()
  _ = tasks.sleep(0s)
  io.read_stdin_chunk()
}
