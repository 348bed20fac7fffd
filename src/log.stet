// The way to standard error, for the program's log and for all that its drivers write there. It
// goes through a queue that drops what doesn't fit, so a reader that stalls holds up nobody.
import net
import system
import tasks
import unix { Stderr }
import ./copier { Copier }

const max_queued_bytes = 1 << 20
const chunk_bytes = 1 << 16

// How long the reader has to take what's left, once the work has ended.
const last_chance = 1s

type Stage = working | collecting_the_rest | complete

pub type Queue { bytes: List<u8> = [], dropped_bytes: Int = 0, stage: Stage = :working }

pub shared port Queued = Queue { add, add_vital, take_all, is_empty, stage_reached, enter }

const queue_changed = tasks.Notify.new()

pub fn Queue.new() -> Queue { Queue {} }

// Once something has been dropped, so is all that follows until the next `take_all`. That puts the
// notice where the gap is.
fn Queue.add(edit self, more: [u8]) {
  if @dropped_bytes > 0 or @bytes.size + more.size > max_queued_bytes {
    @dropped_bytes += more.size
  } else {
    @bytes.extend(more)
  }
}

fn Queue.add_vital(edit self, more: [u8]) {
  @bytes = @take_all()  // The notice of any gap comes first.
  @bytes.extend(more)
}

fn Queue.take_all(edit self) -> List<u8> {
  var all = replace(edit @bytes, [])
  dropped = replace(edit @dropped_bytes, 0)
  if dropped > 0 {
    if not all.ends_with("\n") { all.push('\n') }
    all.extend("log: {dropped} bytes were dropped, as they weren't read in time\n")
  }

  all
}

fn Queue.is_empty(self) -> Bool { @bytes.is_empty() and @dropped_bytes == 0 }

fn Queue.stage_reached(self) -> Stage { @stage }

fn Queue.enter(edit self, stage: Stage) { @stage = stage }

// A Log that never waits.
pub data ToQueue {}

pub ToQueue is Log {
  forward is_enabled
  fn line(self, line: LogLine) { enqueue("{line.unquoted()}\n") }
  fn record(self, record: system.LogRecord) { @line("{record}") }
}

// Logs a line even if the queue is full. Nothing limits these, so there have to be few of them.
pub fn vital_line(line: Str) {
  Queued.add_vital("{line}\n")
  queue_changed.wake_all()
}

fn enqueue(bytes: [u8]) {
  Queued.add(bytes)
  queue_changed.wake_all()
}

fn enter(stage: Stage) {
  Queued.enter(stage)
  queue_changed.wake_all()
}

// Writes the queue out while `work` runs. That is given a pipe for the drivers' standard error.
pub fn write_during(work: fn(net.ConnId) -> Bool) -> Bool fails system.FsError {
  (from_drivers, for_drivers) = match Exec.pipe() {
    :ok(reader, writer) => (reader, writer)
    :failed(cause) => fail cause
  }

  (result, _) = tasks.all(
    () => {
      outcome = work(for_drivers.id())
      Net.close(for_drivers)
      enter(:collecting_the_rest)
      outcome
    },
    // This outlasts a signal, since a driver may have something to say as it stops.
    () => tasks.uncanceled(
      forever,
      () => tasks.cancel_when(
        () => { _ = tasks.all(() => collect(from_drivers), write_out) },
        () => {
          _ = queue_changed.wait_until(forever, () => Queued.stage_reached() is not :working)
          _ = tasks.sleep(last_chance)
        },
      ),
    ),
  )

  result
}

fn collect(from_drivers: net.Conn) {
  var chunk = List<u8>()
  while Net.read(from_drivers, edit chunk, chunk_bytes) is :ok(_) {
    enqueue(chunk)
    chunk.clear()
    _ = tasks.sleep(0s)  // The signs get a turn, even if a driver never pauses.
  }

  enter(:complete)
}

fn write_out() {
  match Exec.standard_stream(:error) {
    // Nothing says whether a write to this one would block, so every terminal gets a copier.
    :ok(terminal) if Terminal.is_terminal(:error) => {
      var copier = Copier.new(terminal)
      write_with(bytes => copier.write(bytes))
      copier.finish()
    }

    :ok(standard_error) => write_with(bytes => Net.write(standard_error, bytes) is :sent)

    // This can block, but is better than no log at all.
    :failed(_) => write_with(bytes => Stderr.write(bytes) is :done)
  }
}

// This begins a new line, since the write that failed may have stopped in the middle of one.
const gap_notice = "\nlog: some lines were lost here, as they couldn't be written\n"

// A write may fail and the next one work, as when a full disk has room again.
fn write_with(write: fn([u8]) -> Bool) {
  var has_gap = false
  loop {
    _ = queue_changed.wait_until(forever, () => {
      not Queued.is_empty() or Queued.stage_reached() is :complete
    })

    if Queued.is_empty() { return }
    notice = if has_gap { gap_notice } else { "" }
    has_gap = not write(concat([notice, Queued.take_all()]))
  }
}
