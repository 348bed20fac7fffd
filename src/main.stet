// slowsigns run CONFIG [--socket PATH]
// slowsigns status [--socket PATH]
import cli
import io
import net
import sockets
import tasks
import ./config { SignConfig }
import ./control
import ./driver
import ./intake
import ./keeper
import ./live { Live }
import ./lock
import ./log { Queued }
import ./resort { Resort }

// The claims on `serve` say when a message counts as acknowledged.
claim never uses Live.acknowledge except [keeper.serve]

// Feeds lift status to sign drivers of very different speeds.
data Options {
  socket: cli.File?,  // the socket for status requests (default: slowsigns.sock)
  command: Subcommand,
}

type Subcommand =
  | run(config: cli.File)  // read the feed on standard input, and drive the signs
  | status                 // show how far behind each sign is, and what it has wrong

Options is cli.Cli { socket as "--socket PATH", command as "COMMAND" }

// Returns true if the whole feed was understood, and every sign caught up with it.
fn relay(signs: [SignConfig], log_pipe: net.ConnId) -> Bool {
  (is_feed_whole, caught_up) = tasks.all(
    intake.read_feed,
    () => tasks.map_index(signs.size, id => keeper.keep_sign(id, signs[id], log_pipe)),
  )

  is_feed_whole and not caught_up.has(false)
}

fn relay_and_serve_status(signs: [SignConfig], listener: net.Conn, log_pipe: net.ConnId) -> Bool {
  with Live = Resort.new(signs.map(sign => sign.layout()), Clock.monotonic()) {
    (is_complete, _) = tasks.all(
      () => {
        is_relayed = relay(signs, log_pipe)
        Net.close(listener)  // Callers who are already connected still get their answers.
        is_relayed
      },
      () => control.serve(listener, signs.map(sign => copy sign.name)),
    )

    is_complete
  }
}

fn run(config_file: Path, socket: Path) -> u8 {
  loaded = config.load(config_file) catch e { return io.report(2, "slowsigns: {e}") }

  // These come before any driver starts, so that a second copy can't write to the same signs. The
  // lock has to come second, as it's named after the real path of the file that `listen_at` makes.
  listener = net.listen_at(socket) catch e { return io.report(2, "slowsigns: {e}") }
  _lock = lock.acquire(socket) catch e { return io.report(2, "slowsigns: {e}") }

  // A signal cancels the work, which then needs long enough to stop its drivers.
  (is_complete, received) = sockets.until_signal([:int, :term, :hup], driver.grace * 2, () => {
    with Queued = log.Queue.new() {
      with Log = log.ToQueue {} {
        log.write_during(log_pipe => relay_and_serve_status(loaded.signs, listener, log_pipe))
      }
    }
  }) catch e {
    return io.report(2, "slowsigns: no pipe for the log: {e}")
  }

  if received is some(signal) { Signals.exit_with_signal(signal) }
  if is_complete { 0 } else { 1 }
}

fn show_status(socket: Path) -> u8 {
  report = control.ask(socket) catch e { return io.report(1, "slowsigns: no status: {e}") }

  io.write_stdout(report) catch e { return io.report(1, "slowsigns: {e}") }
  0
}

fn main() -> u8 {
  options = cli.read<Options>("slowsigns") catch e { return cli.report(e) }
  socket: Path = options.socket?.path() else "slowsigns.sock"
  match options.command {
    :run(config_file) => run(config_file.path(), socket)
    :status => show_status(socket)
  }
}
