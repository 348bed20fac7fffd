// slowsigns run CONFIG
import cli
import io
import sockets
import tasks
import ./config { Config }
import ./driver
import ./intake
import ./keeper
import ./live { Live }
import ./resort { Resort }

// Feeds lift status to sign drivers of very different speeds.
data Options { command: Subcommand }

type Subcommand =
  | run(config: cli.File)  // read the feed on standard input, and drive the signs

Options is cli.Cli { command as "COMMAND" }

// Returns true if the whole feed was understood, and every sign caught up with it.
fn relay(config: Config) -> Bool {
  (is_feed_whole, caught_up) = tasks.all(
    intake.read_feed,
    () => tasks.map_index(config.signs.size, id => keeper.keep_sign(id, config.signs[id])),
  )

  is_feed_whole and not caught_up.has(false)
}

fn run(config_file: Path) -> u8 {
  loaded = config.load(config_file) catch e { return io.report(2, "slowsigns: {e}") }

  // A signal cancels the work, which then needs long enough to stop its drivers.
  (is_complete, received) = sockets.until_signal([:int, :term, :hup], driver.grace * 2, () => {
    with Live = Resort.new(loaded.signs.size, Clock.monotonic()) { relay(loaded) }
  })

  if received is some(signal) { Signals.exit_with_signal(signal) }
  if is_complete { 0 } else { 1 }
}

fn main() -> u8 {
  options = cli.read<Options>("slowsigns") catch e { return cli.report(e) }
  match options.command {
    :run(config_file) => run(config_file.path())
  }
}
