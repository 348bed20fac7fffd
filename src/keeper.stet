// The task that looks after one sign, and replaces its driver whenever that fails.
import backoff { Backoff }
import net
import tasks
import ./config { SignConfig }
import ./driver { Driver, Failure }
import ./live { Live }
import ./log
import ./resort { SignId }

// Once the feed has ended, a dead sign mustn't keep the program from exiting, since whatever runs
// it can't start a new feed until it does.
const max_failures_after_feed = 3

// Keeps the sign up to date. Returns true once the feed has ended and the sign has caught up, or
// false if it was given up on or the task was canceled.
pub fn keep_sign(id: SignId, sign: SignConfig, log_pipe: net.ConnId) -> Bool {
  tasks.cancel_when(
    () => run_drivers(id, sign, log_pipe),
    // This sleeps until it's canceled, which is either by a signal or because `run_drivers` has
    // returned, as when it gives up. So it covers every ending. It's a task of its own so that
    // after a signal it doesn't wait for the driver to stop, as the program may be killed by then.
    () => {
      _ = tasks.sleep(forever)
      log_owed_closures(id, sign.name)
    },
  )
}

// Nothing more will be sent, so somebody has to go and correct the sign.
fn log_owed_closures(id: SignId, name: Str) {
  tasks.uncanceled(forever, live.wait_for_last_line)
  lifts = Live.owed_closures(id).keys().sorted()
  if lifts.is_empty() { return }
  log.vital_line("sign {name}: unacknowledged closures: {lifts.join(" ")}")
}

fn run_drivers(id: SignId, sign: SignConfig, log_pipe: net.ConnId) -> Bool {
  var retries = Backoff.new(max_attempts: Int.max_value(), first_delay: 500ms, max_delay: 10s)
  var failures_after_feed = 0
  loop {
    trouble = run_driver(id, sign, log_pipe, edit retries) else return true
    if tasks.is_canceled() { return false }
    Log.line("sign {sign.name}: {trouble}")

    if Live.progress().has_ended { failures_after_feed += 1 }
    if failures_after_feed == max_failures_after_feed {
      Log.line(
        "sign {sign.name}: giving up, as the feed has ended. It may be showing the wrong state"
      )
      return false
    }

    if not retries.wait() { return false }
  }
}

// Runs one driver until it has ended. Returns what went wrong, if anything did.
fn run_driver(
  id: SignId,
  sign: SignConfig,
  log_pipe: net.ConnId,
  edit retries: Backoff,
) -> LogLine? {
  // Every failure is reported, and what that driver acknowledged is forgotten before the next one
  // starts. That doesn't wait until it has been stopped, which can take seconds.
  claim if result is none { Driver.start never failed and serve never failed }
  claim if result is not none { Live.driver_stopped(id, _) called }
  claim before Driver.dismiss(_) { serve never failed or Live.driver_stopped(id, _) called }
  claim before Driver.stop(_) { serve never failed or Live.driver_stopped(id, _) called }

  var running = Driver.start(sign, log_pipe) catch failure {
    Live.driver_stopped(id, Clock.monotonic())
    return "{failure}"
  }

  serve(id, edit running, edit retries) catch failure {
    Live.driver_stopped(id, Clock.monotonic())
    ending = if failure is :quit { running.dismiss() } else { running.stop() }
    return match (failure, ending) {
      (:quit, :exited(code)) => "{failure} with exit code {code}"
      (:quit, :killed(signal)) => "{failure} on signal {signal}"
      else => "{failure}"
    }
  }

  _ = running.dismiss()
  none
}

// Each message is chosen at the moment that the driver is ready for it, so none grows stale in a
// pipe.
fn serve(id: SignId, edit running: Driver, edit retries: Backoff) {
  // The driver is given just what was chosen for its sign, and only its answer counts for that.
  claim before Live.driver_started(sign) { sign == id and Driver.wait_until_ready returned _ }
  claim before Driver.deliver(_, message) {
    last Live.send(sign, _) returned some(chosen) and sign == id and identical(chosen, message)
  }

  claim before Live.acknowledge(sign, _) {
    sign == id
      and Driver.deliver never failed
      and Driver.deliver.calls.size == Live.acknowledge.calls.size + 1
  }

  // It doesn't carry on with a driver that has failed, even an idle one.
  claim before Live.send(_, _) {
    Driver.deliver never failed and Driver.watch never returned some(_)
  }

  claim if succeeds {
    Driver.deliver never failed and Driver.watch never returned some(_)
  }

  // It only finishes with nothing left to send.
  claim if succeeds { last Live.send(id, _) returned none }

  running.wait_until_ready()
  Live.driver_started(id)
  loop {
    if Live.send(id, Clock.monotonic()) is some(message) {
      running.deliver(message)
      Live.acknowledge(id, Clock.monotonic())

      // A driver that has only taken what goes ahead of a failing picture will probably fail too.
      if not Live.has_failed_picture(id) { retries.reset() }
    } else if Live.progress().has_ended {
      return
    } else {
      trouble = tasks.cancel_when(() => running.watch(), () => live.wait_for_news(id))
      if trouble is some(failure) { fail failure }
      if tasks.is_canceled() { fail Failure.canceled }
    }
  }
}
