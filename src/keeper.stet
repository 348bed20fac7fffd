// The task that looks after one sign.
import tasks
import ./config { SignConfig }
import ./driver { Driver }
import ./live { Live }
import ./resort { SignId }

// Keeps the sign up to date. Returns true once the feed has ended and the sign has caught up.
pub fn keep_sign(id: SignId, sign: SignConfig) -> Bool {
  run_driver(id, sign) catch failure {
    Log.line("sign {sign.name}: {failure}")
    return false
  }

  true
}

fn run_driver(id: SignId, sign: SignConfig) {
  var running = Driver.start(sign)
  serve(id, edit running) catch failure {
    Live.driver_stopped(id, Clock.monotonic())
    _ = running.stop()
    fail failure
  }

  running.dismiss()
}

// Each message is chosen at the moment that the driver is ready for it, so none grows stale in a
// pipe.
fn serve(id: SignId, edit running: Driver) {
  running.wait_until_ready()
  Live.driver_started(id)
  loop {
    if Live.send(id) is some(message) {
      running.deliver(message)
      Live.acknowledge(id)
    } else if Live.progress().has_ended {
      return
    } else {
      trouble = tasks.cancel_when(() => running.watch(), () => live.wait_for_news(id))
      if trouble is some(failure) { fail failure }
      if tasks.is_canceled() { fail NoAnswer {} }
    }
  }
}
