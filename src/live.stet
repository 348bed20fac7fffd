// The state that the program's tasks share.
import tasks
import ./resort { Resort, SignId }

pub shared port Live = Resort {
  hear,
  reject_last_line,
  end_feed,
  send,
  acknowledge,
  driver_started,
  driver_stopped,
  has_backlog,
  has_failed_picture,
  owed_closures,
  repaint_due,
  progress,
  snapshot,
}

// Woken when the feed has said something, or has ended.
pub const feed_moved = tasks.Notify.new()

// Returns when a sign may have something to do, or the task is canceled.
pub fn wait_for_news(sign: SignId) {
  timeout = if Live.repaint_due(sign) is some(due) { due - Clock.monotonic() } else { forever }
  _ = feed_moved.wait_until(timeout, () => Live.has_backlog(sign) or Live.progress().has_ended)
}

// After a signal, the lines that were already read are still taken in.
pub fn wait_for_last_line() {
  _ = feed_moved.wait_until(forever, () => Live.progress().has_ended)
}
