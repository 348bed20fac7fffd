# Notes

## Rules that must always hold
For a sign with a list, rules 1 to 8 are about the lifts on it. They hold however full a message is,
and for repaints too.

1. When a lift closes, every sign is told, even if the lift reopens before the sign is ready.
2. While a sign is owed any closures, its next message has them all.
3. A sign never goes back to an older state of a lift than one that it was already sent.
4. Changes that belong together reach a sign together, or are overtaken together, except that a
   closure goes ahead of a reopening or a hold that it's tied to, and of anything under rule 13.
5. A sign counts as up to date only if its present driver has acknowledged the current state of
   every lift.
6. Once the feed goes quiet, every working sign ends up showing the truth.
7. A slow, stuck or dead driver holds up neither the feed nor another sign.
8. A sign is never told that a lift is open or on hold unless that's the lift's state when the
   message is chosen.
9. A sign is never sent a lift that isn't on its list, and is never up to date while one that's on
   it has no state.
10. Filling only adds to a message, and never takes it over `fill_to`.
11. A repaint has every one of the sign's lifts that has a state, and no other.
12. A sign without `repaint_seconds` is sent just what the other rules give, and so is every sign
    after the feed has ended.
13. From when a driver fails with a whole picture unanswered until its sign acknowledges one, and only
    then, the closures that the sign is owed always go in a message of their own. So a picture that
    keeps failing never keeps a closure from a driver that can take the closures alone.
14. Whether the feed ends normally or in an error, the same bytes give the same closures.
15. When a signal stops the program, or a sign is given up on, the log names every closure that the
    sign is still owed, in one line. A sign that's owed none gets no such line.
16. While a copy runs, another on the same socket starts no driver, even if the socket's file is gone.
    A copy that has ended, in any way, keeps none out.

## Other rules
- Changes belong together if the feed writes them on one line. What belonged with an update is
  tied to whatever replaces it, so groups can grow. A reopening or a hold doesn't replace a closure.
- For a sign with a list, a line is just its changes to the lifts on that list. Another lift ties
  nothing together, and its reopening holds nothing back. Mistakes are judged on the whole line.
- A lift's reopening or hold waits until its closure has gone, and so does all that's tied to it,
  apart from closures. A lift whose closure went ahead stays tied to the rest, so their message
  repeats that closure, or has the lift's later state.
- Two unsent closures of one lift go as one. If a lift closes, reopens and closes again before a sign
  is ready, the sign is told "closed" once. A lift that closes anew during every message takes all of
  a sign's messages, and another lift's hold or opening waits until that stops, or fits as filling.
- A hold isn't a closure. One that is over before a sign is ready is never sent.
- A restarted driver is told of a closure that is already over, if the sign never acknowledged it.
  Its first message then holds closures only, without the changes that came with them, as if the
  whole picture were tied to that reopening. The picture follows, and doesn't hold up a newer closure.
- The feed may name any lift. So `Gondola closed`, or a name with an invisible character, makes a new
  lift and leaves `gondola` open. If every sign has a list, a lift that's on none is logged once, when
  it first gets a state, even from a line with a mistake. That doesn't count as a mistake.
- A listed lift that has no state has a row in the status, whatever state its sign is in. It doesn't
  count in WRONG or BEHIND, and neither delays the exit nor changes its code.
- On a line with a mistake, each report that is just a valid name and `closed` counts, and the rest
  is ignored. The line is logged and counted as ignored, and the log says how many closures were
  taken from it. Naming a lift twice is a mistake, and so are bytes that aren't UTF-8, and a last
  line with no line ending, which may have been cut short.
- A line of over 1 MiB, counting its ending, is ignored as a whole, closures and all. The number of
  lifts has no limit.
- A lift's name is any one word, and case matters. A lift exists from its first state on.
- A list can't have a name that the feed could never give: one that isn't one word, has a semicolon or
  a byte-order mark, or is too long for a line. `"lifts": null` is the same as no list.
- `fill_to` is written in plain digits, so `2.0` is refused.
- A byte-order mark is ignored, wherever it is in the feed.
- A waiting time for a lift that isn't open is dropped. A bare `open` keeps the waiting time of a
  lift that's already open, and otherwise leaves it without one.
- A report that changes nothing isn't sent, and doesn't tie its lift to the rest of its line.
- Changes that cancel out before a sign is ready aren't sent, unless one is a closure.
- The order of importance is closures, holds, openings, far-off waits and other waits. A wait is far
  off if it's 5 minutes or more from what the sign shows when the message is chosen, or if only one of
  the two has a number.
- A group has the rank and the turn of its most important change, even if another has waited longer.
- That order is strict. A sign that can't keep up with one kind of change gets none of a less
  important kind until it can, except those that belong with a more important one or fit as filling.
- Filling tries the other waiting groups in that order. It passes over one that doesn't fit, counting
  its repeats, or that waits for a closure in this message, or whose changes have all canceled out.
  Those keep their turns. Sharing a message ties nothing together.
- A message lists its closures first, and may repeat a state that the sign already shows.
- A new driver's whole picture has the lifts that had a state when it became ready. If there were
  none, its first message is an ordinary one. If they all close before it's sent, the message with the
  last of those closures counts as the picture, unless reopenings still tie them all together.
- While a picture is failing, a message of closures isn't filled, and the picture repeats them.
- A driver that has acknowledged nothing, as when none of its lifts has a state, isn't repainted.
- A repaint carries the closures that are owed, unless one of them is over or a picture is failing. It
  takes the place of all that was waiting, and changes that had canceled out don't count in its BEHIND.
  A lift that closes and reopens during every message keeps a sign from being repainted.
- While it's being repainted, a sign that has yet to acknowledge any state of some lift is `loading`,
  as with any other message, and not `behind`.
- `"repaint_seconds": null` is refused, as it is for `timeout_seconds`.
- A closure that a message only repeats isn't owed, so the status doesn't list its lift for that.
- Until a new driver has the whole picture, BEHIND counts at least from when the last one failed, or
  from when the program started.
- A failed driver is started again within half a second. While it keeps failing the pause grows, up
  to 10 seconds. An acknowledgment makes it short again, but after a failed picture only that of a
  whole picture does.
- After the feed has ended, a sign is given up on at its driver's third failure.
- A driver that has to stop gets SIGTERM, and SIGKILL 2 seconds later. At the end of the feed, it
  first gets the end of its input and 2 seconds to exit by itself.
- SIGTERM, SIGINT and SIGHUP stop the drivers at once, without sending what's waiting. A signal isn't
  an end of the feed, so an unfinished or unread line is then neither sent nor logged. That includes
  the SIGHUP from a feed that's also the program's controlling terminal.
- A new driver is owed the closure of every closed lift, even one that an earlier driver acknowledged,
  since nobody knows what its sign shows after a failure. Until it acknowledges those, a line about
  unacknowledged closures names them.
- Nothing is saved. When the program itself starts again, the feed has to report every lift again.
  Until it does, waiting times are dropped, a sign with a list is incomplete, and one without is up to
  date with no lift known.
- A feed that goes silent changes no sign. The status says how old its latest line is.
- The log and the drivers' standard error reach the program's through a queue of 1 MiB. While that
  is full, more is dropped, and a line then says how much. A line about unacknowledged closures is
  queued even so. At the exit, the reader gets one second to take the rest.
- If standard error is a terminal, the log reaches it through a `cat` process, which ends with the
  program and is replaced if it fails. If `cat` can't be started, the log is lost.
- What can't be written to standard error, as on a full disk, is lost. The log goes on as soon as a
  later write works, and begins with a line that says so.
- A second copy that's refused after the socket's file was deleted leaves a dead file in its place.
- Anyone who may write to the socket's file can read the status.
