# Notes

## Rules that must always hold
For a sign with a list, rules 1 to 8 are about the lifts on it. They hold however full a message is,
and for repaints too. Comments in src/ cite these rules by number.

1. When a lift closes, every sign is told, even if the lift reopens before the sign is ready.
2. While a sign is owed any closures, its next message has them all.
3. A sign never goes back to an older state of a lift than one that it was already sent.
4. Changes that belong together reach a sign together, or are overtaken together, except that a
   closure goes ahead of a reopening or a hold that it's tied to, and of anything under rule 12.
5. A sign counts as up to date only if its present driver has acknowledged the current state of
   every lift.
6. Once the feed goes quiet, every working sign ends up showing the truth.
7. A slow, stuck or dead driver holds up neither the feed nor another sign.
8. A sign is never told that a lift is open or on hold unless that's the lift's state when the
   message is chosen.
9. A sign is never sent a lift that isn't on its list, and is never up to date while one that's on
   it has no state.
10. Filling only adds to a message, and never takes it over `fill_to`.
11. A repaint has every one of the sign's lifts that has a state, and no other. There's none without
    `repaint_seconds`, or after the feed has ended.
12. From when a driver fails with a whole picture unanswered until its sign acknowledges one, and only
    then, the closures that the sign is owed always go in a message of their own. So a picture that
    keeps failing never keeps a closure from a driver that can take the closures alone.
13. Whether the feed ends normally or in an error, the same bytes give the same closures.
14. When a signal stops the program, or a sign is given up on, the log names every closure that the
    sign is still owed, in one line. A sign that's owed none gets no such line.
15. While a copy runs, another on the same socket starts no driver, even if the socket's file is gone.
    A copy that has ended, in any way, keeps none out.

## Other rules
### The config
- A list can't be empty, repeat a name, or have one that the feed could never give: one that isn't one
  word, has a semicolon or a byte-order mark, or is too long for a line.
- `fill_to` is at least 1 and in plain digits, so `2.0` is refused. The two times are numbers above 0,
  and can't be null. `"lifts": null` is the same as no list.

### The feed
- A lift's name is any one word, and it exists from its first state on. There may be any number. A
  byte-order mark is ignored anywhere, but `Gondola closed`, or a name with an invisible character,
  makes a new lift and leaves `gondola` open.
- If every sign has a list, a lift that's on none is logged once, when it first gets a state, even from
  a line with a mistake. That doesn't count as a mistake.
- A waiting time for a lift that isn't open is dropped. A bare `open` keeps the waiting time of a
  lift that's already open, and otherwise leaves it without one.
- Mistakes are judged on the whole line, whatever a sign lists. They include naming a lift twice, bytes
  that aren't UTF-8, and a last line with no line ending. Each report that's just a valid name and
  `closed` still counts, and the log says how many did. The line is counted as ignored.
- A line of over 1 MiB, counting its ending, is ignored as a whole, closures and all.

### Groups and merging
- What belonged with an update is tied to whatever replaces it, so groups can grow. A reopening or a
  hold doesn't replace a closure. Nothing is tied by sharing a message, or through a lift that isn't on
  the sign's list.
- A report that changes nothing isn't sent, and ties nothing. Nor are changes sent that cancel out
  before a sign is ready, such as a hold that's over, unless one is a closure. If a lift closes, reopens
  and closes again in that time, the sign is told "closed" once.
- A lift whose closure went ahead of its group stays in that group, whose message then repeats the
  closure or has the lift's later state. So a message may repeat what the sign already shows.

### Order and filling
- A message lists its closures first.
- A group has the turn of its most important change, even if another has waited longer. Whether a wait
  is far off is judged when the message is chosen.
- The order is strict. A sign that can't keep up with one kind of change gets none of a less important
  kind, except those that belong with a more important one or fit as filling. So a lift that closes
  anew during every message takes all of a sign's messages, and if it also reopens, it keeps the sign
  from being repainted.
- Filling tries the other waiting groups in that order. It passes over one that doesn't fit, counting
  its repeats, or that waits for a closure in this message, or whose changes have all canceled out.
  Those keep their turns.

### Whole pictures
- A new driver is owed the closure of every closed lift, even one that an earlier driver acknowledged,
  since nobody knows what its sign shows after a failure. That begins when it says `ready`.
- It's also told of a closure that's already over, if the sign never acknowledged it. Its first message
  then has only closures, without the changes that came with them. The picture follows and repeats
  them, as it does after the closures of rule 12, and it doesn't hold up a newer closure.
- A new driver's picture has the lifts that had a state when it became ready. If there were none, its
  first message is an ordinary one. If they all close before it's sent, the message with the last of
  those closures counts as the picture, unless reopenings still tie them all together.
- A repaint is one message, whatever `fill_to` is. A driver that has acknowledged nothing, as when none
  of its lifts has a state, isn't repainted.

### The status
- Until a new driver has the whole picture, BEHIND counts at least from when the last one failed, or
  from when the program started. For a repaint it counts from when that was sent, or from an older
  change that it carries and that hadn't canceled out.
- A repaint adds nothing to WRONG or to the rows about lifts, and nor does a closure that a message
  only repeats.
- A listed lift that has no state has a row, whatever state its sign is in. It doesn't count in WRONG
  or BEHIND, and neither delays the exit nor changes its code. A sign without a list is up to date
  when no lift is known.
- A feed that goes silent changes no sign. The status says how old its latest line is.
- Anyone who may write to the socket's file can read the status. A second copy that's refused after
  that file was deleted leaves a dead one in its place.

### Failures and stopping
- A failed driver is started again within half a second. While it keeps failing the pause grows, up
  to 10 seconds. An acknowledgment makes it short again, but after a failed picture only that of a
  whole picture does.
- After the feed has ended, a sign is given up on at its driver's third failure.
- A driver that has to stop gets SIGTERM, and SIGKILL 2 seconds later. At the end of the feed, it
  first gets the end of its input and 2 seconds to exit by itself.
- A signal isn't an end of the feed, so an unfinished or unread line is then neither sent nor logged.
  That includes the SIGHUP from a feed that's also the program's controlling terminal.

### The log
- The log and the drivers' standard error reach the program's through a queue of 1 MiB. While that
  is full, more is dropped, and a line then says how much. A line about unacknowledged closures is
  queued even so. At the exit, the reader gets one second to take the rest.
- If standard error is a terminal, the log reaches it through a `cat` process, which ends with the
  program and is replaced if it fails. If `cat` can't be started, the log is lost.
- What can't be written to standard error, as on a full disk, is lost. The log goes on as soon as a
  later write works, and begins with a line that says so.
