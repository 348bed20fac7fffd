# slowsigns

Feeds lift status to sign drivers of very different speeds, on Linux. It reads a fast feed on
standard input, and runs a helper command, the *driver*, for each sign. Whenever a driver is ready,
it gets the most important difference between its sign and the truth. Updates that were overtaken
meanwhile are merged, but a closure is always sent, and changes that belong together stay together.

## Try it

    stet build
    sh demo/feed.sh | tmp/main run demo/signs.json

That takes about 20 seconds, and prints what a quick sign and a slow one are sent. The slow one
lists three of the four lifts, and has its messages filled. Meanwhile, in another terminal in the same
folder, `tmp/main status` prints something like this:

    feed: 15 lines, the latest 0.5s ago

    SIGN    STATE       BEHIND  WRONG  FAILURES
    base    up to date       -      0         0
    summit  behind        5.0s      3         0

    SIGN    LIFT           SHOWS   SHOULD SHOW
    summit  gondola-lower  open 5  closed, then open 20
    summit  gondola-upper  open 5  closed, then open 10
    summit  ridge          open 2  open 12

BEHIND is the age of the oldest change that the sign hasn't acknowledged. A sign is `driver down`
until its driver is ready, and then `loading` until it has acknowledged its lifts. A lift is listed
if the sign shows something other than its current state, or is still owed its closure. A lift that's
on a sign's list but has no state yet is listed as `not reported`, and a sign that would be
`up to date` is then `incomplete`.

The two commands meet at the Unix socket slowsigns.sock, or the one that `--socket PATH` names.

## The feed
A line has one or more reports, with semicolons between them. **Changes on one line belong
together,** and reach a sign in one message.

    gondola closed; ridge open 15

| Report | Meaning |
|-|-|
| `LIFT open`, `LIFT open MINUTES` | It's running, perhaps with a waiting time |
| `LIFT wait MINUTES` | A new waiting time. This never opens a lift |
| `LIFT hold` | It has stopped for a moment |
| `LIFT closed` | It's closed |

A line with a mistake is logged and ignored, except for its closures. That includes an unfinished
last line, whether the feed ends normally or breaks off.

Closures go first, all in one message, with whatever belongs with them. But a lift's reopening or
hold can't go until its closure has gone, and nor can the changes that are tied to it. Any closures
among those go ahead, and the rest follow together. So after `a closed` and
`a open; b closed; c wait 20`, a sign is told that a and b are closed, and then of a and c. After
the closures come holds, openings, waits that are far off, and then other waits. A wait is far off if
it differs by 5 minutes or more from what the sign shows, or if only one of the two has a number. A
group ranks as its most important change. Of equals, the one that has waited longest goes first.

## Signs and their drivers

    {"signs": [{"name": "summit", "command": "sh demo/sign.sh summit 3", "timeout_seconds": 30,
                "lifts": ["gondola", "ridge"], "fill_to": 4, "repaint_seconds": 600}]}

The command is a shell line. The driver prints `ready`, and then reads one message at a time. It
answers each with `ok` and the message's number, once the sign shows it. demo/sign.sh is a whole
driver.

    driver:     ready
    slowsigns:  1 gondola closed; ridge open 15
    driver:     ok 1

A sign with `"lifts": ["gondola", "ridge"]` is sent only those, and its status concerns only them.
For that sign, a line is just its changes to those lifts. Without a list, a sign has every lift. A
list can't be empty, repeat a name or have one that the feed could never give. If every sign has a
list, a lift that's on none is named in the log when it first gets a state, as it may be misspelled.

A sign that can repaint several lifts at once can have `"fill_to": 4`, a whole number that's 1 by
default. A message begins as it would anyway, and that part is never cut. The other waiting lifts and
groups are then tried in order of importance, and each is added if the message then has at most that
many lifts. One that doesn't fit, or that waits for a closure, keeps its turn. A message never waits
to be filled.

A sign that loses power comes back blank, and its driver may never know. With
`"repaint_seconds": 600`, a number above 0, the sign is sent its whole current picture in one message,
whatever its `fill_to` and even if nothing has changed. That also finds a driver that hung while idle.
A repaint is due that long after a driver's first acknowledgment, and again that long after it
acknowledges each repaint. It goes as soon as the driver is ready, in place of all that was waiting,
except that a closure is sent first if it's already over or the picture is failing (see below). Until
it's acknowledged the sign is `behind`, counting from when it was sent or from an older change that it
carries, but it adds nothing to WRONG or to the list of lifts. There are no repaints after the feed has
ended.

A driver has to flush each answer, and write anything else to standard error. If it quits, says
something else or takes longer than `timeout_seconds` (30 by default), it's stopped along with all
that it started. A new one is then sent the whole current picture.

**A driver has to be able to take the whole picture in one message.** So `timeout_seconds` has to allow
for all of the sign's lifts, and a sign whose driver refuses unknown lifts needs a list, or one
misspelled name is in every picture. Otherwise the driver is restarted forever, and the sign never
catches up. It's still told of closures: once a driver fails with a whole picture unanswered, and until
the sign acknowledges one, the closures that it's owed go first in a message of their own, ahead of
whatever they're tied to. For a new driver, that message has every lift that's closed, so this only
helps one that can take them all.

When the feed ends, the signs catch up and the program exits with 0. It exits with 1 if a line was
ignored, the feed couldn't be read or a sign never caught up, and with 2 if it couldn't start.

SIGTERM, SIGINT and SIGHUP stop it at once, and nothing is saved. Then, and when a sign is given up on,
the log has a line for each sign that's still owed closures, even of lifts that have reopened. Somebody
should go and look at that sign.

    sign summit: unacknowledged closures: gondola ridge

## One copy at a time
Two copies that drove one sign could paint over each other's closures. So while a copy runs, another
with the same socket exits with 2 before it starts any driver, whatever its config.

That rests on a name among Linux's abstract sockets, made from the socket's full path with links
resolved. The kernel holds the name for as long as the copy lives, and frees it even after SIGKILL. It
has no file, so deleting the socket's file or replacing the config doesn't let a second copy in. But
without that file, the status can't be reached until the program is restarted. The protection ends here:
- A copy with another `--socket` isn't kept out, even with the same config. By default the socket is in
  the working folder, so nor is one that's started in another folder.
- Once the socket's file is gone, nor is a copy in another network namespace, as in a container, or one
  that finds the same folder under another path, as after a rename. One on another machine never is.
- The name has no permissions. Any process in the same network namespace can take it first, and so
  keep the program from starting. That includes a copy in a container that has the same path.
- It keeps out copies, and not drivers that an earlier copy left running. That happens if SIGKILL also
  hits the program's helper processes, as when it's sent to all that `pidof` finds by the full path.

## How far it's checked
**Proved,** of the code that decides what each sign is sent, for any order of lines, messages,
acknowledgments and restarts of drivers. For a sign with a list, each rule is about the lifts on it.
The rules hold with or without filling and repaints, but **only within one run of the program.**
Nothing is saved, so what a sign hasn't been sent when the program stops is lost, even a closure.
- **A closure is never merged away.** When a lift closes, each sign is *owed* that closure until its
  driver acknowledges a message that says the lift is closed. Neither a later update nor a restart of
  the driver cancels it. Two unsent closures of one lift may go as one.
- **Closures go first, all at once.** While a sign is owed any, its next message has them all.
  Repeating a closure in a message doesn't make it owed again.
- **While a picture is failing, closures go alone.** A message with closures that are owed then has
  nothing else. That time begins only when a driver fails on a message that counts as a whole picture,
  and ends only when one is acknowledged. Every repaint counts. Telling which of a new driver's
  messages does is only tested.
- **A sign is told what the feed said, in order.** The program's picture of the lifts follows each
  report as the table above says. A message only has states that the feed gave. It never has an older
  state of a lift than the sign was already sent, even through an earlier driver.
- **Stale updates are replaced.** Apart from the closures that the sign is owed, a message only has
  the states that are current when it's chosen. So it never says that a lift which is closed by then
  is open or on hold.
- **Changes on one line stay together.** Once a sign acknowledges one of them, or a later state of
  that lift, it shows all of them, or later states. The exception is a group of changes that has to
  wait because it has the reopening or hold of a lift whose closure is still owed. Its closures go
  ahead, and the rest stays together. A new driver's whole picture counts as one group. While a
  picture is failing, closures may go ahead of any group in that way.
- **A sign is only sent its own lifts.** Of each line, it hears just the changes to those.
- **Filling only adds.** A message that isn't a repaint has all that it would have had without
  filling. If it has more, it has at most `fill_to` lifts.
- **A repaint is the whole picture.** It has the current state of each of the sign's lifts that has
  one, and no other lift, and it leaves nothing waiting.
- **A repaint goes only when it's due.** That's `repaint_seconds` after the driver's first
  acknowledgment, or after it acknowledged the last repaint. It's then the next message, unless the
  feed has ended, or the sign is owed a closure that's already over or has to go alone. Every other
  message is an ordinary one, as are all those of a sign without the setting.
- **A sign catches up if the feed is quiet and its driver keeps answering.** What it shows and what
  it has yet to acknowledge always add up to the current picture. Each acknowledgment leaves less to
  send, and only the feed, a repaint or a new driver adds more. There's a message for a ready driver
  unless its sign is up to date or incomplete.
- **Up to date means just that:** the sign is owed no closure, has no unanswered message, and its
  present driver has acknowledged the current state of each of its lifts. If a lift on its list has no
  state, such a sign is incomplete instead.
- **Signs are separate.** A message, an acknowledgment or a driver's restart for one sign changes
  nothing about another.

Of the task that looks after a sign, it's proved that it hands its driver nothing but the message that
was chosen, and counts that as acknowledged only if the exchange succeeded. Once a driver is seen to
fail, it's sent nothing more, and its sign is marked as down before the driver is stopped. The proofs
begin with a line's parsed reports, and end where a message is handed over. None relies on a check at
run time.

**Only tested:**
- Reading the feed, including the closures on a line with a mistake or in a feed that breaks off.
  Reading the config, and giving each sign its own command, list, `fill_to` and `repaint_seconds`.
- That each chosen message is handed over, and that the program wakes up in time for a repaint.
- Writing a message's text with its closures first, reading acknowledgments, and noticing that a
  driver has failed.
- The exit code, the log and which unlisted lifts and unacknowledged closures it names, and all of the
  status report except whether a sign counts as up to date or incomplete.
- That a group holds only what's tied together, so that nothing else is kept from traveling with a
  closure. Random lines are compared with a plain model, and a sign with a list is compared with one
  whose feed has no other lifts.
- The order of holds, openings, far-off waits and other waits, and that a message is filled, and with
  which groups. Random lines are compared with that model too.
- That closures get through to a driver that can't take the picture, and that the pause between such
  drivers grows. Drivers with random limits are started at many points of random histories.
- That the backlog stays small. Random histories, with random lists, `fill_to` and repaints, are
  judged against the feed's whole record.
- That the tasks get their turns, so that a sign which can be sent something is, and that nothing
  slow holds up the feed or another sign. test/hostile.py tries an endless line, a feed that never
  pauses, a log that nobody reads (on a pipe, a socket and a terminal, with and without the right to
  open it), a driver that floods it, and status callers that stall.
- Everything about processes, time limits, signals and second copies, on a simulated machine and with
  real ones. test/flood.py sends half a million lines about 102 lifts to 26 signs. It took about a
  second and 6 MB when it was written.

NOTES.md has the finer rules.

## The code
| In src/ | What it has |
|-|-|
| lifts, feed, config | States, and the two input formats |
| batches, groups, backlog | Merging updates, and choosing a sign's next message |
| layouts, signs, resort, status | What each sign has room for and has acknowledged, the true picture, and the report |
| intake, keeper, control, live | The tasks for the feed, each sign and the socket, and what they share |
| driver, log, copier, lock, main | A driver's process, the way to standard error, keeping a second copy out, and the command line |
| terms/, proofs/ | The words that claims use, and the lemmas behind them |
