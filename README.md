# slowsigns

slowsigns keeps a ski resort's lift signs up to date, even if some need several seconds for each
message. It runs on Linux, reads a fast feed of lift states on standard input, and runs a helper
command, the *driver*, for each sign. Whenever a driver is ready, it gets the most important difference
between its sign and the truth. Updates that were overtaken meanwhile are merged, but a closure is
always sent, and changes that belong together stay together.

## Try it

    stet build
    sh demo/feed.sh | tmp/main run demo/signs.json

That takes about 15 seconds, and prints what a quick sign and a slow one are sent. Meanwhile, in
another terminal in the same folder, `tmp/main status` prints something like this:

    feed: 15 lines, the latest 0.5s ago

    SIGN    STATE       BEHIND  WRONG  FAILURES
    base    up to date       -      0         0
    summit  behind        5.0s      3         0

    SIGN    LIFT           SHOWS   SHOULD SHOW
    summit  gondola-lower  open 5  closed, then open 20
    summit  gondola-upper  open 5  closed, then open 10
    summit  ridge          open 2  open 12

The two commands meet at the Unix socket slowsigns.sock, or the one that `--socket PATH` names.

## Running it
### The config
Each sign needs a `name` and a `command`, which is a shell line that runs its driver.

    {"signs": [{"name": "summit", "command": "sh demo/sign.sh summit 3", "timeout_seconds": 30,
                "lifts": ["gondola", "ridge"], "fill_to": 4, "repaint_seconds": 600}]}

| Optional setting | What it does |
|-|-|
| `timeout_seconds` | The driver has this long to start, or to answer a message. The default is 30. |
| `lifts` | The sign is sent only these lifts, and its status concerns only them. Without a list, it has every lift. |
| `fill_to` | Other waiting changes are added to a message, up to this many lifts. The default is 1. A message never waits to be filled, and is never cut. |
| `repaint_seconds` | The sign is sent its whole picture this often, even if nothing has changed. That restores a sign that lost power, and finds a driver that hung while idle. |

### The feed
A line has one or more reports, with semicolons between them. **Changes on one line belong
together,** and reach a sign in one message.

    gondola closed; ridge open 15

| Report | Meaning |
|-|-|
| `LIFT open`, `LIFT open MINUTES` | It's running, perhaps with a waiting time. |
| `LIFT wait MINUTES` | It has a new waiting time. This never opens a lift. |
| `LIFT hold` | It has stopped for a moment. |
| `LIFT closed` | It's closed. |

A line with a mistake is logged on standard error and ignored, except for its closures.

### A driver
A driver prints `ready`, and then reads one message at a time. It answers each with `ok` and the
message's number, once the sign shows it. It has to flush each answer, and write anything else to
standard error. demo/sign.sh is a whole driver.

    driver:     ready
    slowsigns:  1 gondola closed; ridge open 15
    driver:     ok 1

If it quits, says something else or takes too long, it's stopped along with all that it started. A new
one is then sent the whole current picture.

**A driver has to be able to take the whole picture in one message,** or it's restarted forever and its
sign never catches up. So `timeout_seconds` has to allow for all of the sign's lifts. A sign whose driver
refuses unknown lifts needs a list, or one misspelled name is in every picture.

### The status
| STATE | Meaning |
|-|-|
| `driver down` | The sign has no driver that's ready. |
| `loading` | Its driver has yet to acknowledge any state of one of its lifts. |
| `behind` | It has something else to acknowledge. |
| `incomplete` | It has caught up, but a lift on its list is `not reported` by the feed. |
| `up to date` | It has acknowledged the current state of all its lifts. |

BEHIND is the age of the oldest change that the sign hasn't acknowledged, and WRONG counts the lifts
that it doesn't show in their current state. Those are listed below, along with any whose closure it's
still owed. During a repaint a sign is `behind`, or `loading` if one of the lifts is new to its driver.

### Stopping
When the feed ends, the signs catch up and the program exits with 0. It exits with 1 if a line was
ignored, the feed couldn't be read or a sign never caught up, and with 2 if it couldn't start.

SIGTERM, SIGINT and SIGHUP stop it at once. Then, and when a sign is given up on, the log has a line for
each sign that's still owed closures, even of lifts that have reopened. Somebody should go and look at
that sign.

    sign summit: unacknowledged closures: gondola ridge

## What a sign is sent next
Closures go first, all in one message, with whatever belongs with them. But a lift's reopening or
hold can't go until its closure has gone, and nor can the changes that are tied to it. Any closures
among those go ahead, and the rest follow together. So after `a closed` and
`a open; b closed; c wait 20`, a sign is told that a and b are closed, and then of a and c.

After the closures come holds, openings, waits that are far off, and then other waits. A wait is far
off if it differs by 5 minutes or more from what the sign shows, or if only one of the two has a number.
A group ranks as its most important change. Of equals, the one that has waited longest goes first.

A sign's picture is *failing* from when a driver fails with a whole picture unanswered, until the sign
acknowledges one. Meanwhile its closures go in a message of their own, ahead of whatever they're tied
to, so that they can still get through.

## Limits
- **Nothing is saved.** What a sign hasn't been sent when the program stops is lost, even a closure.
  After a restart, the feed has to report every lift again.
- While a picture is failing, a new driver's first message has every lift that's closed. So a driver
  that can't take all of those at once hears of no further closure.
- The drivers share one standard error, so one that makes it non-blocking can make another fail.
- A socket whose name begins with `@` has to be given as `./@name`, or `status` can't reach it.
- If the socket's file is deleted, the status can't be reached until the program is restarted.

Two copies that drove one sign could paint over each other's closures. So while a copy runs, another
with the same socket exits with 2 before it starts any driver, whatever its config. The lock is a name
among Linux's abstract sockets, made from the socket's full path with links resolved. It has no file
to delete, and the kernel frees it even after SIGKILL. That protection has limits too:
- A copy with another `--socket` isn't kept out, even with the same config. By default the socket is in
  the working folder, so nor is one that's started in another folder.
- Once the socket's file is gone, nor is a copy in another network namespace, as in a container, or one
  that finds the same folder under another path, as after a rename. One on another machine never is.
- The name has no permissions. Any process in the same network namespace can take it first, and so
  keep the program from starting. That includes a copy in a container that has the same path.
- It keeps out copies, and not drivers that an earlier copy left running. That happens if SIGKILL also
  hits the program's helper processes, as when it's sent to all that `pidof` finds by the full path.

NOTES.md has the finer rules.

## What's proved
These rules are proved of the code that decides what each sign is sent, for any order of lines,
messages, acknowledgments and restarts of drivers **within one run of the program.** For a sign with a
list, each is about the lifts on it.
- **A closure is never merged away.** When a lift closes, each sign is *owed* that closure until its
  driver acknowledges a message that says the lift is closed. Two unsent closures of one lift may go as
  one, and repeating a closure in a message doesn't make it owed again.
- **Closures go first, all at once.** While a sign is owed any, its next message has them all. While
  its picture is failing, that message has nothing else. That time begins only when a driver fails on a
  message that counts as a whole picture, as every repaint does, and ends only when one is acknowledged.
- **A sign is told what the feed said, in order.** The program's picture follows each report as the
  feed's table says. A message only has states that the feed gave, and never an older state of a lift
  than the sign was already sent, even through an earlier driver.
- **Stale updates are replaced.** Apart from the closures that the sign is owed, a message only has
  the states that are current when it's chosen.
- **Changes on one line stay together.** Once a sign acknowledges one of them, or a later state of
  that lift, it shows all of them, or later states. But closures may go ahead of a group that has the
  reopening or hold of a lift whose closure is still owed, and of any group while the picture is
  failing. The rest of the group stays together. A new driver's whole picture counts as one group.
- **A sign is only sent its own lifts.** Of each line, it hears just the changes to those.
- **Filling only adds.** A message that isn't a repaint has all that it would have had without
  filling. If it has more, it has at most `fill_to` lifts.
- **A repaint is the whole picture.** It has the current state of each of the sign's lifts that has
  one, and it leaves nothing waiting.
- **A repaint goes only when it's due.** That's `repaint_seconds` after the driver's first
  acknowledgment, or after it acknowledged the last repaint. It's then the next message, unless the
  feed has ended, or the sign is owed a closure that's already over or has to go alone. Every other
  message is an ordinary one.
- **A sign catches up if the feed is quiet and its driver keeps answering.** Each acknowledgment leaves
  less to send, and only the feed, a repaint or a new driver adds more. There's a message for a ready
  driver unless its sign is up to date or incomplete.
- **Up to date means just that.** The sign is owed no closure, has no unanswered message, and its
  present driver has acknowledged the current state of each of its lifts. If a lift on its list has no
  state, such a sign is incomplete instead.
- **Signs are separate.** A message, an acknowledgment or a driver's restart for one sign changes
  nothing about another.

It's also proved that the task which looks after a sign hands its driver nothing but the message that
was chosen, and counts that as acknowledged only if the exchange succeeded. Once a driver is seen to
fail, it's sent nothing more, and its sign is marked as down before the driver is stopped. The proofs
begin with a line's parsed reports, and end where a message is handed over. None relies on a check at
run time.

## What's only tested
- Examples and random inputs test reading the feed, including the closures on a bad or unfinished line.
  Examples test reading the config, and giving each sign its own settings.
- A plain model checks that a group has only what's tied together, the order of all but closures, and
  which groups fill a message.
- Random histories check that the backlog stays small, which of a new driver's messages counts as its
  picture, and that closures reach a driver that can't take the picture.
- Runs on a simulated machine and a real one check that each message is written and handed over, that
  answers and failures are noticed, and that repaints come on time. They also check the pauses between
  drivers, signals, second copies, the exit code, the log, and all of the status except whether a sign
  is up to date or incomplete.
- Scripts check that nothing slow holds up the feed or another sign. test/hostile.py tries feeds,
  drivers, readers of the log and status callers that misbehave. test/flood.py sends half a million
  lines about 102 lifts to 26 signs.

`stet prove` checks the proofs, and `stet test --scripts` runs the tests.

## The code
| In src/ | What it has |
|-|-|
| lifts, feed, config | States, and the two input formats |
| batches, groups, backlog | Merging updates, and choosing a sign's next message |
| layouts, signs, resort, status | What each sign has room for and has acknowledged, the true picture, and the report |
| intake, keeper, control, live | The tasks for the feed, each sign and the socket, and what they share |
| driver, log, copier, lock, main | A driver's process, the way to standard error, keeping a second copy out, and the command line |
| terms/, proofs/ | The words that claims use, and the lemmas behind them |
| scenes/ | Tests of the whole program by subject, with the helpers in main.tests and the drivers in fake_signs.tests |
