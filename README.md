# slowsigns

Feeds lift status to sign drivers of very different speeds, on Linux. It reads a fast feed on
standard input, and runs a helper command, the *driver*, for each sign. Whenever a driver is ready,
it gets the most important difference between its sign and the truth. Updates that were overtaken
meanwhile are merged, but a closure is always sent, and changes that belong together stay together.

## Try it

    stet build
    sh demo/feed.sh | tmp/main run demo/signs.json

That takes about 20 seconds, and prints what a quick sign and a slow one are sent. Meanwhile, in
another terminal in the same folder, `tmp/main status` prints something like this:

    feed: 15 lines, the latest 0.5s ago

    SIGN    STATE       BEHIND  WRONG  FAILURES
    base    up to date       -      0         0
    summit  behind        5.0s      4         0

    SIGN    LIFT           SHOWS   SHOULD SHOW
    summit  gondola-lower  open 5  closed, then open 20
    summit  gondola-upper  open 5  closed, then open 10
    summit  meadow         open 0  open 3
    summit  ridge          open 2  open 12

BEHIND is the age of the oldest change that the sign hasn't acknowledged. A sign is `driver down`
until its driver is ready, and then `loading` until it has acknowledged every lift.

The two commands meet at the Unix socket slowsigns.sock, or the one that `--socket PATH` names.

## The feed
A line has one or more reports, with semicolons between them. **Changes on one line belong
together,** and reach a sign in one message.

    gondola closed; ridge open 15

| Report | Meaning |
|-|-|
| `LIFT open`, `LIFT open MINUTES` | It's running, perhaps with a waiting time |
| `LIFT wait MINUTES` | A new waiting time. This never opens a lift |
| `LIFT hold` | It has stopped for a moment |
| `LIFT closed` | It's closed |

All waiting closures go first, in one message. After them come holds, then openings, and then
waiting times, one lift or group to a message. Of equals, the one that has waited longest goes first.

## Signs and their drivers

    {"signs": [{"name": "summit", "command": "sh demo/sign.sh summit 3", "timeout_seconds": 30}]}

The command is a shell line. The driver prints `ready`, and then reads one message at a time. It
answers each with `ok` and the message's number, once the sign shows it. demo/sign.sh is a whole
driver.

    driver:     ready
    slowsigns:  1 gondola closed; ridge open 15
    driver:     ok 1

A driver has to flush each answer, and write anything else to standard error. If it quits, says
something else or takes longer than `timeout_seconds` (30 by default), it's stopped along with all
that it started. A new one is then sent the whole current picture.

When the feed ends, the signs catch up and the program exits with 0. It exits with 1 if a line was
ignored, the feed couldn't be read or a sign never caught up, and with 2 if it couldn't start.

## How far it's checked
**Proved,** of the code that decides what each sign is sent:
- When a lift closes, every sign is owed that closure until its driver acknowledges a message that
  says the lift is closed. No later update, and no restart of the driver, cancels that.
- While a sign is owed a closure, a ready driver is sent a message, and that message has a closure.
- A sign is never sent a lift's state from an earlier line of the feed than one that it was already
  sent, even across restarts of its driver.
- A sign counts as up to date only if it's owed no closure, and its present driver has acknowledged
  the current state of every lift.

**Only tested:**
- That changes which belong together stay together, that signs catch up once the feed is quiet, and
  that the backlog stays small. Random histories are judged against the feed's whole record.
- The order of holds, openings and waiting times.
- Reading the feed and the config, writing messages, reading acknowledgments, and the status report.
- Everything about processes, time limits and signals, on a simulated machine and with real ones.
  test/flood.py sends half a million lines about 102 lifts to 20 signs, which took about a second and
  6 MB when it was written.

NOTES.md has the open questions, and the finer rules.

## The code
| In src/ | What it has |
|-|-|
| lifts, feed, config | States, and the two input formats |
| batches, routine, backlog | Merging updates, and choosing a sign's next message |
| signs, resort, status | What each sign has acknowledged, the true picture, and the report |
| intake, keeper, control, live | The tasks for the feed, each sign and the socket, and what they share |
| driver, main | A driver's process, and the command line |
