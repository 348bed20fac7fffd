# Reviews

## 2027-01-07, of f22c806
**No bug was found.** All of this was tried on the built program, with real drivers:
- 200 random histories of lines, acknowledgments and driver failures, with lists, filling and
  repaints. Each message and the status after each step were checked against a separate model.
- Repaints: the ticket's cases 3, 5 and 6, odd values of the setting, a busy feed about other lifts,
  and a program that's suspended and resumed.
- Odd feeds: CR LF, tabs, names in other scripts or like keywords, huge numbers, bad UTF-8, a line cut
  short, a line over 1 MiB, a closed standard input, and the status piped in as the feed.
- Drivers that quit, hang, close their input, or leave a helper that ignores SIGTERM. About 1,000
  restarts leaked no descriptors or memory.
- SIGKILL and a restart, `nohup`, four copies started at once, a socket path that's a file or a link,
  and a config that's linked or cut short.
- Size: a million lines about 300 lifts, with frequent closures, reached 50 signs in 24
  seconds and 18 MB, and every sign ended up right. Catching up is quadratic in the waiting lifts
  (3,000 took 0.2 s, and 30,000 took 20 s), which no resort would notice.

### For the owner to decide
Each of these could hurt a user. NOTES.md allows the first six, and the worst come first.

1. **Stopping the program loses a closure without a word.** After `a open 5`, the driver was busy when
   `a closed` came, and then SIGHUP. Nothing was logged. The next run called the sign `up to date`
   while it still showed a as open, and never repainted it. Should the exit name the unsent closures,
   and should a sign with no known lift be up to date?
2. **A misspelled closure isn't logged if any sign has no list.** With one sign that lists `gondola`
   and one with no list, `gondola open 5` and then `Gondola closed` left both `up to date` with
   gondola open, an empty log and exit code 0. Should a name that's on no list be logged then too?
3. **Turning on repaints can take a working sign down for good.** A driver needs 0.3 s a lift, with
   `timeout_seconds` 1, and five lifts are reported one by one. Without the setting it stays up to
   date. With `repaint_seconds` 2 the repaint times out, as does every new driver's picture, so a later
   `e closed` was never acknowledged. Should the whole picture get more time, or go in parts?
4. **A lift that keeps closing and reopening holds off repaints and holds** (the open question in
   NOTES.md). With `repaint_seconds` 1 and 0.5 s a message, `a closed` and `a open 5` came during each
   message. For 10 seconds the sign was sent only `a closed`, with no repaint and no `b hold`. A sign
   that lost power would stay blank for its other lifts, even closed ones. Should the rest of the
   picture go with such a closure?
5. **A line with a mistake loses its holds, and sometimes its closures.** After `a open 5`, each of
   `a hold; b wait -1`, `a CLOSED` and `a closed 0` left a open and the sign `up to date`. A closure
   on a line over 1 MiB was lost too. Each was logged and counted. Should a hold be taken from such a
   line, as a closure is?
6. **A driver that has been sent nothing can hang unnoticed,** even with `repaint_seconds`. With an
   empty feed, one that printed `ready` and never read stayed `up to date`. It's found only by its
   first message, which may be a closure. Should it be sent an empty repaint?
7. **Deleting the socket's file lets a second copy start.** Both copies then ran a driver for the same
   sign, and the first one's status couldn't be reached. A cleaner of temporary files could do that.
   Should something other than that file keep a second copy out?

Harmless, but not what the ticket and README.md say: a sign is `loading`, and not `behind`, during a
repaint that has a lift which it has never acknowledged. NOTES.md has that rule.

## 2027-01-07, of af16b8e
**One bug was found.** This review looked where the one above didn't, also on the built program:
- The feed on a socket, a terminal, a non-blocking pipe and a partly read file, and feeds that end in
  an error. Standard error closed, full, or shared with the feed's writer.
- A driver that was dead for 12 minutes and 98 starts, and was then sent its missed closure. Answers
  in pieces, twice or with CR LF. The 2 seconds after SIGTERM, behind a pipeline or `setsid`.
- SIGQUIT, Ctrl-C twice, and several ways of sending SIGKILL. A second copy while the first is stopping
  or suspended. The program's file replaced while it runs, odd socket paths, and too few descriptors.
- Times of up to 292 years in the config, and names with joiners, accents and direction marks.
- 90,000 status calls during constant repaints, which leaked nothing.

### Bugs
1. **If the feed ends in a read error, the closures on its unfinished last line are lost.**
   - Input: run demo/signs.json with a raw pseudo-terminal as standard input, standing in for a serial
     line. Write `ridge open 5` and a newline. A second later write `ridge closed; meadow op` with no
     newline, and after another second close the other end. The same happens with one sign and
     `< /dev/tcp/127.0.0.1/PORT` in bash, if the sender resets the connection.
   - Right answer: both signs are sent `ridge closed`, and line 2 is logged as ignored, with 1 closure
     taken from it. NOTES.md says that a last line with no line ending is a line with a mistake, whose
     closures count. The same bytes get that answer through a pipe, or a connection that's closed
     normally.
   - What it did: both signs were sent only `ridge open 5`, and were left showing a closed lift as
     open. It logged `feed: can't be read`, with nothing about line 2 or its closure, and exited with 1.
     Whole lines that came just before a reset weren't lost.

### For the owner to decide
These are in addition to the seven above, and the worst come first.

8. **One misspelled name can take a sign with no list down for the rest of the run.** The driver
   answered `error` to any message with a lift that its sign doesn't have. After `Gondola open 6`,
   every new driver's picture had that lift too, so a later `ridge closed` was never acknowledged. The
   feed has no way to take a lift back, though a list avoids this. Should a driver be able to refuse
   one lift, or should README.md say that it has to acknowledge lifts that it doesn't know?
9. **Killing the program by its file's path leaves a driver running, which can undo a closure.**
   `pidof` with the full path also finds the helper process that ends each driver. After SIGKILL to
   both, the old driver finished painting `a open 5` after the next run's driver had painted
   `a closed`. The status said `up to date`, and nothing was logged. Killing by name, by process id or
   by group left no driver. Should a new run wait for the old drivers, or should README.md warn of this?
10. **One driver can make another fail, through the standard error that they share.** One driver made
    it non-blocking. Another, which wrote 200 KB there for each message, then got `Resource temporarily
    unavailable`, quit and was restarted. Otherwise it never failed. Should each have its own?

Unlikely to matter: while 200 signs were fed a file of constant closures of 300 lifts, `status` gave up
after its 5 seconds. With 50 signs it answered in 0.8 s.
