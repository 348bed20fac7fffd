# Reviews

## 2027-01-07, of f22c806
**No bug was found.** All of this was tried on the built program, with real drivers:
- 200 random histories of lines, acknowledgments and driver failures, with lists, filling and
  repaints. Each message and the status after each step were checked against a separate model.
- Repaints: the ticket's cases 3, 5 and 6, odd values of the setting, a busy feed about other lifts,
  and a program that's suspended and resumed.
- Odd feeds: CR LF, tabs, names in other scripts or like keywords, huge numbers, bad UTF-8, a line cut
  short, a line over 1 MiB, a closed standard input, and the status piped in as the feed.
- Drivers that quit, hang, close their input, or leave a helper that ignores SIGTERM. About 1,000
  restarts leaked no descriptors or memory.
- SIGKILL and a restart, `nohup`, four copies started at once, a socket path that's a file or a link,
  and a config that's linked or cut short.
- Size: a million lines about 300 lifts, with frequent closures, reached 50 signs in 24
  seconds and 18 MB, and every sign ended up right. Catching up is quadratic in the waiting lifts
  (3,000 took 0.2 s, and 30,000 took 20 s), which no resort would notice.

### For the owner to decide
Each of these could hurt a user. NOTES.md allows the first six, and the worst come first.

1. **Stopping the program loses a closure without a word.** After `a open 5`, the driver was busy when
   `a closed` came, and then SIGHUP. Nothing was logged. The next run called the sign `up to date`
   while it still showed a as open, and never repainted it. Should the exit name the unsent closures,
   and should a sign with no known lift be up to date?
2. **A misspelled closure isn't logged if any sign has no list.** With one sign that lists `gondola`
   and one with no list, `gondola open 5` and then `Gondola closed` left both `up to date` with
   gondola open, an empty log and exit code 0. Should a name that's on no list be logged then too?
3. **Turning on repaints can take a working sign down for good.** A driver needs 0.3 s a lift, with
   `timeout_seconds` 1, and five lifts are reported one by one. Without the setting it stays up to
   date. With `repaint_seconds` 2 the repaint times out, as does every new driver's picture, so a later
   `e closed` was never acknowledged. Should the whole picture get more time, or go in parts?
4. **A lift that keeps closing and reopening holds off repaints and holds** (the open question in
   NOTES.md). With `repaint_seconds` 1 and 0.5 s a message, `a closed` and `a open 5` came during each
   message. For 10 seconds the sign was sent only `a closed`, with no repaint and no `b hold`. A sign
   that lost power would stay blank for its other lifts, even closed ones. Should the rest of the
   picture go with such a closure?
5. **A line with a mistake loses its holds, and sometimes its closures.** After `a open 5`, each of
   `a hold; b wait -1`, `a CLOSED` and `a closed 0` left a open and the sign `up to date`. A closure
   on a line over 1 MiB was lost too. Each was logged and counted. Should a hold be taken from such a
   line, as a closure is?
6. **A driver that has been sent nothing can hang unnoticed,** even with `repaint_seconds`. With an
   empty feed, one that printed `ready` and never read stayed `up to date`. It's found only by its
   first message, which may be a closure. Should it be sent an empty repaint?
7. **Deleting the socket's file lets a second copy start.** Both copies then ran a driver for the same
   sign, and the first one's status couldn't be reached. A cleaner of temporary files could do that.
   Should something other than that file keep a second copy out?

Harmless, but not what the ticket and README.md say: a sign is `loading`, and not `behind`, during a
repaint that has a lift which it has never acknowledged. NOTES.md has that rule.
