# Notes

## Open questions about the spec
1. **May two unsent closures of one lift go as one?** Here they do. If a lift closes, reopens and
   closes again before a sign is ready, the sign is told "closed" once. Sending each would let a
   faulty switch put a slow sign hours behind.
2. **Which changes belong together?** Here, those that the feed writes on one line.
3. **What if a waiting time belongs together with a closure?** It travels in the closure's message.
   All waiting closures share that message, so it overtakes none of them, with one exception: a
   closure that belongs with the reopening of another lift has to wait until that lift's own closure
   has gone.
4. **Is a restarted driver told of a closure that is already over?** Yes, if the sign never
   acknowledged it. Its first message then holds closures only, without the changes that came with
   them, since those may be hours old. The whole current picture follows. This is the one exception
   to rule 4.
5. **Is a hold a closure?** No. It is a short stop, so one that is over before a sign is ready is
   never sent.

## Rules that must always hold
1. When a lift closes, every sign is told, even if the lift reopens before the sign is ready.
2. No sign spends a message on anything else while a closure is waiting for it.
3. A sign never goes back to an older state of a lift than one that it was already sent.
4. Changes that belong together reach a sign together, or are overtaken together.
5. A sign counts as up to date only if its present driver has acknowledged the current state of
   every lift.
6. Once the feed goes quiet, every working sign ends up showing the truth.
7. A slow, stuck or dead driver holds up neither the feed nor another sign.
