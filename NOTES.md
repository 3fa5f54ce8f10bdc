# Notes

## Rules that must always hold
README.md lists the limits of these rules.

1. Nobody but me can use my dictionaries.
2. I only ever get the answer to my own lookup, and never one meant for a caller who hung up. A lookup
   or wake that comes after a helper has exited never goes to what that copy left behind.
3. No lookup is dropped. While I stay on the line I get one answer or one clear error, even if the
   helper was shutting down when I asked, and I never wait for room forever.
4. There's never more than one copy of a dictionary running. That matters more than a helper's grace.
5. When memory runs short or room is being made, the helper idle longest goes first, and one with work
   is never chosen.
6. No queued dictionary is overtaken. A helper never starts without room for it, unless no other helper
   is running, it has been first in the queue for `room_wait`, or memory use can't be read.
7. A helper is asked to stop before it's killed, and one that won't stop is killed.
8. A helper that's still running is never called late for the daemon's own delay. One that never
   answers is still stopped, at most `answer_limit` after the daemon carries on.
9. A helper that keeps crashing is left to rest, and I'm told so at once.
10. A wake sends the helper no question, and a lookup gets the same answer with or without one. An
    unused wake of a healthy helper never brings on a rest.
11. A daemon that has lost its sockets shuts down, and so do its helpers. One whose folder is intact
    never stops by itself, however busy it is.

## Other rules

### Callers
- Root is another user, and is refused too.
- A caller who closed its sending side and hangs up later keeps its turn, so room is still made for its
  dictionary. Its answer goes to nobody.
- When a caller hangs up mid-answer, the helper finishes that answer, and counts as busy until then.
- The daemon never logs the words that were looked up, though a helper's own errors may have them.

### The queue and memory
- Every start goes through the queue. A dictionary joins at the back when its lookup or wake is read,
  or once its last copy is gone, so those asked in the same instant may join in any order. It leaves
  when its callers have all hung up, unless it was woken too.
- Waiting in the queue costs no try and no crash, and the log says "waiting for room" once for each
  wait, even if it's only for a turn. A resting dictionary isn't queued.
- Idle helpers give way for the first in the queue even if all of them together won't be enough. None
  does while another is stopping, even one that exited by itself.
- Until its first answer a helper counts at its need, if that's more than it uses. One that's stopping
  counts at no less than it did before, until it's gone.
- The size that a dictionary last reached is what its helper used when it was last measured, even if
  it once used more. A copy that hasn't answered yet can only raise it, and one that's stopping or has
  exited leaves it alone.
- A process whose main thread has ended is still running, and its memory counts in full, once.
- If /proc can't be read while the daemon runs, it logs that and goes on answering. While a helper's
  entry there can't be read, its exit is only noticed once its other processes have gone.

### Wakes
- A wake is good for one start, and a copy is "woken by request" if a wake was waiting when it started,
  even if lookups were too.
- A wake that has to wait, for room or for a copy to go, prints "waking", and a dictionary that's queued
  already keeps its place. Only the log and the status then tell of a failed start, and a shutdown
  meanwhile cancels it.
- A woken helper that writes more than `greeting_lines` before it's asked is stopped, and the reason
  says to check that setting.

### Helpers
- A helper needn't mark its answers, since ordinary programs have to work. If it writes past the end of
  one, the error says to check `answers`, and where an answer ends as it's set now.
- When a rest begins, the lookups in line get its error too.
- The log only tells of an exit, and a crash only counts, once the copy's other processes have gone.
  What they write while no lookup is unanswered is ignored.
- A helper's pseudo-terminal is its input and output, but isn't its /dev/tty, and sends it no signals.
- The daemon is held up if it's suspended, or is away from its helpers or late to wake by 50ms or more.
  `answer_limit` stands still meanwhile, and for up to a tenth of a second before. Shorter work only
  stops it while a question waits to be sent or a large answer is coming in.

### The sockets' folder, and shutting down
- The daemon won't start if the folder is open to others, or another daemon is using it.
- Its sockets are lost if the folder, a socket or the lock is removed, renamed or replaced. Other files
  don't matter, and while it can't tell, as when it's out of open files, it goes on serving.
- If the folder or the lock was a link at the start, it's where the link leads that counts. That goes
  for /proc/self/cwd too, which follows a rename.
- A relative name, as in `--sockets .`, means the full path that the folder had at the start, which has
  no links in it. If the name goes through a link, losing either that or the full path counts.
- A shutdown leaves whatever is at those paths alone, and the next run reuses any socket files.
  Whichever comes first, a signal or finding the sockets gone, decides the exit code.
- A shutdown sends its error to those who wait to be accepted too, up to the 4,097 that Linux
  ordinarily queues on a socket. One who connects in the instant before the socket closes is cut off.
