# Notes

## Rules that must always hold
1. Nobody but me can use my dictionaries.
2. I only ever get the answer to my own lookup, and never one meant for a caller who hung up. This
   rests on a helper writing exactly one answer to each question. It needn't mark its answers, since
   ordinary programs have to work.
3. No lookup is dropped. While I stay on the line I get one answer or one clear error, even if the
   helper was shutting down when I asked.
4. There's never more than one copy of a dictionary running. README.md gives two limits: a watcher
   that's killed, and a new daemon that starts before the old one has exited.
5. When memory runs short, the helper idle longest goes first, and one with work waiting is never
   chosen.
6. A helper is asked to stop before it's killed, and one that won't stop is killed. But if the daemon
   is killed, its helpers are killed at once, since one copy matters more than grace.
7. A helper that keeps crashing is left to rest, and I'm told so at once.
8. A daemon that has lost its sockets doesn't stay running, and neither do its helpers. It asks each
   helper to stop before killing it, and each waiting caller still gets an answer or a clear error.
9. A daemon whose folder is intact never stops by itself, however busy it is.
10. A helper never starts without room for it, unless no other helper is running, it has been first
    in the queue for `room_wait`, or memory use can't be read.
11. No lookup waits for room forever, and no queued dictionary is overtaken.
12. Making room never stops a helper that has work, and never drops a lookup.
13. A wake sends the helper no question.
14. A lookup gets the same answer whether or not its dictionary was woken first. But a woken
    copy's crashes count toward a rest, like any other's. README.md gives two more exceptions: a
    helper that clears its terminal's input, and too small a `greeting_lines`.
15. A lookup or wake that comes after a helper has exited never goes to what that copy left behind.
16. An unused wake of a healthy helper never brings on a rest.
17. A helper that's still running is never called late for the daemon's own delay. One that never
    answers is still stopped, at most `answer_limit` after the daemon carries on.

## Other rules
- Root is another user, and is refused too. The client also refuses a daemon that runs as another user.
- The daemon won't start if the sockets' folder is open to others, or another daemon is using it.
- The config is read once, at the start. An unknown key in it is an error.
- A lookup is never refused for lack of memory. If every other helper has work, it waits its turn.
- Every start goes through the queue. After a crash, or a lookup that came while the last copy was
  stopping, a dictionary joins at the back once that copy is gone.
- A dictionary whose callers have all hung up leaves the queue, unless it was woken too. A later lookup
  joins at the back.
- Dictionaries join the queue as their lookups are read, so those asked in the same instant may join in
  any order.
- Time in the queue costs no try and no crash. A resting dictionary refuses at once, and isn't queued.
- The log says "waiting for room" once for each wait, also for a dictionary that only waits its turn.
- Idle helpers give way for the first in the queue even if all of them together won't be enough.
- A caller who closed its sending side keeps its turn. If it hangs up later, its answer goes to nobody.
  Its dictionary stays queued, so room is still made for it.
- When a caller hangs up mid-answer, the helper finishes that answer, and counts as busy until then.
- A lookup gets a second try if its helper dies, but not if it was too slow or wrote too much.
- A helper that exits with 0 hasn't crashed if it gave at least one answer, or was woken and never
  asked. It isn't started again until it's asked or woken.
- A run of crashes is broken by a rest, or by a minute between two crashes with an answer in it.
- When a rest begins, the lookups in line get its error too.
- A wake for a helper that's stopping prints "waking", and one fresh copy follows it. A wake for a
  queued dictionary prints "waking" too, and it keeps its place. A wake can't be withdrawn.
- A copy is "woken by request" if a wake was waiting when it started, even if lookups were too.
- A wake with no room prints "waking", and is queued and has room made for it, as a lookup is.
- `wake` exits with 1 if the dictionary is resting or the command can't be started, and with 1 or 2
  during a shutdown. If the start has to wait, only the log and the status tell of a failure, and a
  shutdown meanwhile cancels it.
- A woken helper that's still loading is idle, so it may give way after a second, like any other.
- A woken helper that writes more than `greeting_lines` before it's asked is stopped, and the reason
  says to check that setting. For rule 14 that's no crash, and the next lookup gets a fresh copy.
- Memory is short when the machine has less available than `keep_free`, or the helpers together use
  more than `memory_budget`.
- Helpers give way one at a time, and only after a second of idleness.
- A helper's memory is the resident size of all its processes, so shared pages may count twice.
- A process whose main thread has ended is still running, and its memory counts in full, once.
- The size that a dictionary last reached is what its helper used when it was last measured, even if
  it once used more. A copy that hasn't answered yet can only raise it, and one that's stopping or has
  exited leaves it alone.
- A helper that's stopping counts at no less than it did before, until it's gone.
- If /proc can't be read while the daemon runs, it logs that and goes on answering.
- A helper whose first process has exited counts as stopping, for memory too. The log only tells of the
  exit, and a crash only counts, once the rest have gone. What they write while no lookup is unanswered
  is ignored.
- If the daemon is held up while a helper answers, exits and leaves another process, that answer is set
  aside and the lookup gets its second try. A repeated lookup is better than a wrong entry.
- While a helper's entry in /proc can't be read, its exit is only noticed once the rest have gone.
- A helper's pseudo-terminal is its input and output, but isn't its /dev/tty, and sends it no signals.
- A helper that reads the daemon's own terminal, as for a password, is suspended by the kernel. It's
  then killed with no grace, which counts as a crash. Under `stty tostop`, so is one that writes to it.
- A process that even SIGKILL can't end within ten seconds, as on a hung disk, is given up on, so
  rule 4 can't be kept for it.
- SIGINT, SIGTERM or SIGHUP sends the waiting callers an error, stops the helpers as usual and exits
  with 0. The socket files stay, and the next run reuses them.
- Whichever comes first, a signal or finding the sockets gone, decides the exit code.
- If the folder or the lock was a link when the daemon started, it's where the link leads that counts.
  That goes for /proc/self/cwd too, which follows a rename.
- If a relative name for the folder goes through a link, the daemon stops if it loses either the link
  or the folder's full path, which has no links in it.
- Beyond 10,000 callers at once, or as many as the limit on open files leaves room for, the rest wait
  to be accepted. Until then their lookups don't count as work waiting.
- A shutdown sends its error to those who wait to be accepted too, up to the 4,097 that Linux
  ordinarily queues on a socket. One who connects in the instant before the socket closes is cut off.
- A caller who reads none of its reply for a minute is cut off.
- The daemon is held up if it's suspended, or is away from its helpers or late to wake by 50ms or more.
  `answer_limit` stands still meanwhile, and for up to a tenth of a second before. Shorter work only
  stops it while a question waits to be sent or a large answer is coming in.
- If the log goes to a pipe that's full, lookups wait until it's read.
- The daemon never logs the words that were looked up, though a helper's own errors may have them. The
  status shows the one that woke each helper.
