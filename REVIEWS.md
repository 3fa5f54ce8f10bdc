# Reviews

## 2027-01-06, at ebd425c

I ran the built program with real helpers, on pipes and terminals. These were all right: the wake
ticket's seven cases; wakes that were split, half closed or hung up; commands that can't start; odd
words, and words and answers at and past their limits; very short and long time limits; a removed
wake socket; a shutdown and a kill while busy; and `oncall lookup` as a helper. So was a minute in
which 30 callers woke, asked, crashed and hung up on six dictionaries with room for three: 2,600
calls and 226 starts, with no wrong answer, second copy or leaked file. I didn't try a second user.

### Bugs

**1. A helper that has exited still takes lookups and wakes while its other processes are stopping.**
This one answers once and exits with 0. Its background process takes a while to obey SIGTERM.

```json
{"name": "de", "answers": "line", "command": ["sh", "-c",
  "(trap 'sleep 3; exit' TERM; while :; do sleep 1; done) & sleep 1; read w; echo $w"]}
```

Look up Haus, and do one of these half a second after the answer. The status then says `idle`, and
"retires in 10m0s". It's the same with `terminal` set.

| Then | The right answer | What it did |
|-|-|-|
| `lookup de Baum`, with the trap as `sleep 2; echo saved; exit` | `Baum` | Printed `saved` as the entry, and exited with 0 |
| `lookup de Baum`, with an `answer_limit` of 2s | `Baum`, as a fresh copy takes 1s | "the helper didn't answer in time", with no fresh copy |
| `wake de` | `de: waking`, and one fresh copy | `de: already awake`. Nothing started, and de was asleep 3s later |

SPEC.md says that a lookup that arrives while its helper is shutting down is answered by a fresh
copy, and NOTES.md says the like of a wake. The first row is answered rightly when it's `idle_limit`
that stops the helper.

**2. A helper that answers in time is stopped as late, if the daemon itself was held up.** It takes a
hold-up longer than `answer_limit`, which is 2s in both cases.

- *A full log.* De is `oncall pretend --load-time 100ms`, and noisy is `sh -c "yes warning >&2"`. Pipe
  the daemon's log to a reader that first sleeps for five seconds. Wake noisy, and then look up Haus
  in de. NOTES.md says that "lookups wait until it's read", so the entry should follow. Instead, as
  soon as the log was read, the lookup got "the helper didn't answer in time", and de was stopped.
- *A suspended daemon.* De has `terminal` set and `"answers": "line"`, and its shell script is
  `while read w; do sleep 1; printf '%5000s\n' $w; done`. Half a second into a lookup, send the daemon
  SIGSTOP, and three seconds later SIGCONT. The whole answer was written in time, so the caller should
  get it, as she does with 4,000 bytes or on pipes. She got the same error.

**3. `wake` exits with 2 while the daemon is shutting down.** Look up a word in a pretend dictionary
with `--exit-time 3s`, send the daemon SIGTERM, and wake another half a second later. NOTES.md says
that it exits with 1 if "the daemon is shutting down". It exited with 2, and "can't reach the daemon".
This is slight, and the ticket allows either, so it may be the note that's wrong.

### For the owner to decide

I saw each of these. README.md or NOTES.md allows the first three.

- **Should unused wakes put a healthy dictionary to rest?** Take a helper that exits with 0 when it's
  left alone, such as `bash -c 'while read -t 1 w; do echo $w; done'`. After three unused wakes, even
  with good lookups between them, lookups are refused for 30s because it "keeps crashing". With no
  wakes it never rests. This is NOTES.md's second open question, and it breaks rule 14.
- **Should a wake retire others for a helper that then can't stay?** With a budget of 200M and a 50M
  helper idle, I woke a dictionary of 210M. It printed "waking". The idle one was retired for it, and
  it was retired itself before it had loaded, "because memory ran short". So neither was awake.
- **Should dictionaries with no `size` all load at once?** Waking three of 200M in a row used 614M of
  a budget of 300M. A wake doesn't wait, so this is easier to do than it was with lookups.
- **Should a dictionary that's known to have an unskipped greeting still be asked?** With
  `"answers": "line"`, no `greeting_lines`, and a helper that prints `Welcome`, a wake stops it and
  names the setting. But `lookup de a b c` then printed `Welcome` and the entries for a and b, and
  exited with 0, as it does with no wake. README.md's warning is only about `answers`.
- **Must a helper that clears its terminal's input as it loads be supported?** Python's
  `tty.setcbreak(0)` does that. Its first question is lost, so the lookup that starts it gets "didn't
  answer in time". Woken first, it answers, which is another exception to rule 14.

The two gaps that the owner has accepted are as described: late stray output goes to the next
caller, and what a killed watcher leaves runs on.
