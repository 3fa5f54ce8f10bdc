# Reviews

## 2027-01-06, at ebd425c

I ran the built program with real helpers, on pipes and terminals. These were all right: the wake
ticket's seven cases; wakes that were split, half closed or hung up; commands that can't start; odd
words, and words and answers at and past their limits; very short and long time limits; a removed
wake socket; a shutdown and a kill while busy; and `oncall lookup` as a helper. So was a minute in
which 30 callers woke, asked, crashed and hung up on six dictionaries with room for three: 2,600
calls and 226 starts, with no wrong answer, second copy or leaked file. I didn't try a second user.

### Bugs

**1. A helper that has exited still takes lookups and wakes while its other processes are stopping.**
This one answers once and exits with 0. Its background process takes a while to obey SIGTERM.

```json
{"name": "de", "answers": "line", "command": ["sh", "-c",
  "(trap 'sleep 3; exit' TERM; while :; do sleep 1; done) & sleep 1; read w; echo $w"]}
```

Look up Haus, and do one of these half a second after the answer. The status then says `idle`, and
"retires in 10m0s". It's the same with `terminal` set.

| Then | The right answer | What it did |
|-|-|-|
| `lookup de Baum`, with the trap as `sleep 2; echo saved; exit` | `Baum` | Printed `saved` as the entry, and exited with 0 |
| `lookup de Baum`, with an `answer_limit` of 2s | `Baum`, as a fresh copy takes 1s | "the helper didn't answer in time", with no fresh copy |
| `wake de` | `de: waking`, and one fresh copy | `de: already awake`. Nothing started, and de was asleep 3s later |

SPEC.md says that a lookup that arrives while its helper is shutting down is answered by a fresh
copy, and NOTES.md says the like of a wake. The first row is answered rightly when it's `idle_limit`
that stops the helper.

**2. A helper that answers in time is stopped as late, if the daemon itself was held up.** It takes a
hold-up longer than `answer_limit`, which is 2s in both cases.

- *A full log.* De is `oncall pretend --load-time 100ms`, and noisy is `sh -c "yes warning >&2"`. Pipe
  the daemon's log to a reader that first sleeps for five seconds. Wake noisy, and then look up Haus
  in de. NOTES.md says that "lookups wait until it's read", so the entry should follow. Instead, as
  soon as the log was read, the lookup got "the helper didn't answer in time", and de was stopped.
- *A suspended daemon.* De has `terminal` set and `"answers": "line"`, and its shell script is
  `while read w; do sleep 1; printf '%5000s\n' $w; done`. Half a second into a lookup, send the daemon
  SIGSTOP, and three seconds later SIGCONT. The whole answer was written in time, so the caller should
  get it, as she does with 4,000 bytes or on pipes. She got the same error.

**3. `wake` exits with 2 while the daemon is shutting down.** Look up a word in a pretend dictionary
with `--exit-time 3s`, send the daemon SIGTERM, and wake another half a second later. NOTES.md says
that it exits with 1 if "the daemon is shutting down". It exited with 2, and "can't reach the daemon".
This is slight, and the ticket allows either, so it may be the note that's wrong.

### For the owner to decide

I saw each of these. README.md or NOTES.md allows the first three.

- **Should unused wakes put a healthy dictionary to rest?** Take a helper that exits with 0 when it's
  left alone, such as `bash -c 'while read -t 1 w; do echo $w; done'`. After three unused wakes, even
  with good lookups between them, lookups are refused for 30s because it "keeps crashing". With no
  wakes it never rests. This is NOTES.md's second open question, and it breaks rule 14.
- **Should a wake retire others for a helper that then can't stay?** With a budget of 200M and a 50M
  helper idle, I woke a dictionary of 210M. It printed "waking". The idle one was retired for it, and
  it was retired itself before it had loaded, "because memory ran short". So neither was awake.
- **Should dictionaries with no `size` all load at once?** Waking three of 200M in a row used 614M of
  a budget of 300M. A wake doesn't wait, so this is easier to do than it was with lookups.
- **Should a dictionary that's known to have an unskipped greeting still be asked?** With
  `"answers": "line"`, no `greeting_lines`, and a helper that prints `Welcome`, a wake stops it and
  names the setting. But `lookup de a b c` then printed `Welcome` and the entries for a and b, and
  exited with 0, as it does with no wake. README.md's warning is only about `answers`.
- **Must a helper that clears its terminal's input as it loads be supported?** Python's
  `tty.setcbreak(0)` does that. Its first question is lost, so the lookup that starts it gets "didn't
  answer in time". Woken first, it answers, which is another exception to rule 14.

The two gaps that the owner has accepted are as described: late stray output goes to the next
caller, and what a killed watcher leaves runs on.

## 2027-01-06, at e9908dd

The code is the same as above, so I looked elsewhere, again with the built program. These were right:

- **Stopping:** dictionaries behind `timeout`, `setsid`, a pipeline or `kill 0`, on pipes and
  terminals; a suspended helper; Ctrl-C once and twice, Ctrl-Z, and closing the daemon's terminal.
- **Files:** linked configs and folders, a plain file where a socket goes, odd and broken configs, a
  closed or full log, and removing the daemon's program or working folder while it runs.
- **Size and time:** a load of five and a half minutes, 1 GB of answers from one copy, a flooding
  helper beside a good one, 50,000 words piped from `lookup` into `lookup`, and a line of 200 MB.
- **Text:** word lists with a BOM, CRLF or NUL, words like options, escapes in the status, entries
  with lines that resemble their ending, and helpers that use readline or close their streams.

I didn't try a second user either, since I may not become one here.

### Bugs

Each needs an uncommon setup, and none gives a wrong entry. They're numbered on from those above.

**4. A helper whose main thread has exited counts as using no memory.** A threaded program may end
`main` with `pthread_exit`, and serve from its other threads, as this dict.py does:

```python
import ctypes, sys, threading
pages = b"x" * (300 << 20)
def serve():
    for word in sys.stdin: print(word, end="", flush=True)
threading.Thread(target=serve).start()
ctypes.CDLL(None).pthread_exit(0)
```

Give a, b and c the command `["python3", "dict.py"]`, `"answers": "line"` and a `size` of 320M, under
a `memory_budget` of 450M. Look up a word in each, two seconds apart. By rules 5 and 10 each should
give way for the next, as they do without the script's last line. Instead all three stayed awake, and
held 942M by /proc/PID/task/\*/status. The status gave each 2M, and said "Helpers use 6M of a budget
of 450M". A helper written in C was miscounted in the same way.

**5. With `--sockets .`, a renamed folder isn't noticed, and two copies run.** In a folder run/ of
mode 700, start `oncall --sockets . serve`, and look up a word. Rename run/ to old/. README.md says
that the daemon then exits with 1 within five seconds. Ten seconds later it was still running, and had
logged nothing about it. A new daemon on run/ then started a second copy beside the first.

**6. Under `stty tostop`, a helper is killed for writing to its standard error.** Run
`stty tostop; oncall serve` in the foreground of a terminal. De is `sh -c "echo loading >&2; exec …"`,
with a working dictionary at the end. README.md says that a helper's errors go to the daemon's log,
and NOTES.md only excepts one that *reads* the terminal, so a lookup should be answered. It got "the
helper tried to use the daemon's terminal", after two crashes. Without `tostop` it's answered. This is
slight, as the error is clear, and it may be the note that should change.

### For the owner to decide

I saw each of these, and NOTES.md allows them.

- **Should shared memory count once for each process?** A Python helper that loads 200M and then makes
  a `multiprocessing.Pool(4)` uses 219M by its Pss, but counts as 1.0G. Under a budget of 500M it was
  retired about a second after its answer, "because memory ran short", and so was an idle helper of
  5M. So a dictionary that fits well has to load again after every pause.
- **Should retrying one bad word rest the whole dictionary?** With `pretend --crash-on gift`,
  `lookup de gift a b gift c` answers a and b, and then refuses c, with a rest of 30s. The daemon's own
  second try counts as a crash, and the good answers between don't break the run.
- **Should a helper's size be learned however briefly it runs?** Three helpers of 215M with no `size`
  each loaded for half a second, answered once and left at once by `os._exit`. After each had run, I
  asked all three together, and they used 646M of a budget of 300M. With Python's slower ordinary exit,
  their sizes were learned, and two were queued.
