# Dictionaries on Call

`oncall` is for a translator whose dictionary programs won't all fit in memory at once. It's a Linux
daemon that starts each one when you first look something up in it, and stops it again when it has
been idle for a while or memory runs short. You can ask any dictionary at any time, and at worst you
wait for it to load.

A dictionary can be any program that reads a word on a line and writes an entry. This page calls that
program the dictionary's *helper*, and one run of it a *copy*.

## Getting started

From the top of this project, build the program and put it on your PATH. Then write a config. This one
has two pretend dictionaries, which take two seconds to load and spell words backward, and one that's
just `sed`.

```sh
stet release -o out/oncall
export PATH="$PWD/out:$PATH"
cat > demo.json <<'END'
{
  "memory_budget": "500M",
  "dictionaries": [
    {"name": "elvish", "command": ["oncall", "pretend", "--language", "Elvish", "--memory", "200M"]},
    {"name": "orcish", "command": ["oncall", "pretend", "--buffered"], "terminal": true},
    {"name": "uk", "command": ["sed", "s/or$/our/"], "terminal": true, "answers": "line"}
  ]
}
END
```

Start the daemon, and look up a word once it says that it's ready. Your numbers will differ.

```console
$ oncall serve --config demo.json 2>demo.log &
$ sleep 1; cat demo.log
ready, with sockets in /run/user/1000/oncall
$ oncall lookup elvish friend
Elvish: dneirf
  (from "friend")
$ oncall status
DICTIONARY  STATE    PID  MEMORY  WAITING  WHY
elvish      idle    4817    204M        0  woken 2s ago for "friend"; last used 0s ago, and retires in 10m0s
orcish      asleep     -       -        0  not needed yet
uk          asleep     -       -        0  not needed yet

Helpers use 204M of a budget of 500M. The machine has 6.1G available, and should keep 512M free.
$ oncall lookup uk color flavor
colour
flavour
$ oncall wake orcish
orcish: waking
$ kill $!
```

The daemon keeps its sockets in $XDG_RUNTIME_DIR/oncall. If that variable isn't set, as in many
containers, give every command the same `--sockets FOLDER`.

## The commands

**`oncall serve`** runs the daemon, and writes its log to standard error. Unless you give `--config`,
it reads $XDG_CONFIG_HOME/oncall/config.json, or ~/.config/oncall/config.json if that variable isn't
set. On SIGINT, SIGTERM or SIGHUP it sends the waiting callers an error, stops the helpers and exits
with 0. If its sockets are removed, as happens at logout, it does the same within five seconds, logs
that "its sockets are gone" and exits with 1.

**`oncall lookup NAME WORD...`** prints each word's entry. With no words, it reads one from each line
of its input. It exits with 1 if a lookup got an error, and with 2 if it couldn't reach the daemon.

**`oncall status`** shows which dictionaries are awake, and why.

**`oncall wake NAME`** has a dictionary load before you need it. It prints "waking" or "already
awake", and doesn't wait for the helper or ask it anything. A woken helper is idle from its start, so
it retires if you never use it, and may give way if memory runs short. Waking an idle helper begins its
idle time again. The command exits with 1 if the daemon can't do it, as when the helper is resting or
its program is missing. It exits with 2 if it couldn't reach the daemon, or wasn't given the name of
exactly one dictionary. During a shutdown it may exit with either.

**`oncall pretend`** is the pretend dictionary, and its `--help` lists the bad habits that it can have.

## The config

The daemon reads its config once, when it starts. An unknown key is an error.

| Key | Default | Meaning |
|-|-|-|
| `dictionaries` | | A list, whose entries have the keys in the next table |
| `keep_free` | `"512M"` | Memory is short when the machine has less than this available |
| `memory_budget` | none | It's also short when the helpers together use more than this |
| `room_wait` | `"30s"` | How long a dictionary may be first in the queue before it starts without room |

| Key | Default | Meaning |
|-|-|-|
| `name` | | Letters, digits, `-` and `_` |
| `command` | | The program and its arguments, run with no shell. Its errors go to the daemon's log |
| `answers` | `"paragraph"` | What ends an answer: an empty line. Or `"line"` for one line each, or `{"until": "END"}` |
| `greeting_lines` | `0` | How many lines the helper prints when it starts, to be skipped |
| `terminal` | `false` | Use a pseudo-terminal in place of pipes, for a helper that buffers its answers |
| `size` | none | How much memory to find before it starts, such as `"210M"` |
| `idle_limit` | `"10m"` | How long it may be idle before it's retired |
| `answer_limit` | `"2m"` | How long an answer may take, including any loading that's left. Time in the queue doesn't count, and nor does time for which the daemon is held up, as when it's suspended |
| `grace` | `"5s"` | How long it has to stop after SIGTERM, before it gets SIGKILL |
| `rest` | `"30s"` | How long lookups are refused after three crashes in a row |

**Set `answers` and `greeting_lines` to match your dictionary,** since the daemon can't always tell
that they're wrong. A wrong `answers` can cut an entry short, or pass its rest to the next caller, with
no error. So if your entries can have empty lines, use `until`. If `greeting_lines` is too small, each
lookup can get the entry before its own, again with no error.

## When memory runs short

Idle helpers give way one at a time, starting with the one that has been idle longest. A helper is
never chosen while it has work, or in its first second of idleness.

The daemon also makes room before it starts a helper. A dictionary's *need* is the larger of its `size`
and the size that it last reached since the daemon started, or zero with neither. Its helper starts at
once if memory wouldn't be short with that need added, and no other dictionary is waiting. Otherwise it
joins a queue, and its lookups or its wake wait while idle helpers give way. Queued dictionaries start
in the order that they joined, even if a later one would fit. The status shows them like this:

```text
DICTIONARY  STATE   PID  MEMORY  WAITING  WHY
c           queued    -       -        1  needs 210M; waiting for room
tiny        queued    -       -        1  needs 20M; behind c
```

A lookup is never refused for lack of memory. The first in the queue starts without room if no other
helper is running, if it has been first for `room_wait`, or if memory use can't be read. The log then
says "starting without room".

## When a helper exits or crashes

A helper that exits with 0 after an answer, or before it's asked anything, hasn't crashed. It starts
again when it's next asked or woken. Any other exit by itself is a crash, and a lookup that it left
unanswered gets a second try. It's also a crash to miss `answer_limit`, to write too long an answer, or
to be seen writing past the end of one. Then the helper is stopped, and the lookup gets an error with no
second try. After three crashes in a row the dictionary *rests*, and its lookups are refused at once
with the reason.

If a helper leaves other processes behind when it exits, they get SIGTERM and then their `grace`. The
status says "stopping" until they have all gone. Lookups and wakes for a helper that's stopping, for
this or any other reason, wait for one fresh copy, at no cost to `answer_limit`. An answer that was
written before the exit is still delivered, except in one case that's among the limits below.

## Writing a client

Connect to NAME.sock in the sockets' folder, and send one line. The reply is `ok SIZE`, a newline and
that many bytes, or else one line, `error MESSAGE`. Skip any empty lines before it. Each connection
carries one lookup, and closing it withdraws the lookup, unless you had closed its sending side
earlier. The socket named `status` replies in the same way, without being asked. The one named `wake`
takes a dictionary's name as its line, and closing the connection doesn't withdraw the wake.

## Limits

**Sizes**
- A lookup is one line of up to 64 KiB, and an answer may have up to 16 MiB.
- The daemon takes 10,000 callers at once, or as many as its limit on open files leaves room for. The
  rest wait to be accepted, and until then their lookups don't count as work.
- A caller who reads none of its reply for a minute is cut off.
- If the log goes to a pipe that's full, lookups wait until it's read.

**Memory**
- `memory_budget` and `keep_free` can still be passed, by a start without room or by a helper that
  outgrows its need. A dictionary with no `size` outgrows its need the first time that it starts.
- A helper with no `size` that exits as it answers may never have its size learned, so give it one.
- A helper's memory is the resident size of all its processes. Shared memory counts once for each
  process, so a helper with workers can count at several times its size.
- Waking a dictionary that's larger than the budget retires the idle helpers, and then that one too.

**Crashes**
- One word that crashes a helper, looked up twice, rests the whole dictionary. The daemon's own second
  try counts as a crash, and good answers within a minute don't break the run.
- A woken copy's crashes count like any other's, so wakes alone can bring on a rest.

**Entries**
- A helper has to write exactly one answer to each question. Stray output that only comes after the
  next question has been sent can't be told from that question's answer.
- What a helper's other processes write within a second of its exit may be taken for the entry. That
  only happens to a lookup whose turn had begun before the exit, and that was still unanswered. What
  they write later is never an entry.
- If the daemon is held up for about a second or more while a helper answers, exits and leaves another
  process, that answer is set aside and the lookup gets its second try. Output doesn't say when it was
  written, and a repeated lookup is better than a wrong entry.

**Terminals**
- With `terminal` set, a helper that uses readline writes stray output, unless its command begins with
  `"env", "TERM=dumb"`.
- A helper that clears its terminal's input as it loads, as Python's `tty.setcbreak` does, loses a
  question that was sent before then. That lookup times out, so wake such a dictionary first.
- A helper that reads the daemon's own terminal, as for a password, is killed with no grace, and that
  counts as a crash. Under `stty tostop`, so is one that writes to it, as by its errors.

**Stopping, and second copies**
- If the daemon is killed, its helpers are killed at once, with no grace.
- If a new daemon starts before one that lost its sockets has exited, two copies of a dictionary can
  run for those few seconds and the old one's `grace`.
- Each helper runs below a watcher process named stet-exec. If that's killed, a dictionary behind a
  wrapper that ignores the end of its input runs on beside the next copy.
- A process that even SIGKILL can't end within ten seconds, as on a hung disk, is given up on, and the
  next copy may start beside it.

## What's proved, and what's only tested

Stet's prover checks what the daemon *decides*, for every order of events. What the daemon *notices*
is only tested. That includes seeing each lookup, wake, hang-up, exit and time limit, acting on it
promptly and for the right dictionary, and counting each time from the right moment. It also includes
all the memory figures. The proofs don't rule out a panic, and they trust the kernel and Stet's
libraries.

**Only you can use your dictionaries.** It's proved that, unless the kernel says that a caller is you,
its lookup or wake isn't taken and it's sent nothing but a fixed refusal. The client checks the daemon
in the same way, and the daemon only listens once it has found its folder to be yours and closed to
others. The tests simulate a second user, and never use a real one.

**You get your own answer.** It's proved that a helper has one question at a time, in order, and that
its answer goes unchanged to the caller who asked, or to nobody if she was seen to hang up. After any
greeting, an answer is exactly what was read since its question, less its ending. A copy that has been
seen to exit is never asked again. The client never sends a word as several lines, and the daemon's
check of a question only accepts one line. Carrying the bytes from socket to helper and back, skipping
the greeting, stopping at the first ending and choosing which output counts after an exit are only
tested.

**No lookup is dropped.** It's proved that once the daemon has taken a lookup, it keeps it until it
hands the caller an answer or an error, or she hangs up. It only leaves one waiting for the queue, for
an answer or for a copy to go. That every valid lookup is taken, and that none waits forever, are only
tested.

**A dictionary has one copy at a time.** It's proved that a copy only starts when a lookup or a wake is
waiting, and the system has reported that the last one is gone. The daemon also checks at each start
that it holds no other copy. That all of the last copy's processes have ended by then is only tested.

**The right helper gives way.** It's proved that a helper only gives way if memory was found short,
counting the need of the first in the queue. It's the one idle longest, and never one with a lookup
that the daemon has read. One does give way then, unless another is still stopping, none has been idle
for a second, or there's room after all. That every lookup that has been sent is read before the choice
is only tested.

**Dictionaries start in turn, and with room.** It's proved that a dictionary is queued just while it
has lookups or a wake and no copy, that nobody changes places, and that only the first starts. At each
check of the queue memory is measured, and the first gets its turn just if its need fits, no other
helper is running, it has been first for `room_wait`, or that measurement failed.

**A helper is stopped for a reason, and politely.** It's proved that, apart from giving way, a helper
is only stopped for reaching `idle_limit`, for answering late or writing too much, or at a shutdown.
The daemon sends SIGTERM, and only then sets it to be killed after its `grace`. A copy that has been
seen to exit is never called late, and when a hold-up is excused, a helper has just the time that it
had left before. Noticing hold-ups is only tested, so it isn't proved that a helper that's called late
really had its whole `answer_limit`. Telling what's too much output, that the signals arrive, and that
nothing else ends a helper sooner are only tested too.

**A helper that keeps crashing rests.** It's proved that after three crashes in a row the helper isn't
started, and every lookup is refused, until its rest is over. The count only begins again after a
rest, or a minute between two crashes with an answer in it. Which exits are crashes, and which lookups
get a second try, are proved to be as described above.

**A wake does no harm.** It's proved that a wake never becomes a question, and that it waits for a
fresh copy if the last was seen to exit. It's no crash for a copy that was never asked to exit with 0,
be retired or write past its greeting. That a wake reaches the dictionary that it names, and that
lookups get the same answers as with no wake, are only tested. The limits above have exceptions to the
second, and too small a `greeting_lines` is another.

**The daemon only stops by itself when its sockets are gone.** It's proved that a shutdown only begins
on a signal, or when the system says that a file which the daemon watches is gone or replaced. Finding
that always begins one, and the folder and the sockets are only made once. That the daemon watches the
right files, by the right paths, is only tested.

The config, terminals, the limit on callers, the status, the log and the rest of a shutdown are only
tested.

## Working on it

`stet prove --thorough` checks the proofs, and `stet test --thorough --scripts` runs all the tests.
NOTES.md has the rules that a change has to keep.

Start reading at src/daemon.stet, which is the event loop, and src/desk.stet, which makes the decisions
for one dictionary. Each .tests file in src/ is named for the rule or the module that it tests. Many of
them run the daemon, clients and helpers together on a simulated machine, including on generated days
of wakes, crashes, hang-ups and shortages. The scripts in test/ use real processes, terminals and
memory, and over 10,000 callers at once. What they share is in src/rig.tests and test/rig.py.
