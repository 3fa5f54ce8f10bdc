# Dictionaries on Call

`oncall` is a Linux daemon that holds a Unix socket open for each of your dictionaries. The first
lookup starts that dictionary's program, its *helper*, and later ones take turns with it. A helper
is retired when it has been idle for a while or memory runs short, by SIGTERM and then by SIGKILL.
One that wouldn't fit waits until room has been made for it.

## Trying it

Build it with `stet release -o out/oncall`, and put out/ on your PATH. Save this as
~/.config/oncall/config.json. It uses the pretend dictionary, which takes two seconds to start.

```json
{
  "memory_budget": "500M",
  "dictionaries": [
    {"name": "elvish", "command": ["oncall", "pretend", "--language", "Elvish", "--memory", "200M"]},
    {"name": "orcish", "command": ["oncall", "pretend", "--buffered"], "terminal": true},
    {"name": "uk", "command": ["sed", "s/or$/our/"], "terminal": true, "answers": "line"}
  ]
}
```

**Set `answers` to match your dictionary.** By default an answer ends at the first empty line. A wrong
`answers` can cut an entry short, or pass its rest to the next caller, with no error. **Set
`greeting_lines` too.** If it's too small, each lookup can get the entry before its own, with no error.

```console
$ oncall serve &
ready, with sockets in /run/user/1000/oncall
$ oncall lookup elvish friend
Elvish: dneirf
  (from "friend")
$ oncall status
DICTIONARY  STATE    PID  MEMORY  WAITING  WHY
elvish      idle    4817    204M        0  woken 2s ago for "friend"; last used 0s ago, and retires in 10m0s
orcish      asleep     -       -        0  not needed yet
uk          asleep     -       -        0  not needed yet

Helpers use 204M of a budget of 500M. The machine has 6.1G available, and should keep 512M free.
```

`lookup` takes several words, or else reads one from each line of its input. It exits with 1 if a
lookup got an error, and with 2 if it couldn't reach the daemon. `--sockets FOLDER` replaces
$XDG_RUNTIME_DIR/oncall, and `serve --config FILE` names another config. `oncall pretend --help`
lists the pretend dictionary's bad habits.

## Waking a dictionary

`wake` has a dictionary load before you need it. It asks the helper nothing, and doesn't wait for it.

```console
$ oncall wake elvish
elvish: waking
$ oncall wake elvish
elvish: already awake
```

A woken helper is idle from its start, and the status says "woken 3s ago by request". So it retires
after `idle_limit` if you never use it, and may give way if memory runs short. Waking an idle helper
begins its idle time again. A wake is good for one start. Like a lookup, it waits in the daemon for
room, or for a copy that's stopping to go. A woken helper that exits with 0 before it's asked anything
hasn't crashed, and stays asleep until it's next asked or woken.

`wake` exits with 1 if the daemon can't do it, as when the helper is resting or its command is missing.
It exits with 2 if it couldn't reach the daemon, or wasn't given the name of exactly one dictionary.
During a shutdown it may exit with either. A wake with no room is queued, as below.

## Making room

A dictionary's *need* is the larger of its `size` and the size that it last reached since the daemon
started, or zero with neither. Its helper starts at once if memory wouldn't be short with that need
added, and no dictionary is queued. Until its first answer a helper counts at its need, if that's more
than it uses, and one that's stopping counts until it's gone.

Otherwise the dictionary is *queued*, and its lookups or its wake wait, with no cost to `answer_limit`.
Queued dictionaries start in the order that they joined, even if a later one would fit. Idle helpers
give way for the first, longest idle first and one at a time, "because c needed room".

```console
DICTIONARY  STATE   PID  MEMORY  WAITING  WHY
c           queued    -       -        1  needs 210M; waiting for room
tiny        queued    -       -        1  needs 20M; behind c
```

A lookup is never refused for lack of memory. The first in the queue starts without room if no other
helper is running, if it has been first for `room_wait`, or if memory use can't be read. The log then
says "starting without room".

**The budget can still be passed,** by a start without room, or by a helper that outgrows its need.
So can `keep_free`. A dictionary with no `size` outgrows its need the first time that it starts.

## When a helper exits by itself

Once a helper's first process has exited, that copy is *stopping*. Any other processes that it left
get SIGTERM, and then `grace`. Later lookups and wakes wait until they've all gone, and get one fresh
copy. So does a lookup that it left unanswered, at no cost to `answer_limit`.

An answer that was written before the exit is still delivered, and what's written more than a second
after it is never an entry. **Anything sooner may be taken for the entry,** but only by a lookup whose
turn had begun before the exit, and that was still unanswered.

Output doesn't say when it was written. So if the helper left other processes, and the daemon was held
up for about a second or more as it exited, even its own last answer is set aside, and that lookup
gets its second try.

## When the sockets are gone

The daemon notices within five seconds if its folder, a socket or the lock has been removed, renamed
or replaced, as happens at logout. It logs that "its sockets are gone", shuts down as it does on
SIGTERM, and exits with 1. It makes nothing again, and leaves alone whatever is now at that path.
Other files in the folder don't matter. While it can't tell, as when it's out of open files, it goes
on serving. A relative name, as in `--sockets .`, means the full path that the folder had at the start.

A new daemon that starts before the old one has exited may overlap with it until then, so two copies
of a dictionary can run for those few seconds and the old one's `grace`.

## The config

| Key | Default | Meaning |
|-|-|-|
| `keep_free` | `"512M"` | Memory is short when the machine has less than this available |
| `memory_budget` | none | It's also short when the helpers together use more than this |
| `room_wait` | `"30s"` | How long a dictionary may be first in the queue before it starts without room |
| `dictionaries` | | A list, whose entries have the keys below |
| `name` | | Letters, digits, `-` and `_`. Its socket is NAME.sock |
| `command` | | The program and its arguments, run with no shell. Its errors go to the daemon's log |
| `size` | none | How much memory to find before it starts, such as `"210M"` |
| `terminal` | `false` | Use a pseudo-terminal in place of pipes, for a helper that buffers its answers |
| `answers` | `"paragraph"` | What ends an answer: an empty line. Or `"line"` for one line each, or `{"until": "END"}` |
| `greeting_lines` | `0` | How many lines the helper prints when it starts, to be skipped. A woken one that prints more is stopped |
| `idle_limit` | `"10m"` | How long it may be idle |
| `answer_limit` | `"2m"` | How long an answer may take. For the first, this includes any loading that's left, but not the queue. Time for which the daemon is held up, as when it's suspended, doesn't count |
| `grace` | `"5s"` | The time from SIGTERM to SIGKILL |
| `rest` | `"30s"` | How long lookups are refused after three crashes in a row |

A helper reads a line, and writes exactly one answer, of up to 16 MiB. If its entries can have empty
lines, use `until`. A helper that's seen to write past the end of an answer is replaced, and that
counts as a crash, as does missing `answer_limit`. The error says to check `answers`, and where an
answer ends as it's set now. But stray output that only comes after the next question has been sent
can't be told from that question's answer. On a terminal, a helper that uses readline writes such
output unless its command begins with `"env", "TERM=dumb"`.

A helper that clears its terminal's input as it loads, as Python's `tty.setcbreak` does, loses a
question that was sent before then. That lookup times out, so wake such a dictionary first. Under
`stty tostop`, a helper that writes to the daemon's terminal, as by its errors, is killed.

## Writing a client

Connect to NAME.sock, and send one line of up to 64 KiB. The reply is `ok SIZE`, a newline and that
many bytes, or else one line, `error MESSAGE`. Skip any empty lines before it. Each connection
carries one lookup, and closing it withdraws the lookup, unless you had closed its sending side
earlier. The socket named `status` replies in the same way, without being asked. The one named
`wake` takes a dictionary's name as its line, and closing the connection doesn't withdraw the wake.

## What's proved, and what's tested

The proofs are about what the daemon decides, given what it has noticed. These gaps apply throughout:

- **Events and times are only tested:** that the daemon notices each lookup, wake, hang-up, exit and
  time limit, acts on it promptly and for the right dictionary, and counts each time from the right
  moment, less any hold-ups. So it isn't proved that a helper that's called late really had its whole
  `answer_limit`.
- **Memory figures are only tested:** reading /proc, adding it up, and the size that a dictionary
  last reached.
- **A helper is trusted to write one answer to each question.** Whatever it writes next is taken for
  that answer.
- The proofs don't rule out a panic, and they trust the kernel and Stet's libraries.

The numbers are those of the rules in NOTES.md.

1. **Only you.** Proved: unless the kernel says that a caller is you, its lookup or wake isn't taken,
   and it's sent nothing but a fixed refusal, on any socket. The client checks the daemon in the same
   way before it writes or reads. The daemon only listens once it has found its folder to be yours and
   closed to others. The tests simulate a second user, and never use a real one.
2. **Your own answer.** Proved: a helper has one question at a time, in order. Its answer goes
   unchanged to the caller who asked, or to nobody if that caller was seen to hang up. Once any
   greeting is over, an answer is exactly what was read since its question, less its ending. Only
   tested: that a word and its answer cross the socket and the pipes or terminal unchanged, skipping
   the greeting, stopping at the first ending, and which of the output that's read after an exit counts.
3. **No lookup dropped.** Proved: once the daemon has taken a lookup, it keeps it until it hands the
   caller an answer or an error, or the caller hangs up. It only decides to leave one waiting for the
   queue, an answer or a helper's exit. Only tested: that every valid lookup is taken.
4. **One copy.** Proved: a copy is started only when a lookup or a wake is waiting, and the system has
   reported the last copy's exit. Only tested: that all of that copy's processes are gone by then. The
   daemon also checks at each start that it holds no other copy. The rule has two limits. An old daemon
   may overlap with a new one, as above. And if a helper's watcher, named stet-exec, is killed, the
   daemon doesn't hunt down what it leaves, so a dictionary behind a wrapper that ignores the end of
   its input runs on beside the next copy.
5. **Who gives way.** Proved: a helper gives way only if memory was found short, counting the need of
   the first in the queue. It's the one idle longest, and never one with a lookup that the daemon has
   read. One does give way then, unless another is still stopping, none has been idle for a second, or
   there's room after all. Otherwise a helper is only stopped for reaching `idle_limit`, answering
   late or writing too much, or at a shutdown. Only tested: that every lookup that has been sent is
   read before the choice, and telling what's too much.
6. **Asked, then killed.** Proved: to stop a helper the daemon sends SIGTERM, and only then sets it to
   be killed after its `grace`. Only tested: that the signals arrive, also for what a wrapper leaves
   behind, and that nothing else ends it sooner. NOTES.md has two cases where it gets no grace.
7. **Rests.** Proved: after three crashes in a row the helper isn't started, and every lookup is
   refused, until its rest is over. The count only begins again after a rest, or a minute between two
   crashes with an answer in it. Every exit is a crash, except a retired helper's and a clean one after
   an answer or before any question. So is answering late, or writing too much once it has been asked.
   A lookup is refused after two crashes during its turn, or after one if the helper was late or wrote
   too much.
8. **Lost sockets.** Proved: a check that finds a file gone begins the shutdown, and the daemon
   only makes its folder and its sockets once. Only tested: that every file is checked.
9. **An intact folder.** Proved: the daemon only begins to shut down on a signal, or when the system
   says that a file which it watches is gone or replaced. No other failure counts. Only tested: that it
   watches the right files, by the right paths.
10. **Room first.** Proved: memory is measured just before a helper starts. It only starts if its need
    fits both limits, no other helper is running, it has been first in the queue for `room_wait`, or
    that measurement failed.
11. **In turn.** Proved: a dictionary is queued just while it has lookups or a wake, and no copy. It
    joins at the back, nobody changes places, and only the first starts. Its `room_wait` begins when it
    becomes first, and a check of the queue gives it its turn in each case of rule 10. That no lookup
    waits forever is only tested, since it rests on those checks being made.
12. **Room costs no work.** The proofs of rules 3 and 5 cover making room too, with the same limits.
13. **A wake asks nothing.** Proved: a helper is only sent the questions of its lookups, and a wake
    never becomes one. Only tested: that the client calls the right socket, the daemon tells its
    sockets apart, and a wake starts the dictionary that it names.
14. **The same answer.** Rules 2 and 3 cover woken helpers too. That the answer is the same as with no
    wake is only tested, and isn't always so. A woken copy that crashes counts toward a rest, so after
    three such wakes in a row a lookup is refused by rule 7. Too small a `greeting_lines`, or a helper
    that clears its terminal's input, can change the answer too.
15. **Nothing for leftovers.** Proved: once the daemon has seen a copy's first process exit, that copy
    is never asked or called late, and a wake waits for a fresh one. Only tested: that it sees each exit
    before the next question or wake, and the limit of a second on what's written afterward.
16. **A harmless wake.** Proved: it's no crash for a copy that was never asked to exit with 0, be
    retired or write past its greeting.
17. **Its own time.** Proved: when a hold-up is excused, the helper has just the time that it had left
    before. Only tested: noticing each hold-up, and how long it was. NOTES.md says what counts as one.

It's also proved that the client never sends a word as more than one line, and that the daemon's check
of a question only accepts a single line. That it passes on just what it checked is only tested.

The config, terminals, the limit on callers, the status, the log and shutting down are only tested.
The tests in src/ run the daemon, clients and helpers together on a simulated machine, including on
generated days of wakes, crashes, hang-ups and shortages. The scripts in test/ use real processes,
terminals and memory, and over 10,000 callers at once.
