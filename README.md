# Dictionaries on Call

`oncall` is a Linux daemon that holds a Unix socket open for each of your dictionaries. The first
lookup starts that dictionary's program, its *helper*, and later ones take turns with it. A helper
is retired when it has been idle for a while or memory runs short, by SIGTERM and then by SIGKILL.

## Trying it

Build it with `stet release -o out/oncall`, and put out/ on your PATH. Save this as
~/.config/oncall/config.json. It uses the pretend dictionary, which takes two seconds to start.

```json
{
  "memory_budget": "500M",
  "dictionaries": [
    {"name": "elvish", "command": ["oncall", "pretend", "--language", "Elvish", "--memory", "200M"]},
    {"name": "orcish", "command": ["oncall", "pretend", "--buffered"], "terminal": true},
    {"name": "uk", "command": ["sed", "s/or$/our/"], "terminal": true, "answers": "line"}
  ]
}
```

```console
$ oncall serve &
ready, with sockets in /run/user/1000/oncall
$ oncall lookup elvish friend
Elvish: dneirf
  (from "friend")
$ oncall status
DICTIONARY  STATE    PID  MEMORY  WAITING  WHY
elvish      idle    4817    204M        0  woken 2s ago for "friend"; last used 0s ago, and retires in 10m0s
orcish      asleep     -       -        0  not needed yet
uk          asleep     -       -        0  not needed yet

Helpers use 204M of a budget of 500M. The machine has 6.1G available, and should keep 512M free.
```

`lookup` takes several words, or else reads one from each line of its input. It exits with 1 if a
lookup got an error, and with 2 if it couldn't reach the daemon. `--sockets FOLDER` replaces
$XDG_RUNTIME_DIR/oncall, and `serve --config FILE` names another config. `oncall pretend --help`
lists the pretend dictionary's bad habits.

## The config

| Key | Default | Meaning |
|-|-|-|
| `keep_free` | `"512M"` | Memory is short when the machine has less than this available |
| `memory_budget` | none | It's also short when the helpers together use more than this |
| `dictionaries` | | A list, whose entries have the keys below |
| `name` | | Letters, digits, `-` and `_`. Its socket is NAME.sock |
| `command` | | The program and its arguments, run with no shell. Its errors go to the daemon's log |
| `terminal` | `false` | Use a pseudo-terminal in place of pipes, for a helper that buffers its answers |
| `answers` | `"paragraph"` | What ends an answer: an empty line. Or `"line"` for one line each, or `{"until": "END"}` |
| `greeting_lines` | `0` | How many lines the helper prints when it starts, to be skipped |
| `idle_limit` | `"10m"` | How long it may be idle |
| `answer_limit` | `"2m"` | How long an answer may take. For the first, this includes starting |
| `grace` | `"5s"` | The time from SIGTERM to SIGKILL |
| `rest` | `"30s"` | How long lookups are refused after three crashes in a row |

A helper reads a line, and writes exactly one answer, of up to 16 MiB. If its entries can have empty
lines, use `until`. A helper that's seen to write past the end of an answer is replaced, and that
counts as a crash, as does missing `answer_limit`. But stray output that only comes after the next
question has been sent can't be told from that question's answer.

## Writing a client

Connect to NAME.sock, and send one line of up to 64 KiB. The reply is `ok SIZE`, a newline and that
many bytes, or else one line, `error MESSAGE`. Skip any empty lines before it. Each connection
carries one lookup, and closing it withdraws the lookup. The socket named `status` replies in the
same way, without being asked.

## What's proved, and what's tested

These are proved of the code that makes the decisions, in src/desk.stet and src/pressure.stet:
- A helper has one question at a time, in order. Its answer is addressed to the caller who asked it,
  or to nobody if that caller has hung up.
- A lookup leaves the line only with an answer, an error or a hang-up. It only ever waits for the
  helper to finish an answer or to exit, and a retired helper's exit never counts as a crash.
- A copy is started only when a lookup is waiting and the last copy is gone.
- A helper with work waiting is never retired as idle, or offered up when memory is short. Of those
  offered, the one that's been idle longest is chosen.
- During a rest the helper isn't started, and callers get an error at once. Counting the crashes
  that lead to one is only tested.

It's also proved that a question is passed on only if it's a single line, and that the check on a
caller passes only if the kernel gave the daemon's own user for it.

Everything that joins those decisions to the system is only tested: checking each caller, noticing
hang-ups, finding where answers end, signals, terminals, reading /proc and the status. The tests in
src/ run the daemon, clients and helpers together on a simulated machine, and the scripts in test/
use real processes and memory. Refusing another user is tested only with simulated credentials.
That a helper has no work when it gives way is also checked at run time.
