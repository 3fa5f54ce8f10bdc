#!/usr/bin/env python3
"""Wakes real helpers, on pipes and on terminals."""
from concurrent.futures import ThreadPoolExecutor

from rig import *

# Its greeting is skipped, and the first thing that it ever reads is the lookup.
greeter = "echo Hello; echo ready; echo greeted >&2; exec tee heard"
for terminal in [False, True]:
    with daemon(shell("de", greeter, greeting_lines=2, terminal=terminal)):
        expect(oncall("wake", "de"), (0, "de: waking\n", ""))
        wait_for(lambda: "greeted" in log())
        expect(oncall("wake", "de"), (0, "de: already awake\n", ""))
        expect(look_up("de", "Haus"), "Haus\n")
        wait_for(lambda: os.path.getsize("heard") == len("Haus\n"))
        expect([line for line in log().splitlines() if "de: " in line], ["de: starting"])

with daemon({"name": "de", "command": ["./missing"]}):
    problem = "oncall: de: the helper couldn't start (no such file or folder)\n"
    expect(oncall("wake", "de"), (1, "", problem))
    for name in ["nope", "x" * 65536, "x" * 130_000]:
        expect(oncall("wake", name)[:2], (2, ""))
expect(oncall("wake", "de")[:2], (2, ""))


def wake_and_ask(number):
    return oncall("wake", "de")[0], look_up("de", number)


with daemon(pretend("de")), ThreadPoolExecutor(20) as pool:
    replies = list(pool.map(wake_and_ask, range(200)))
    expect(replies, [(0, entry("de", str(number))) for number in range(200)])
    expect(log().splitlines()[1:], ["de: starting"])
