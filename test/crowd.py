#!/usr/bin/env python3
"""Many callers at once, the largest inputs, and helpers that come and go all the while."""
import random
from concurrent.futures import ThreadPoolExecutor

from rig import *

# These retire in any gap between lookups, so many lookups meet a helper that's shutting down.
habits = ["--answer-time", "1ms", "--exit-time", "20ms"]
names = ["de", "es", "fi", "fr", "it", "sv"]


def make_calls(seed):
    chance = random.Random(seed)
    for number in range(60):
        name, word = chance.choice(names), f"{seed}-{number}"
        connection = send(name, word)
        if chance.random() < 0.3:
            time.sleep(chance.random() / 500)
            connection.close()
        else:
            expect(receive(connection), entry(name, word))


with daemon(*[pretend(name, *habits, idle_limit="1ms", terminal=name < "fj") for name in names]):
    with ThreadPoolExecutor(24) as pool:
        list(pool.map(make_calls, range(24)))
    for name in names:
        lines = [line for line in log().splitlines() if line.startswith(f"{name}: ")]
        life = [
            f"{name}: starting",
            f"{name}: stopping, because it was idle for too long",
            f"{name}: gone, because it was idle for too long",
        ]
        expect(lines, (life * len(lines))[: len(lines)])
    assert log().count("starting") > len(names)

largest = 16 << 20
sized = "while read size; do head -c $size /dev/zero; echo; done"
with daemon(pretend("de"), shell("sized", sized), shell("endless", "yes", answers="paragraph")):
    connections = [send("de", number) for number in range(900)]
    for number, connection in enumerate(connections):
        expect(receive(connection), entry("de", str(number)))

    longest = "x" * 65536
    expect(oncall("lookup", "de", longest), (0, entry("de", longest), ""))
    expect(oncall("lookup", "de", longest + "x"), (1, "", "oncall: a lookup can't be over 65536 bytes\n"))

    # A caller who doesn't read its answer holds nobody up.
    with send("sized", largest - 1):
        expect(oncall("lookup", "sized", str(largest - 1)), (0, "\0" * (largest - 1) + "\n", ""))
    expect(look_up("sized", largest), "error sized: the helper wrote an answer of over 16 MiB")
    expect(look_up("endless", "a"), "error endless: the helper wrote an answer of over 16 MiB")
