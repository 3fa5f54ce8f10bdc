#!/usr/bin/env python3
"""Fills real memory, and sees which helper gives way."""
import re
import sys

from rig import *


def retired(reason="memory ran short"):
    return re.findall(rf"(\w+): stopping, because {reason}", log())


# Two of these fit in the budget. One is behind a shell, so its memory isn't the child's own.
de, fr, es = [pretend(name, "--memory", "100M") for name in ["de", "fr", "es"]]
fr["command"] = ["sh", "-c", '"$@"; exit', "sh", *fr["command"]]
with daemon(de, fr, es, memory_budget="270M"):
    for name in ["de", "fr", "de"]:
        expect(look_up(name, "a"), entry(name, "a"))
    time.sleep(1.5)
    expect(retired(), [])
    expect(look_up("es", "a"), entry("es", "a"))
    wait_for(lambda: "fr: gone" in log())
    time.sleep(1.5)
    expect(retired(), ["fr"])
    _, status, _ = oncall("status")
    assert re.search(r'de +idle +\d+ +1[01]\dM +0 +woken \w+ ago for "a"', status), status
    assert re.search(r"fr +asleep .* because memory ran short", status), status
    assert re.search(r"Helpers use 2[0-3]\dM of a budget of 270M", status), status

# Once a dictionary's size is known, room is made for it before it has taken any memory.
de["idle_limit"] = "2500ms"
de["command"] = ["sh", "-c", 'while test -e hold; do sleep 0.05; done; exec "$@"', "sh", *de["command"]]
with daemon(de, es, memory_budget="170M"):
    look_up("de", "a")
    wait_for(lambda: "de: gone" in log())
    look_up("es", "a")
    with open("hold", "w"):
        held = send("de", "b")
        wait_for(lambda: retired("de needed room") == ["es"])
    os.remove("hold")
    expect(receive(held), entry("de", "b"))

# No machine has this much to spare, but a helper with work to do still finishes it.
with daemon(pretend("de", "--answer-time", "1s"), keep_free="1000T"):
    for connection in [send("de", "a") for _ in range(3)]:
        expect(receive(connection), entry("de", "a"))
    wait_for(lambda: retired() == ["de"])
    expect(log().count("starting"), 1)

# A machine that's short of memory may hold the daemon up. A lookup that was sent meanwhile is work
# waiting, though the daemon has yet to accept it.
with daemon(shell("de", "exec cat"), keep_free="1000T") as process:
    expect(look_up("de", "a"), "a\n")
    with suspended(process):
        retired_before = len(retired())  # None, unless this script was itself held up for a second.
        waiting = send("de", "b")
        time.sleep(2.1)
    expect(receive(waiting), "b\n")
    expect(log().count("starting"), 1 + retired_before)

# A helper may end its main thread, and go on serving from another.
with open("threaded.py", "w") as file:
    file.write("""
import ctypes, sys, threading
pages = b"x" * (300 << 20)
def serve():
    for word in sys.stdin: print(word, end="", flush=True)
threading.Thread(target=serve).start()
ctypes.CDLL(None).pthread_exit(0)
""")
threaded = {"command": [sys.executable, "threaded.py"], "answers": "line", "size": "320M"}
with daemon(*[{"name": name, **threaded} for name in "abc"], memory_budget="450M"):
    for name in "abc":
        expect(look_up(name, "Haus"), "Haus\n")
        time.sleep(2)
    _, pid, size, *_ = status_of("c").split()
    assert 300 <= int(size.removesuffix("M")) <= 330, size
    expect((retired("b needed room"), retired("c needed room")), (["a"], ["b"]))
    expect((look_up("c", "Baum"), status_of("c").split()[1]), ("Baum\n", pid))
    expect([news(name).count("starting") for name in "abc"], [1, 1, 1])
