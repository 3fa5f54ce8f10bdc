#!/usr/bin/env python3
"""However a dictionary is run, and whyever it goes, it gets SIGTERM alone and time to tidy up."""
import itertools
import signal
import sys

from rig import *

# It answers once. When a signal comes it takes a while to tidy up, and then notes all that it got.
with open("dictionary.py", "w") as file:
    file.write("""
import os, signal, sys, time
signals = {signal.SIGTERM, signal.SIGHUP, signal.SIGINT, signal.SIGQUIT}
signal.pthread_sigmask(signal.SIG_BLOCK, signals)
with open(sys.argv[1], "w", buffering=1) as notes:
    input()
    print("ready", flush=True)
    seen = {signal.sigwait(signals)}
    time.sleep(0.5)
    print(*sorted(each.name for each in seen | signal.sigpending()), "tidied", file=notes)
""".lstrip())

shapes = {
    "alone": "exec {}",
    "wrapped": "{}; exit",
    "pipeline": "{} | cat",
    "own-group": "timeout 1h {}; exit",
    "own-session": "setsid {}; exit",
}


def dictionary(reason, shape, terminal):
    name = f"{reason}-{shape}-{'terminal' if terminal else 'pipes'}"
    script = f"echo $$ >{name}.pid; " + shapes[shape].format(f"{sys.executable} dictionary.py {name}")
    idle_limit = "100ms" if reason == "idle" else "1h"
    return shell(name, script, terminal=terminal, idle_limit=idle_limit, answer_limit="20s", grace="20s")


def read(name):
    with open(name) as file:
        return file.read()


for reason in ["idle", "memory", "closing", "wrapper-died"]:
    dictionaries = [
        dictionary(reason, shape, terminal)
        for shape, terminal in itertools.product(shapes, [False, True])
        if (reason, shape) != ("wrapper-died", "alone")
    ]
    names = [each["name"] for each in dictionaries]
    with daemon(*dictionaries, keep_free="1000T" if reason == "memory" else "0") as process:
        for name, connection in [(name, send(name, "a")) for name in names]:
            expect((name, receive(connection)), (name, "ready\n"))
        if reason == "closing":
            process.terminate()
        if reason == "wrapper-died":
            for name in names:
                os.kill(int(read(f"{name}.pid")), signal.SIGKILL)
        for name in names:
            wait_for(lambda: f"{name}: gone" in log())
            expect((name, read(name)), (name, "SIGTERM tidied\n"))
