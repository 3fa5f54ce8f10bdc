#!/usr/bin/env python3
"""Fills real memory, and sees which helper gives way."""
import sys

from rig import *


def retired(reason="memory ran short"):
    return re.findall(rf"(\w+): stopping, because {reason}", log())


def hundred_megabytes(name, wrapper=None, **settings):
    """Returns a pretend dictionary. `wrapper` is a script that's given its command as $@."""
    dictionary = pretend(name, "--memory", "100M", **settings)
    if wrapper:
        dictionary["command"] = ["sh", "-c", wrapper, "sh", *dictionary["command"]]
    return dictionary


@case
def the_helper_idle_longest_gives_way():
    """Two of these fit in the budget. One is behind a shell, so its memory isn't the child's own."""
    de, fr, es = hundred_megabytes("de"), hundred_megabytes("fr", '"$@"; exit'), hundred_megabytes("es")
    with daemon(de, fr, es, memory_budget="270M"):
        for name in ["de", "fr", "de"]:
            expect(look_up(name, "a"), entry(name, "a"))
        time.sleep(1.5)
        expect(retired(), [])
        expect(look_up("es", "a"), entry("es", "a"))
        wait_for(lambda: "fr: gone" in log())
        time.sleep(1.5)
        expect(retired(), ["fr"])
        _, status, _ = oncall("status")
        assert re.search(r'de +idle +\d+ +1[01]\dM +0 +woken \w+ ago for "a"', status), status
        assert re.search(r"fr +asleep .* because memory ran short", status), status
        assert re.search(r"Helpers use 2[0-3]\dM of a budget of 270M", status), status


@case
def room_is_made_for_a_known_size_before_it_takes_any_memory():
    de = hundred_megabytes("de", 'while test -e hold; do sleep 0.05; done; exec "$@"', idle_limit="2500ms")
    with daemon(de, hundred_megabytes("es"), memory_budget="170M"):
        look_up("de", "a")
        wait_for(lambda: "de: gone" in log())
        look_up("es", "a")
        with open("hold", "w"):
            held = send("de", "b")
            wait_for(lambda: retired("de needed room") == ["es"])
        os.remove("hold")
        expect(receive(held), entry("de", "b"))


@case
def a_helper_finishes_its_work_however_short_memory_is():
    with daemon(pretend("de", "--answer-time", "1s"), keep_free="1000T"):
        for connection in [send("de", "a") for _ in range(3)]:
            expect(receive(connection), entry("de", "a"))
        wait_for(lambda: retired() == ["de"])
        expect(log().count("starting"), 1)


@case
def a_lookup_sent_during_a_hold_up_is_work_waiting():
    """A machine that's short of memory may hold the daemon up before it has accepted the caller."""
    with daemon(shell("de", "exec cat"), keep_free="1000T") as process:
        expect(look_up("de", "a"), "a\n")
        with suspended(process):
            retired_before = len(retired())  # None, unless this script was itself held up for a second.
            waiting = send("de", "b")
            time.sleep(2.1)
        expect(receive(waiting), "b\n")
        expect(log().count("starting"), 1 + retired_before)


ENDS_MAIN_THREAD = """
import ctypes, sys, threading
pages = b"x" * (300 << 20)
def serve():
    for word in sys.stdin: print(word, end="", flush=True)
threading.Thread(target=serve).start()
ctypes.CDLL(None).pthread_exit(0)
"""


@case
def memory_counts_after_the_main_thread_has_ended():
    with open("threaded.py", "w") as file:
        file.write(ENDS_MAIN_THREAD)
    threaded = {"command": [sys.executable, "threaded.py"], "answers": "line", "size": "320M"}
    with daemon(*[{"name": name, **threaded} for name in "abc"], memory_budget="450M"):
        for name in "abc":
            expect(look_up(name, "Haus"), "Haus\n")
            time.sleep(2)
        _, pid, size, *_ = status_of("c").split()
        assert 300 <= int(size.removesuffix("M")) <= 330, size
        expect((retired("b needed room"), retired("c needed room")), (["a"], ["b"]))
        expect((look_up("c", "Baum"), status_of("c").split()[1]), ("Baum\n", pid))
        expect([news(name).count("starting") for name in "abc"], [1, 1, 1])
