#!/usr/bin/env python3
"""Asks more dictionaries than fit, and watches the real memory that they take."""
from rig import *

names = list("abcdef")
habits = ["--memory", "200M", "--exit-time", "500ms"]
six = [pretend(name, *habits, size="210M") for name in names]

# The shell exits at SIGTERM, half a second before the dictionary behind it.
six[0]["command"] = ["sh", "-c", '"$@"; exit', "sh", *six[0]["command"]]


def megabytes_of_helpers(pid):
    """Returns the size of each pretend dictionary below this process."""
    try:
        with open(f"/proc/{pid}/cmdline") as file:
            if file.read().split("\0")[1:2] == ["pretend"]:
                with open(f"/proc/{pid}/statm") as sizes:
                    return [int(sizes.read().split()[1]) * os.sysconf("SC_PAGESIZE") >> 20]
        children = []
        for task in os.listdir(f"/proc/{pid}/task"):
            with open(f"/proc/{pid}/task/{task}/children") as file:
                children += file.read().split()
    except (FileNotFoundError, ProcessLookupError):
        return []
    return [size for child in children for size in megabytes_of_helpers(child)]


def ask_together():
    connections = []
    for name in names:
        connections.append(send(name, name * 2))
        wait_for(lambda: f"{name}: " in log())
    return [receive(connection) for connection in connections]


def ask_in_turn():
    return [look_up(name, name * 2) for name in names]


@cases(ask=[ask_together, ask_in_turn])
def six_start_in_turn_and_stay_within_the_budget(ask):
    with daemon(*reversed(six), memory_budget="450M") as process, ThreadPoolExecutor(1) as pool:
        answers, samples = pool.submit(ask), []
        while not answers.done():
            samples.append(megabytes_of_helpers(process.pid))
            time.sleep(0.005)
        expect(answers.result(), [entry(name, name * 2) for name in names])
        expect(re.findall(r"(\w+): starting\n", log()), names)
        expect(max(map(len, samples)), 2)
        assert 400 <= max(map(sum, samples)) <= 450, max(map(sum, samples))


@case
def nothing_starts_for_a_caller_who_hung_up_during_a_hold_up_that_outlasted_room_wait():
    busy = shell("a", "read word; exec sleep 60", size="1G")
    with daemon(busy, shell("b", "exec cat"), memory_budget="450M", room_wait="2s") as process:
        with send("a", "x"):
            wait_for(lambda: "a: starting without room" in log())
            queued = send("b", "x")
            wait_for(lambda: "b: waiting for room" in log())
            with suspended(process):
                started_before = log().count("b: starting")  # None, unless this script was held up too.
                queued.close()
                time.sleep(2.1)
            wait_for(lambda: "queued" not in oncall("status")[1])
            expect(log().count("b: starting"), started_before)


@case
def nothing_gives_way_for_a_caller_who_hung_up_before_its_question_was_read():
    with daemon(shell("a", "exec cat"), shell("b", "exec cat", size="1G"), memory_budget="450M") as process:
        expect(look_up("a", "x"), "x\n")
        time.sleep(1.1)
        with suspended(process):
            send("b", "x").close()
        time.sleep(0.5)
        wait_for(lambda: "queued" not in oncall("status")[1])
        expect(re.findall(r"\w+: (?:starting|stopping)", log()), ["a: starting"])


@case
def nothing_gives_way_while_a_copy_that_exited_is_stopping():
    de = shell("de", f"{leave(4)}; read w; echo $w", size="300M")
    fr, es = shell("fr", "exec cat", size="10M"), shell("es", "exec cat", size="1G")
    with daemon(de, fr, es, memory_budget="450M"):
        for name, pause in [("fr", 0), ("de", 2), ("es", 0.5)]:
            time.sleep(pause)
            expect(look_up(name, "Haus"), "Haus\n")
        expect(re.findall("^(?:de|fr|es): .*", log(), re.MULTILINE), [
            "fr: starting",
            "de: starting",
            "es: waiting for room",
            "de: gone, because it exited by itself",
            "fr: stopping, because es needed room",
            "fr: gone, because es needed room",
            "es: starting without room",
        ])


@case
def waking_one_that_is_over_the_budget_retires_the_others_and_then_itself():
    a, b = pretend("a", "--memory", "50M"), pretend("b", "--memory", "210M", size="210M")
    with daemon(a, b, memory_budget="200M"):
        expect(look_up("a", "Haus"), entry("a", "Haus"))
        time.sleep(2)
        expect(oncall("wake", "b"), (0, "b: waking\n", ""))
        time.sleep(4)
        expect(news("a"), ["starting", "stopping, because b needed room", "gone, because b needed room"])
        expect(news("b"), [
            "waiting for room",
            "starting without room",
            "stopping, because memory ran short",
            "gone, because memory ran short",
        ])
