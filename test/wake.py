#!/usr/bin/env python3
"""Wakes real helpers, on pipes and on terminals."""
from rig import *


@cases(terminal=[False, True])
def the_greeting_is_skipped_and_the_helper_hears_only_the_lookup(terminal):
    greeter = "echo Hello; echo ready; echo greeted >&2; exec tee heard"
    with daemon(shell("de", greeter, greeting_lines=2, terminal=terminal)):
        expect(oncall("wake", "de"), (0, "de: waking\n", ""))
        wait_for(lambda: "greeted" in log())
        expect(oncall("wake", "de"), (0, "de: already awake\n", ""))
        expect(look_up("de", "Haus"), "Haus\n")
        wait_for(lambda: os.path.getsize("heard") == len("Haus\n"))
        expect([line for line in log().splitlines() if "de: " in line], ["de: starting"])


@case
def a_wake_needs_a_command_a_known_name_and_a_daemon():
    with daemon({"name": "de", "command": ["./missing"]}):
        problem = "oncall: de: the helper couldn't start (no such file or folder)\n"
        expect(oncall("wake", "de"), (1, "", problem))
        for name in ["nope", "x" * 65536, "x" * 130_000]:
            expect(oncall("wake", name)[:2], (2, ""))
    expect(oncall("wake", "de")[:2], (2, ""))


def wake_and_ask(number):
    return oncall("wake", "de")[0], look_up("de", number)


@case
def many_wakes_and_lookups_at_once_share_one_copy():
    with daemon(pretend("de")), ThreadPoolExecutor(20) as pool:
        replies = list(pool.map(wake_and_ask, range(200)))
        expect(replies, [(0, entry("de", str(number))) for number in range(200)])
        expect(log().splitlines()[1:], ["de: starting"])


def wake_three_times(name):
    for _ in range(3):
        expect(oncall("wake", name), (0, f"{name}: waking\n", ""))
        wait_for(lambda: status_of(name).split()[0] in ["asleep", "resting"])


def stays_on_call(name):
    wake_three_times(name)
    expect(look_up(name, "Haus"), "Haus\n")
    expect(news(name).count("starting"), 4)


def rests_after_wakes(name):
    wake_three_times(name)
    assert "keeps crashing" in look_up(name, "Haus")


def rests_after_lookups(name):
    expect(look_up(name, "Haus"), f"error {name}: the helper exited with code 0")
    assert "keeps crashing" in look_up(name, "Haus")


@case
def a_helper_that_leaves_when_unused_is_healthy_unlike_one_that_fails_or_is_mute():
    side_by_side(
        (shell("shy", "exec bash -c 'while read -t 1 w; do echo $w; done'"), stays_on_call),
        (shell("broken", "sleep 0.2; exit 3"), rests_after_wakes),
        (shell("mute", "exit 0"), rests_after_lookups),
    )


@case
def the_wake_socket_takes_exactly_one_name():
    def reply_to(request):
        with connect_to("wake") as connection, connection.makefile("rb") as file:
            connection.sendall(request)
            return file.read()

    with daemon(shell("de", "exec cat")):
        expect(reply_to(b"de\r\n"), b"ok 11\nde: waking\n")
        for request in [b"\n", b"DE\n", b"de\nde\n"]:
            expect((request, reply_to(request)), (request, b"error there's no such dictionary\n"))
        expect(news("de"), ["starting"])
