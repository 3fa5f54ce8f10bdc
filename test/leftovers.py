#!/usr/bin/env python3
"""Helpers that exit by themselves, and leave a process behind that takes a while to stop."""
from rig import *

one_life = ["starting", "gone, because it exited by itself"]


def leaver(name, trap, ending="", **settings):
    background = f"(trap '{trap}' TERM; while :; do sleep 1; done) &"
    return shell(name, f"{background} sleep 1; read w; echo $w{ending}", **settings)


def look_up_later(name):
    expect(look_up(name, "Haus"), "Haus\n")
    time.sleep(0.5)
    expect(look_up(name, "Baum"), "Baum\n")
    expect(news(name)[:3], one_life + ["starting"])


def look_up_at_once(name):
    expect(oncall("lookup", name, "Haus", "Baum"), (0, "Haus\nBaum\n", ""))
    expect(news(name)[:3], one_life + ["starting"])


def wake_later(name):
    expect(look_up(name, "Haus"), "Haus\n")
    time.sleep(0.5)
    expect(oncall("wake", name), (0, f"{name}: waking\n", ""))
    time.sleep(1)
    expect(status_of(name).split()[0], "stopping")
    time.sleep(3.5)
    assert re.match("idle .* by request", status_of(name)), status_of(name)
    expect(news(name), one_life + ["starting"])


@case
def what_comes_after_the_exit_gets_one_fresh_copy():
    side_by_side(
        (leaver("saves", "sleep 2; echo saved; exit"), look_up_later),
        (leaver("asked", "sleep 2; echo saved; exit", "; sleep 0.2"), look_up_at_once),
        (leaver("slow", "sleep 3; exit", answer_limit="2s"), look_up_later),
        (leaver("woken", "sleep 3; exit", answer_limit="2s"), wake_later),
    )


def look_up_sizes(name):
    for size in [0, 4095, 60_000, 1_000_000] * 2:
        expect(look_up(name, size), "\0" * size + "\n")
    assert set(news(name)) == set(one_life), news(name)


@case
def a_large_answer_is_whole_though_its_end_is_read_with_parting_words():
    hasty = "(trap 'echo saved; exit' TERM; sleep 60 & wait) & read size; head -c $size /dev/zero; echo"
    side_by_side((shell("hasty", hasty), look_up_sizes))


def gets_second_try(name):
    expect(look_up(name, name), f"{name}\n")
    expect(news(name)[:3], ["starting", "gone, because it exited with code 3", "starting"])


@case
def a_flood_from_what_was_left_is_not_held_against_the_helper():
    """The first copy doesn't answer, and what it leaves behind writes more than any answer may have."""
    floods = "(trap 'cat /dev/zero' TERM; sleep 60 & wait) & sleep 0.2; exit 3"
    side_by_side((shell("floods", f"read w; test -e $w && exec echo $w; touch $w; {floods}", grace="1s"), gets_second_try))


@cases(terminal=[False, True])
def of_two_that_go_during_a_hold_up_only_the_one_that_answered_is_believed(terminal):
    waits = "read w; test -e go && exec echo fresh; echo asked >&2; until test -e go; do sleep 0.02; done"
    saves = "(trap 'sleep 1.2; echo saved; exit' TERM; sleep 60 & wait) & sleep 0.2"
    answers = shell("answers", f"{waits}; echo $w", terminal=terminal)
    with daemon(answers, shell("leaves", f"{saves}; {waits}", terminal=terminal)) as process:
        connections = [send(name, "Haus") for name in ["answers", "leaves"]]
        wait_for(lambda: log().count("asked") == 2)
        with suspended(process):
            open("go", "w").close()
            time.sleep(2)
        expect([receive(each) for each in connections], ["Haus\n", "fresh\n"])


@cases(terminal=[False, True])
def an_answer_during_a_hold_up_is_set_aside_if_a_process_was_left(terminal):
    script = f"{leave()}; read w; test -e seen && exec echo fresh; touch seen; sleep 1; echo first"
    with daemon(shell("de", script, terminal=terminal)) as process:
        connection = send("de", "Haus")
        time.sleep(0.6)
        with suspended(process):
            time.sleep(2)
        expect(receive(connection), "fresh\n")
        expect(news("de")[:3], ["starting", "gone, because it exited with code 0", "starting"])


@case
def how_a_copy_exited_is_only_told_once_it_has_gone():
    with daemon(shell("de", f"{leave()}; read w; echo $w; exit 3")):
        expect(oncall("lookup", "de", "Haus"), (0, "Haus\n", ""))
        time.sleep(0.5)
        assert re.fullmatch("stopping .* 0 it exited by itself", status_of("de")), status_of("de")
        expect(news("de"), ["starting"])
        time.sleep(2.5)
        assert re.fullmatch("asleep .* because it exited with code 3", status_of("de")), status_of("de")
