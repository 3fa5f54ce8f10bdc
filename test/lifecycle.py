#!/usr/bin/env python3
"""Starts, shares, retires and kills real helpers."""
from rig import *


def wrapped(name, wrapper, program, **settings):
    """Returns a dictionary whose wrapper script is given the script of its program as $1."""
    return {"name": name, "command": ["sh", "-c", wrapper, "sh", program], "answers": "line", **settings}


@case
def callers_share_one_copy_and_one_daemon():
    with daemon(pretend("de", "--answer-time", "200ms")):
        expect(oncall("lookup", "de", "Tür"), (0, entry("de", "Tür"), ""))
        send("de", "impatient").close()
        half_closed = send("de", "patient")
        half_closed.shutdown(socket.SHUT_WR)
        expect(receive(half_closed), entry("de", "patient"))
        expect(log().count("starting"), 1)
        expect(oncall("serve", "--config", "config.json"), (2, "", "oncall: another daemon is using run\n"))


@case
def a_fresh_copy_waits_until_the_program_behind_a_wrapper_is_killed():
    """The wrapper exits at SIGTERM. The program ignores it, and holds a lock that a second copy would need."""
    stubborn = """trap '' TERM; while read word; do echo $$; done"""
    wrapper = """exec 3<&0; flock -n stubborn.lock sh -c "$1" <&3 & wait"""
    with daemon(wrapped("de", wrapper, stubborn, idle_limit="500ms", grace="1s")):
        old = int(look_up("de", "a"))
        wait_for(lambda: "stopping" in log())
        fresh = {int(receive(connection)) for connection in [send("de", word) for word in "bcd"]}
        assert len(fresh) == 1 and old not in fresh and not is_running(old)
        expect(log().count("starting"), 2)
        assert "de: killed" in log()
    assert not is_running(fresh.pop())


@case
def a_helper_gets_its_grace_behind_a_wrapper_and_with_a_question_unread():
    tidy = """sh -c "trap 'sleep 0.3; echo tidied >&2; exit' TERM; sleep 60 & wait"; exit"""
    with daemon(shell("de", tidy, answer_limit="1s")):
        expect(look_up("de", "x" * 65536), "error de: the helper didn't answer in time")
        wait_for(lambda: "de: gone" in log())
        assert "tidied" in log()


@case
def what_a_dead_wrapper_leaves_is_asked_and_then_killed_before_the_next_copy():
    left_behind = """trap 'sleep 0.2; echo asked >&2' TERM; echo $$; while :; do sleep 0.05; done"""
    dying = """read word; flock -n left.lock sh -c "$1" & until test -e "$word"; do sleep 0.02; done; exit 1"""
    with daemon(wrapped("de", dying, left_behind, grace="2s")):
        old = int(look_up("de", "die"))
        open("die", "w").close()
        wait_for(lambda: "asked" in log() or "de: gone" in log())
        assert "asked" in log()
        fresh = int(look_up("de", "live"))
        assert fresh != old and not is_running(old)


@case
def a_missing_command_rests_and_a_helper_that_answers_once_does_not():
    with daemon({"name": "de", "command": ["./missing"]}, shell("once", "read word; echo $word")):
        why = "couldn't start (no such file or folder)"
        expect(oncall("lookup", "de", "a"), (1, "", f"oncall: de: the helper {why}\n"))
        assert "keeps crashing" in look_up("de", "a")
        connections = [send("once", number) for number in range(20)]
        expect([int(receive(connection)) for connection in connections], list(range(20)))


@cases(terminal=[False, True])
def stray_output_is_not_the_answer_to_a_lookup_from_the_same_hold_up(terminal):
    stray = "read word; echo $word; until test -e go; do sleep 0.02; done; echo stray; touch said; cat"
    with daemon(shell("de", f"test -e said && exec cat; {stray}", terminal=terminal)) as process:
        expect(look_up("de", "a"), "a\n")
        with connect("de") as connection:
            oncall("status")  # By the time this is answered, the connection has been accepted.
            with suspended(process):
                open("go", "w").close()
                wait_for(lambda: os.path.exists("said"))
                connection.sendall(b"b\n")
            expect(receive(connection), "b\n")
        advice = '(check "answers" in the config: an answer is one line)'
        assert f"de: gone, because it wrote more than it was asked for {advice}\n" in log()


@case
def a_killed_daemon_takes_its_helpers_and_the_next_takes_its_sockets():
    reports_pid = shell("de", "trap '' TERM; while read word; do echo $$; done; sleep 60", grace="1h")
    with daemon(reports_pid) as process:
        helper = int(look_up("de", "a"))
        process.kill()
        process.wait()
        wait_for(lambda: not is_running(helper))
    with daemon({**reports_pid, "grace": "100ms"}):
        assert is_running(int(look_up("de", "a")))


@case
def a_folder_that_has_been_opened_to_others_is_refused():
    with daemon(shell("de", "exec cat")):
        pass
    os.chmod("run", 0o755)
    code, _, errors = oncall("serve", "--config", "config.json")
    assert code == 2 and "mode 700" in errors, errors
