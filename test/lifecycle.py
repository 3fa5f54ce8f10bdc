#!/usr/bin/env python3
"""Starts, shares, retires and kills real helpers."""
import os
import socket

from rig import *

with daemon(pretend("de", "--answer-time", "200ms")):
    expect(oncall("lookup", "de", "Tür"), (0, entry("de", "Tür"), ""))
    send("de", "impatient").close()
    half_closed = send("de", "patient")
    half_closed.shutdown(socket.SHUT_WR)
    expect(receive(half_closed), entry("de", "patient"))
    expect(log().count("starting"), 1)
    expect(oncall("serve", "--config", "config.json"), (2, "", "oncall: another daemon is using run\n"))

# This wrapper exits at SIGTERM, and leaves a program that ignores it. The program holds a lock, so
# a second copy would fail to start.
stubborn = """trap '' TERM; while read word; do echo $$; done"""
wrapper = """exec 3<&0; flock -n stubborn.lock sh -c "$1" <&3 & wait"""
wrapped = {"name": "de", "command": ["sh", "-c", wrapper, "sh", stubborn], "answers": "line"}
with daemon({**wrapped, "idle_limit": "500ms", "grace": "1s"}):
    old = int(look_up("de", "a"))
    wait_for(lambda: "stopping" in log())
    fresh = {int(receive(connection)) for connection in [send("de", word) for word in "bcd"]}
    assert len(fresh) == 1 and old not in fresh and not is_running(old)
    expect(log().count("starting"), 2)
    assert "de: killed" in log()
assert not is_running(fresh.pop())

# A helper is asked first and given its time, even behind a wrapper and with a question unread.
tidy = """sh -c "trap 'sleep 0.3; echo tidied >&2; exit' TERM; sleep 60 & wait"; exit"""
with daemon(shell("de", tidy, answer_limit="1s")):
    expect(look_up("de", "x" * 65536), "error de: the helper didn't answer in time")
    wait_for(lambda: "de: gone" in log())
    assert "tidied" in log()

# When a wrapper dies, what it leaves behind is asked first too. If that won't stop it's killed, and
# only then does the next copy start.
left_behind = """trap 'sleep 0.2; echo asked >&2' TERM; echo $$; while :; do sleep 0.05; done"""
dying = """read word; flock -n left.lock sh -c "$1" & until test -e "$word"; do sleep 0.02; done; exit 1"""
with daemon({**wrapped, "command": ["sh", "-c", dying, "sh", left_behind], "grace": "2s"}):
    old = int(look_up("de", "die"))
    open("die", "w").close()
    wait_for(lambda: "asked" in log() or "de: gone" in log())
    assert "asked" in log()
    fresh = int(look_up("de", "live"))
    assert fresh != old and not is_running(old)

with daemon({"name": "de", "command": ["./missing"]}, shell("once", "read word; echo $word")):
    why = "couldn't start (no such file or folder)"
    expect(oncall("lookup", "de", "a"), (1, "", f"oncall: de: the helper {why}\n"))
    assert "keeps crashing" in look_up("de", "a")
    connections = [send("once", number) for number in range(20)]
    expect([int(receive(connection)) for connection in connections], list(range(20)))

# Stray output and the next lookup both arrive while the daemon is held up. The output isn't taken
# for that lookup's answer.
stray = "read word; echo $word; until test -e go; do sleep 0.02; done; echo stray; touch said; cat"
for terminal in [False, True]:
    with daemon(shell("de", f"test -e said && exec cat; {stray}", terminal=terminal)) as process:
        expect(look_up("de", "a"), "a\n")
        with socket.socket(socket.AF_UNIX) as connection:
            connection.connect("run/de.sock")
            connection.settimeout(60)
            oncall("status")  # By the time this is answered, the connection has been accepted.
            with suspended(process):
                open("go", "w").close()
                wait_for(lambda: os.path.exists("said"))
                connection.sendall(b"b\n")
            expect(receive(connection), "b\n")
        advice = '(check "answers" in the config: an answer is one line)'
        assert f"de: gone, because it wrote more than it was asked for {advice}\n" in log()
    os.remove("go")
    os.remove("said")

# A daemon that's killed takes its helpers with it, and the next one takes over its sockets.
reports_pid = shell("de", "trap '' TERM; while read word; do echo $$; done; sleep 60", grace="1h")
with daemon(reports_pid) as process:
    helper = int(look_up("de", "a"))
    process.kill()
    process.wait()
    wait_for(lambda: not is_running(helper))
with daemon({**reports_pid, "grace": "100ms"}):
    assert is_running(int(look_up("de", "a")))

os.chmod("run", 0o755)
code, _, errors = oncall("serve", "--config", "config.json")
assert code == 2 and "mode 700" in errors, errors
