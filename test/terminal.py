#!/usr/bin/env python3
"""Talks to real helpers over pseudo-terminals."""
from rig import *

# sed holds its output back unless that's a terminal.
sed = {"command": ["sed", "s/^/=/"], "answers": "line"}
with daemon(
    {"name": "piped", "answer_limit": "500ms", **sed},
    {"name": "sed", "terminal": True, **sed},
    pretend("de", "--buffered", "--crash-on", "gift", terminal=True),
):
    expect(look_up("piped", "a"), "error piped: the helper didn't answer in time")
    for word in ["a", "", "\x03\x04\x11\x13\x15\x16\x1a\x1c\x7f", "x" * 65536, "b"]:
        expect(look_up("sed", word), f"={word}\n")
    expect(log().count("sed: starting"), 1)

    expect(look_up("de", "gift"), "error de: the helper exited with code 70")
    expect(look_up("de", "Tür"), entry("de", "Tür"))

with daemon(shell("de", "trap '' TERM; while read w; do echo $$; done", terminal=True, grace="200ms")):
    stubborn = int(look_up("de", "a"))
assert "de: killed" in log() and not is_running(stubborn)

# A dictionary behind a wrapper is asked, and gets its time, though the wrapper exits first.
tidy = """sh -c "trap 'sleep 0.3; echo tidied >&2; exit' TERM; read w; echo ok; sleep 60 & wait"; exit"""
with daemon(shell("de", tidy, terminal=True, idle_limit="300ms")):
    expect(look_up("de", "a"), "ok\n")
    wait_for(lambda: "de: gone" in log())
    assert "tidied" in log()

# All of a copy's last answer is read, however soon it exits, and its terminal is then closed.
once = shell("once", "read size; head -c $size /dev/zero; echo", terminal=True)
with daemon(once, {"name": "missing", "command": ["./missing"], "terminal": True}) as process:
    for size in [0, 4095, 60_000, 1_000_000] * 25:
        expect(look_up("once", size), "\0" * size + "\n")
    expect(look_up("missing", "a"), "error missing: the helper couldn't start (no such file or folder)")
    wait_for(lambda: log().count("once: gone, because it exited by itself") == 100)
    files = subprocess.run(["ls", "-l", f"/proc/{process.pid}/fd"], capture_output=True, text=True)
    assert "ptmx" not in files.stdout and "/pts/" not in files.stdout, files.stdout
