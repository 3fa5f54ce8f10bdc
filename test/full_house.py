#!/usr/bin/env python3
"""More callers at once than the daemon accepts. The rest wait, and nobody is dropped."""
import resource

from rig import *

accepted, callers = 10_000, 10_050
_, most_files = resource.getrlimit(resource.RLIMIT_NOFILE)
if most_files < callers + 100:
    with open(os.environ["SKIP_FILE"], "w") as file:
        file.write(f"a process may only have {most_files} files open")
    raise SystemExit
resource.setrlimit(resource.RLIMIT_NOFILE, (most_files, most_files))

# The helper reads nothing until every caller has asked.
with daemon(shell("de", "while test -e hold; do sleep 0.05; done; exec cat")) as process:
    with open("hold", "w"):
        connections = [send("de", number) for number in range(accepted - 1)]
        wait_for(lambda: f" {accepted - 1}  woken" in oncall("status")[1])
        connections += [send("de", number) for number in range(accepted - 1, callers)]
        time.sleep(0.5)
        assert len(os.listdir(f"/proc/{process.pid}/fd")) < callers
    os.remove("hold")
    for number, connection in enumerate(connections):
        expect(receive(connection), f"{number}\n")
    expect(log().count("starting"), 1)

# With a low limit on open files, a crowd still leaves room for the helper to start.
with daemon(shell("de", "exec cat"), most_files=256):
    connections = [connect("de") for _ in range(300)]
    time.sleep(0.5)
    for number, connection in enumerate(connections):
        connection.sendall(b"%d\n" % number)
    for number, connection in enumerate(connections):
        expect(receive(connection), f"{number}\n")
