#!/usr/bin/env python3
"""A daemon whose folder is intact goes on serving, even when it can't look at the folder."""
import resource

from rig import *

with daemon(shell("de", "exec cat"), most_files=256) as process:
    connections = [connect("de") for _ in range(300)]
    with open("run/notes.txt", "w"):
        time.sleep(1.5)
    for number, connection in enumerate(connections):
        connection.sendall(b"%d\n" % number)
    os.remove("run/notes.txt")
    for number, connection in enumerate(connections):
        expect(receive(connection), f"{number}\n")
    time.sleep(10)
    expect(look_up("de", "a"), "a\n")

# With no files to spare it can't tell. Once it has some again, it can.
with daemon(shell("de", "exec cat")) as process:
    usual = resource.prlimit(process.pid, resource.RLIMIT_NOFILE)
    resource.prlimit(process.pid, resource.RLIMIT_NOFILE, (3, usual[1]))
    time.sleep(3)
    resource.prlimit(process.pid, resource.RLIMIT_NOFILE, usual)
    expect(look_up("de", "a"), "a\n")
    os.remove("run/lock")
    expect(process.wait(5), 1)

# The folder and the lock may be links from the start, and it's where they lead that counts.
os.rename("run", "real")
os.symlink("real", "run")
open("real/shared", "w").close()
os.symlink("shared", "real/lock")
with daemon(shell("de", "exec cat")) as process:
    os.symlink("real", "again")
    os.rename("again", "run")
    time.sleep(3)
    expect(look_up("de", "a"), "a\n")
    os.rename("real", "moved")
    expect(process.wait(5), 1)
