#!/usr/bin/env python3
"""A word reaches its dictionary byte for byte, in whatever encoding the two of them use."""
from rig import *

every_byte = bytes(byte for byte in range(1, 256) if byte not in b"\r\n")
with daemon(shell("pipes", "exec cat"), shell("terminal", "exec cat", terminal=True)):
    for name in ["pipes", "terminal"]:
        for word in ["Tür".encode("latin-1"), "Tür".encode(), "\U0010fefc".encode(), every_byte]:
            for arguments, lines in [([word], b""), ([], word + b"\n")]:
                command = [*ONCALL, "lookup", name, *arguments]
                done = subprocess.run(command, input=lines, capture_output=True, timeout=60)
                expect((done.returncode, done.stdout), (0, word + b"\n"))
