#!/usr/bin/env python3
"""Whatever the limit on open files, a crowd never keeps the daemon from its other work."""
import itertools
from concurrent.futures import ThreadPoolExecutor

from rig import *

for most_files, count, terminal in itertools.product([200, 512], [1, 6, 16], [False, True]):
    names = [f"d{number}" for number in range(count)]
    dictionaries = [shell(name, "exec cat", terminal=terminal) for name in names]
    with daemon(*dictionaries, most_files=most_files):
        # The crowd takes all the room that it's given, and only then do all the helpers start.
        crowd = [connect(names[number % count]) for number in range(most_files + 50)]
        time.sleep(0.2)
        for number, connection in enumerate(crowd):
            connection.sendall(b"%d\n" % number)
        with ThreadPoolExecutor(count) as pool:
            for_each = pool.map(lambda at: [receive(each) for each in crowd[at::count]], range(count))
            for at, replies in enumerate(for_each):
                expect(replies, [f"{number}\n" for number in range(at, len(crowd), count)])
        expect(sorted(log().splitlines()[1:]), sorted(f"{name}: starting" for name in names))
