"""What the scripts share. They run the built program, $PROGRAM, in an empty folder."""
import contextlib
import itertools
import json
import os
import re
import signal
import socket
import subprocess
import tempfile
import time
from concurrent.futures import ThreadPoolExecutor

PROGRAM = os.environ["PROGRAM"]
ONCALL = [PROGRAM, "--sockets", "run"]


def cases(**choices):
    """Runs the function at once, for every combination of these arguments.

    Each run has an empty folder of its own, and a failure ends by naming it.
    """

    def run_all(check):
        for values in itertools.product(*choices.values()):
            arguments = dict(zip(choices, values))
            try:
                # The name is short, since a socket's full path has to fit in 108 bytes.
                with contextlib.chdir(tempfile.mkdtemp(prefix="", dir=".")):
                    check(**arguments)
            except Exception as error:
                error.add_note(f"in the case {check.__name__} {arguments or ''}")
                raise

    return run_all


case = cases()


def pretend(name, *habits, **settings):
    command = [PROGRAM, "pretend", "--language", name, "--load-time", "100ms", *habits]
    return {"name": name, "command": command, **settings}


def shell(name, script, **settings):
    return {"name": name, "command": ["sh", "-c", script], "answers": "line", **settings}


def leave(seconds=2):
    """Returns a script that leaves a process behind, which takes this long to obey SIGTERM."""
    return f"(trap 'sleep {seconds}; exit' TERM; sleep 60 & wait) & sleep 0.2"


def entry(name, word):
    return f'{name}: {word[::-1]}\n  (from "{word}")\n'


def expect(actual, expected):
    assert actual == expected, f"expected {expected!r:.500}, but got {actual!r:.500}"


def wait_for(is_true):
    deadline = time.monotonic() + 30
    while not is_true():
        assert time.monotonic() < deadline, "still not true after 30 s"
        time.sleep(0.02)


def log(top="."):
    with open(f"{top}/log", errors="backslashreplace") as file:
        return file.read()


def state_of(pid):
    """Returns the kernel's letter for what the process is doing, or None if it's gone."""
    try:
        with open(f"/proc/{pid}/stat") as file:
            return file.read().rpartition(") ")[2][0]
    except (FileNotFoundError, ProcessLookupError):
        return None


def is_running(pid):
    return state_of(pid) not in (None, "Z")


@contextlib.contextmanager
def daemon(*dictionaries, top=".", start_in=".", sockets="run", most_files=None, log_filter=None, **settings):
    """Serves these dictionaries, with `settings` as the config's other keys.

    The config and the log are in `top`, and `start_in` is below that. `log_filter` is a shell
    command that the log is piped through. A daemon that's running at the end has to obey SIGTERM.
    """
    config = os.path.abspath(f"{top}/config.json")
    with open(config, "w") as file:
        json.dump({"dictionaries": dictionaries, "keep_free": "0", **settings}, file)
    limit = ["sh", "-c", f'ulimit -n {most_files} && exec "$@"', "sh"] if most_files else []
    command = [*limit, PROGRAM, "--sockets", sockets, "serve", "--config", config]
    with contextlib.ExitStack() as stack:
        errors = stack.enter_context(open(f"{top}/log", "w"))
        if log_filter:
            reader = subprocess.Popen(log_filter, shell=True, stdin=subprocess.PIPE, stdout=errors)
            errors = stack.enter_context(reader).stdin
        process = subprocess.Popen(command, cwd=f"{top}/{start_in}", stderr=errors)
        try:
            wait_for(lambda: log(top).startswith("ready") or process.poll() is not None)
            expect(process.poll(), None)
            yield process
            if process.returncode is None:
                process.terminate()
                expect(process.wait(30), 0)
        except BaseException:
            print(log(top)[-3000:])
            raise
        finally:
            process.kill()
            process.wait()


@contextlib.contextmanager
def suspended(process):
    """Holds the daemon up. It has stopped before the block begins, and carries on when that ends."""
    process.send_signal(signal.SIGSTOP)
    try:
        wait_for(lambda: state_of(process.pid) == "T")
        yield
    finally:
        process.send_signal(signal.SIGCONT)


def oncall(*arguments):
    done = subprocess.run([*ONCALL, *arguments], capture_output=True, text=True, timeout=60)
    return done.returncode, done.stdout, done.stderr


def connect_to(file):
    connection = socket.socket(socket.AF_UNIX)
    connection.connect(f"run/{file}")
    connection.settimeout(60)
    return connection


def connect(name):
    return connect_to(f"{name}.sock")


def send(name, word):
    connection = connect(name)
    connection.sendall(f"{word}\n".encode())
    return connection


def receive(connection):
    """Returns the answer, or the whole line if it's an error."""
    with connection, connection.makefile("rb") as file:
        header, _, body = file.read().lstrip(b"\n").partition(b"\n")
    return (body if header == b"ok %d" % len(body) else header).decode()


def look_up(name, word):
    return receive(send(name, word))


def news(name):
    """Returns what the log says of this dictionary."""
    return re.findall(rf"^{re.escape(name)}: (.*)", log(), re.MULTILINE)


def status_of(name):
    """Returns the dictionary's row in the status, without its name, and with single spaces."""
    [row] = [line.split() for line in oncall("status")[1].splitlines() if line.startswith(f"{name} ")]
    return " ".join(row[1:])


def side_by_side(*cases, **settings):
    """Runs each (dictionary, check) on pipes and on a terminal, all at once under one daemon."""
    runs = [
        ({**dictionary, "name": f"{dictionary['name']}-{way}", "terminal": way == "terminal"}, check)
        for dictionary, check in cases
        for way in ["pipes", "terminal"]
    ]
    with daemon(*[dictionary for dictionary, _ in runs], **settings), ThreadPoolExecutor(len(runs)) as pool:
        for done in [pool.submit(check, dictionary["name"]) for dictionary, check in runs]:
            done.result()
