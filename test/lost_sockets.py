#!/usr/bin/env python3
"""A daemon that has lost its sockets stops in good order, however it lost them."""
import shutil
import threading

from rig import *

reports_pid = shell("de", "while read word; do echo $$; done")
polite = "trap 'echo asked >&2; exit' TERM; while read word; do echo $$; done"


def run(command):
    subprocess.run(command, shell=True, check=True)


def expect_to_stop(process, within=5):
    expect(process.wait(within), 1)
    expect(log().count("its sockets are gone from run\n"), 1)


def files():
    return subprocess.run("ls -lRi --full-time run*", shell=True, capture_output=True).stdout


@case
def an_idle_helper_is_told_to_stop_and_the_next_daemon_has_the_only_copy():
    with daemon(shell("de", polite)) as process:
        old = int(look_up("de", "a"))
        shutil.rmtree("run")
        expect_to_stop(process)
        assert "asked" in log() and not os.path.exists("run")
    with daemon(reports_pid):
        assert is_running(int(look_up("de", "a"))) and not is_running(old)


@cases(loss=[
    "mv run run.old",
    "mv run run.old; ln -s run.old run",
    "mv run run.old; mkdir run; mv run.old/* run",
    "rm run/*",
    "rm run/fr.sock",
    "rm run/status",
    "rm run/wake",
    "rm run/lock",
    "rm run/lock; touch run/lock",
    "ln -sf /etc run/lock",
    "mv run/de.sock run/fr.sock",
])
def any_loss_stops_the_daemon_and_it_touches_nothing(loss):
    with daemon(reports_pid, shell("fr", "exec cat")) as process:
        run(loss)
        left = files()
        expect_to_stop(process)
        expect(files(), left)


@case
def callers_are_told_and_a_stubborn_helper_gets_its_grace_and_no_more():
    stubborn = "trap 'touch asked' TERM; read word; echo $$ >pid; for _ in $(seq 600); do sleep 0.05; done"
    with daemon(shell("de", stubborn, grace="2s")) as process:
        connections = [send("de", word) for word in "ab"]
        wait_for(lambda: os.path.exists("pid") and " 2  woken" in oncall("status")[1])
        shutil.rmtree("run")
        expect([receive(each) for each in connections], ["error de: the daemon is shutting down"] * 2)
        expect_to_stop(process)
        assert 1.5 < time.time() - os.path.getmtime("asked") < 4
        with open("pid") as file:
            assert "de: killed" in log() and not is_running(int(file.read()))


@cases(cause=["SIGTERM", "removal"])
def callers_who_wait_to_be_accepted_are_told_too(cause):
    with daemon(shell("de", "exec sleep 60"), most_files=256) as process:
        connections = [send("de", number) for number in range(300)] + [send("de", "x" * 65536)]
        if cause == "SIGTERM":
            process.terminate()
        else:
            shutil.rmtree("run")
        for connection in connections:
            expect(receive(connection).replace(" de:", ""), "error the daemon is shutting down")
        expect(process.wait(5), 0 if cause == "SIGTERM" else 1)


@case
def an_old_daemon_neither_claims_nor_disturbs_the_files_of_a_new_one():
    with daemon(reports_pid) as old, contextlib.ExitStack() as until_the_end:
        with suspended(old):
            shutil.rmtree("run")
            os.remove("log")
            until_the_end.enter_context(daemon(reports_pid))
        expect(old.wait(5), 1)
        assert is_running(int(look_up("de", "a")))
        expect(oncall("status")[0], 0)


@case
def callers_who_never_let_up_do_not_hide_a_loss_even_while_memory_is_short():
    with daemon(reports_pid, keep_free="1000T") as process:
        look_up("de", "a")

        def pester():
            with contextlib.suppress(OSError):
                while process.poll() is None:
                    connect("de").close()

        crowd = [threading.Thread(target=pester) for _ in range(4)]
        for thread in crowd:
            thread.start()
        os.remove("run/lock")
        expect_to_stop(process)
        for thread in crowd:
            thread.join()


@contextlib.contextmanager
def daemon_in(top, working_folder, name):
    """Runs a daemon in a folder below `top`, with this name for top/a/run, and wakes its helper."""
    os.makedirs(f"{top}/a/run", mode=0o700, exist_ok=True)
    with daemon(shell("de", polite), top=top, start_in=working_folder, sockets=name) as process:
        expect_to_serve(top)
        yield process


def expect_to_serve(top):
    subprocess.run([PROGRAM, "--sockets", f"{top}/a/run", "lookup", "de", "a"], check=True, capture_output=True)


def expect_to_notice(process, top):
    expect(process.wait(5), 1)
    assert "its sockets are gone" in log(top) and "asked" in log(top)


@cases(name=[".", "./"])
def the_folder_may_be_the_one_that_the_daemon_starts_in(name):
    with daemon_in("here", "a/run", name) as process:
        time.sleep(1.5)
        expect_to_serve("here")
        run("mv here/a/run here/a/old")
        expect_to_notice(process, "here")


# Each row has a working folder, a name for a/run, and what else that name needs.
namings = [
    ("a/run", ".", []),
    ("a/run", "../run/.", []),
    ("a/run/inner", "..", []),
    ("a", "run", []),
    ("a", ".//run/", []),
    ("a/b", "../run", []),
    ("c", "./../a/run", []),
    ("c", "{top}/a/run", []),
    ("c", "link", ["c/link"]),
    ("a/b", "../../c/link", ["c", "c/link"]),
]
changes = {
    "mv a/run a/old": "a/run",
    "mv a/run a/old; mkdir a/run": "a/run",
    "mv a old": "a",
    "mv a/b c/b": "a/b",
    "mv a/run/inner c/inner": "a/run/inner",
    "mv c a/b/c": "c",
    "rm c/link": "c/link",
    "ln -sfn ../a/b c/link": "c/link",
}


def try_naming(number, naming, change):
    working_folder, name, also_needs = naming
    top = os.fsdecode(b"%d \xff" % number)  # A path needn't be UTF-8.
    os.makedirs(f"{top}/a/run", mode=0o700)
    for folder in ["a/run/inner", "a/b", "c"]:
        os.mkdir(f"{top}/{folder}")
    os.symlink(os.path.abspath(f"{top}/a/run"), f"{top}/c/link")
    with daemon_in(top, working_folder, name.format(top=os.path.abspath(top))) as process:
        subprocess.run(change, shell=True, check=True, cwd=top)
        if changes[change] in ["a", "a/run", *also_needs]:
            expect_to_notice(process, top)
        else:
            time.sleep(2.5)
            expect_to_serve(top)


@case
def however_it_is_named_the_folder_is_lost_just_with_its_full_path_or_a_link_in_its_name():
    pairs = list(itertools.product(namings, changes))
    with ThreadPoolExecutor(24) as pool:
        tries = [pool.submit(try_naming, number, *pair) for number, pair in enumerate(pairs)]
    failures = [(pair, repr(done.exception())[-60:]) for pair, done in zip(pairs, tries) if done.exception()]
    assert not failures, "\n".join(map(str, failures))
