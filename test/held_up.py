#!/usr/bin/env python3
"""The daemon is suspended, or blocked on its log, for longer than a helper has to answer."""
from rig import *


@cases(terminal=[False, True])
def only_a_silent_helper_is_late_after_a_suspension(terminal):
    padded = 'while read w; do sleep 1; printf "%{}s\\n" $w; done'
    scripts = {"large": padded.format(200_000), "small": padded.format(5000), "mute": "sleep 100"}
    dictionaries = [shell(*each, terminal=terminal, answer_limit="2s") for each in scripts.items()]
    with daemon(*dictionaries) as process:
        large, small, mute = [send(name, "Haus") for name in scripts]
        time.sleep(0.5)
        with suspended(process):
            time.sleep(3)
        resumed = time.monotonic()
        expect(receive(large), f"{'Haus':>200000}\n")
        expect(receive(small), f"{'Haus':>5000}\n")
        expect(receive(mute), "error mute: the helper didn't answer in time")
        assert time.monotonic() - resumed < 2.5
        expect(news("large") + news("small"), ["starting"] * 2)


@case
def a_helper_is_not_late_while_the_log_is_full():
    """Nothing reads the log for five seconds, while another helper fills it."""
    slow_reader = "read ready; echo $ready; sleep 5; grep -a 'de: '"
    with daemon(pretend("de", answer_limit="2s"), shell("noisy", "yes warning >&2"), log_filter=slow_reader):
        expect(oncall("wake", "noisy")[0], 0)
        time.sleep(0.5)
        expect(look_up("de", "Haus"), entry("de", "Haus"))
    expect(re.findall("de: .*", log()), [
        "de: starting",
        "de: stopping, because the daemon is shutting down",
        "de: gone, because the daemon is shutting down",
    ])


@case
def other_callers_do_not_make_a_large_answer_late():
    """A terminal passes on the largest answer in thousands of pieces, with other callers between them."""
    largest = (16 << 20) - 1
    sized = shell("de", "while read size; do head -c $size /dev/zero; echo; done", terminal=True, answer_limit="2s")
    with daemon(sized), ThreadPoolExecutor(5) as pool:
        lookup = pool.submit(look_up, "de", largest)

        def ask_for_status(_):
            while not lookup.done():
                assert "DICTIONARY" in receive(connect_to("status"))

        list(pool.map(ask_for_status, range(4)))
        expect(lookup.result(), "\0" * largest + "\n")
