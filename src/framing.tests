// Where answers begin and end, and helpers that write something else.
import exec { Script }
import server/scenarios { run_command, wait }
import ./rig {
  dictionary, log_of, look_up, refusal, result_of, scripted, start_lookup, with_daemon,
}

test "half an answer from a copy that crashed isn't passed on" with scenarios {
  with_daemon([scripted()], _ => {
    Exec.register_once("scripted", Script {
      steps: [:read_until("\n"), :stdout("half\n")],
      code: 1,
    })

    Exec.register("scripted", Script {
      steps: [:read_until("\n"), :stdout("whole\n\n"), :sleep(1h)],
    })

    expect look_up("de a").stdout == "whole\n"
  })
}

test "each copy's greeting is skipped" with scenarios {
  with_daemon([scripted(`"answers": "line", "greeting_lines": 1`)], _ => {
    Exec.register("scripted", Script {
      steps: [:stdout("hello\n"), :read_until("\n"), :stdout("entry\n")],
    })

    expect look_up("de a b").stdout == "entry\nentry\n" and Exec.calls.size == 2
  })
}

test "an answer that comes too late isn't given to the next caller" with scenarios {
  with_daemon([scripted()], _ => {
    Exec.register_once("scripted", Script {
      steps: [:read_until("\n"), :sleep(2m + 1s), :stdout("late\n\n"), :sleep(1h)],
      ignores_signals: true,
    })

    Exec.register("scripted", Script {
      steps: [:read_until("\n"), :stdout("mine\n\n"), :sleep(1h)],
    })

    first = start_lookup("de a")
    wait(1s)
    expect result_of(start_lookup("de b")).stdout == "mine\n"
    expect result_of(first) == refusal("de: the helper didn't answer in time")
  })
}

const overran = `wrote more than it was asked for (check "answers" in the config: an answer ends at an empty line)`

test "a helper that writes too much is replaced" with scenarios {
  with_daemon([scripted()], daemon => {
    Exec.register_once("scripted", Script {
      steps: [:read_until("\n"), :stdout("a\n\nb"), :sleep(1h)],
    })

    late = Script {
      steps: [:read_until("\n"), :stdout("c\n\n"), :sleep(1s), :stdout("d"), :sleep(1h)],
    }

    Exec.register("scripted", late)
    expect look_up("de a") == refusal("de: the helper {overran}")
    expect look_up("de b").stdout == "c\n"
    wait(2s)
    expect log_of(daemon).last() == "de: gone, because it {overran}"
  })
}

table Overrun | setting: Str                     | output: Str                | advice: Str {
  by_default  | ""                               | "run noun\n\nrun verb\n\n" | "an answer ends at an empty line"
  line        | `"answers": "line"`              | "run noun\nrun verb\n"     | "an answer is one line"
  until       | `"answers": {"until": "EOS"}`    | "run noun\nEOS\nmore"      | `an answer ends at "EOS"`
  until_odd   | `"answers": {"until": "\"é\\ "}` | "\"é\\ \nmore"             | `an answer ends at ""é\ "`
}

test "an overrun points to that dictionary's setting, wherever it's reported" with scenarios {
  overrun = each(Overrun.all)
  with_daemon([dictionary("de"), scripted(overrun.setting, name: "p")], daemon => {
    Exec.register("scripted", Script {
      steps: [:read_until("\n"), :stdout(overrun.output), :sleep(1h)],
      ignores_signals: true,
    })

    why = "wrote more than it was asked for (check \"answers\" in the config: {overrun.advice})"
    for _ in 0..2 { expect look_up("p run") == refusal("p: the helper {why}") }
    expect look_up("p run")
      == refusal("p: the helper keeps crashing, and is resting for another 30s. Last time it {why}")
    expect run_command("status").stdout.contains("  it {why}\n")

    wait(6s)
    expect run_command("status").stdout.contains("because it {why}; keeps crashing")
    expect log_of(daemon).last_items(3) == [
      "p: stopping, because it {why}",
      "p: killed, because it {why}",
      "p: the helper keeps crashing, and is resting for another 25s. Last time it {why}",
    ]
  })
}
