// Waking a dictionary before it's needed.
import exec { Script }
import server/scenarios { CommandResult, run_command, start_command, wait }
import ./rig {
  answer, dictionary, log_of, look_up, refusal, result_of, scripted, start_lookup, status_of, wake,
  waking, with_daemon,
}

fn already_awake() -> CommandResult { CommandResult { stdout: "de: already awake\n" } }

test "a woken helper loads at once, and then answers without delay" with scenarios {
  with_daemon([dictionary("fr"), dictionary("de")], daemon => {
    client = start_command("wake de")
    expect client.wait_for_exit(100ms) == 0 and result_of(client) == waking("de")
    wait(3s)
    expect status_of("de")
      == "idle 4000002 0M 0 woken 3s ago by request; last used 3s ago, and retires in 9m57s"

    lookup = start_lookup("de Haus")
    expect lookup.wait_for_exit(100ms) == 0 and result_of(lookup) == answer("de", "Haus")
    expect status_of("de").starts_with("idle 4000002 0M 0 woken 3s ago by request; last used 0s")
    expect log_of(daemon) == ["de: starting"]
  })
}

test "a lookup waits for a woken helper to load, with its own answer_limit" with scenarios {
  with_daemon([dictionary("de", "", each("", `"answer_limit": "1500ms"`))], daemon => {
    expect wake("de") == waking("de")
    wait(1s)
    client = start_lookup("de Haus")
    expect client.wait_for_exit(900ms) is none and client.wait_for_exit(200ms) == 0
    expect result_of(client) == answer("de", "Haus") and log_of(daemon) == ["de: starting"]
  })
}

test "a woken helper that's never used retires after its idle_limit" with scenarios {
  with_daemon([dictionary("de", "", `"idle_limit": "4s", "answer_limit": "1s"`)], _ => {
    expect wake("de") == waking("de")
    wait(3.9s)
    expect Exec.signals == []
    wait(200ms)
    expect Exec.signals.first() == :term
    expect status_of("de") == "asleep - - 0 went 0s ago, because it was idle for too long"
  })
}

test "waking an idle helper begins its idle time again" with scenarios {
  with_daemon([dictionary("de", "", `"idle_limit": "4s"`)], _ => {
    _ = look_up("de Haus")
    wait(3s)
    expect wake("de") == already_awake()
    wait(3.9s)
    expect status_of("de").starts_with(`idle 4000002 0M 0 woken 8s ago for "Haus"`)
    wait(200ms)
    expect status_of("de").starts_with("asleep") and Exec.calls.size == 1
  })
}

test "a helper that's loading or answering is already awake" with scenarios {
  with_daemon([dictionary("de", "--answer-time 2s")], daemon => {
    client = start_lookup("de Haus")
    wait(each(1s, 3s))
    expect wake("de") == already_awake()
    expect result_of(client) == answer("de", "Haus") and log_of(daemon) == ["de: starting"]
  })
}

test "a woken copy that exits isn't started again, and three such earn a rest" with scenarios {
  with_daemon([scripted()], daemon => {
    Exec.register("scripted", Script { steps: [:sleep(1s)], code: 3 })
    for round in 1..=3 {
      expect wake("de") == waking("de")
      wait(3s)
      expect log_of(daemon).count(line => line == "de: starting") == round
      if round < 3 {
        expect status_of("de").starts_with("asleep")
        expect status_of("de").ends_with("because it exited with code 3")
      }
    }

    wait(500ms)
    expect wake("de") == refusal(
      "de: the helper keeps crashing, and is resting for another 28s. Last time it exited with code 3"
    )
    wait(1m)
    expect Exec.calls.size == 3
  })
}

test "wakes for a helper that's stopping get one fresh copy, unless the daemon shuts down"
    with scenarios {
  with_daemon([dictionary("de", "--exit-time 3s")], daemon => {
    _ = look_up("de alt")
    wait(10m + 1s)
    for client in List.filled_by(3, _ => start_command("wake de")) {
      expect client.wait_for_exit(100ms) == 0 and result_of(client) == waking("de")
    }

    if each(false, true) {
      daemon.signal(:term)
      expect daemon.wait_for_exit(3s) == 0 and Exec.calls.size == 1
    } else {
      wait(3s)
      expect log_of(daemon)[2..] == ["de: gone, because it was idle for too long", "de: starting"]
      expect status_of("de").contains("by request")
    }
  })
}

test "a wake needs a daemon and one of its names, and no word is taken for one" with scenarios {
  with_daemon([dictionary("de"), dictionary("wake")], daemon => {
    for arguments in ["wake nope", "wake d", "wake", "wake de de", "wake de --sockets /elsewhere"] {
      result = run_command(arguments)
      expect result.exit_code == 2 and result.stdout == "" and result.stderr != ""
    }

    expect wake("nope").stderr == "oncall: there's no dictionary named nope\n"
    expect log_of(daemon) == []
    expect look_up("de wake") == answer("de", "wake") and look_up("wake de") == answer("wake", "de")
    daemon.signal(:term)
    expect daemon.wait_for_exit(1s) == 0
    expect wake("de") is CommandResult { exit_code: 2, stdout: "", .. }
  })
}

test "a greeting is skipped, whether it comes before the lookup, after it or around it"
    with scenarios {
  with_daemon([scripted(`"greeting_lines": 2`)], daemon => {
    Exec.register("scripted", Script {
      steps: [
        :sleep(2s),
        :stdout("Hello\nrea"),
        :sleep(2s),
        :stdout("dy\n"),
        :read_until("Haus\n"),
        :stdout("house\n\n"),
        :sleep(1h),
      ],
    })

    if each(true, false) { expect wake("de") == waking("de") }
    wait(each(1s, 3s, 5s))
    expect look_up("de Haus") == CommandResult { stdout: "house\n" }
    expect log_of(daemon) == ["de: starting"]
  })
}

test "a woken copy that writes past its greeting is stopped, at no cost to a lookup"
    with scenarios {
  with_daemon([scripted(each("", `"greeting_lines": 1`))], _ => {
    Exec.register("scripted", Script {
      steps: [:stdout("Hello\nready\n"), :read_until("\n"), :stdout("house\n\n")],
    })

    unwoken = look_up("de Haus")
    for _ in 0..4 {
      wait(1s)
      expect wake("de") == waking("de")
      wait(1s)
      expect status_of("de").ends_with(`asked for (check "greeting_lines" in the config)`)
    }

    expect unwoken.exit_code == 0 and look_up("de Haus") == unwoken
  })
}

test "a wake says so if the command can't be started, and works once it can" with scenarios {
  with_daemon([scripted()], _ => {
    Exec.register_once("scripted", Script { runnable: false })
    Exec.register("scripted", Script { steps: [:sleep(1h)] })
    expect wake("de") == refusal("de: the helper couldn't start (it isn't a program)")
    expect wake("de") == waking("de")
  })
}
