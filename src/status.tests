import server/scenarios { run_command, wait }
import ./rig { dictionary, look_up, set_available_megabytes, start_lookup, with_daemon }

test "the status says what each dictionary is doing, and why" with scenarios {
  dictionaries = [
    dictionary("de"),
    dictionary("es", "--load-time 1m"),
    dictionary("fi", "--answer-time 10s"),
    dictionary("fr", "", `"idle_limit": "1s"`),
    dictionary("it", "--exit-time 1h", `"idle_limit": "1s", "grace": "1m"`),
    dictionary("la", "--crash-on x"),
    dictionary("sv"),
  ]

  with_daemon(dictionaries, _ => {
    for arguments in ["fi a", "fr a", "it a", "la x x", "de Haus"] { _ = look_up(arguments) }
    for arguments in ["fi b", "es {"o".repeat(41)}", "es c"] {
      _ = start_lookup(arguments)
      wait(100ms)
    }

    expect run_command("status").stdout == """
      DICTIONARY  STATE          PID  MEMORY  WAITING  WHY
      de          idle       4000012      0M        0  woken 2s ago for "Haus"; last used 0s ago, and retires in 10m0s
      es          starting   4000015      0M        2  woken 0s ago for "oooooooooooooooooooooooooooooooooooooooo..."
      fi          answering  4000002      0M        1  woken 24s ago for "a"
      fr          asleep           -       -        0  went 9s ago, because it was idle for too long
      it          stopping   4000006      0M        0  it was idle for too long
      la          resting          -       -        0  went 2s ago, because it exited with code 70; keeps crashing, so rests for another 28s
      sv          asleep           -       -        0  not needed yet

      Helpers use 0M. The machine has 7.8G available, and should keep 512M free.

      """
  })
}

test "the status says when memory is short" with scenarios {
  with_daemon([dictionary("de")], _ => {
    set_available_megabytes(100)
    expect run_command("status").stdout.ends_with("Memory is short.\n")
  })
}
