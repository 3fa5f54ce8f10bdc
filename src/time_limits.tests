// A helper is retired when it has been idle for too long, and given up on when it's late.
import sim
import server/scenarios { wait }
import ./rig { answer, dictionary, log_of, look_up, refusal, result_of, start_lookup, with_daemon }

test "lookups during a slow shutdown are answered by one fresh copy" with scenarios {
  with_daemon([dictionary("de", "--exit-time 3s")], daemon => {
    expect look_up("de alt") == answer("de", "alt")
    wait(10m + 1s)
    clients = ["neu", "frisch"].map(word => (word, start_lookup("de {word}")))
    for (word, client) in clients { expect result_of(client) == answer("de", word) }
    expect log_of(daemon) == [
      "de: starting",
      "de: stopping, because it was idle for too long",
      "de: gone, because it was idle for too long",
      "de: starting",
    ]
  })
}

test "a helper that ignores SIGTERM is killed after its grace period" with scenarios {
  with_daemon(
    [dictionary("de", "--exit-time 1h", `"idle_limit": "1m", "grace": "20s"`)],
    daemon => {
      _ = look_up("de alt")
      wait(79s)
      expect Exec.signals == [:term, :cont]  // SIGCONT lets a stopped helper see the SIGTERM.
      wait(2s)
      expect log_of(daemon).last() == "de: killed, because it was idle for too long"
    },
  )
}

test "a helper that never answers is given up on" with scenarios {
  with_daemon([dictionary("de", "--buffered")], _ => {
    expect result_of(start_lookup("de a")) == refusal("de: the helper didn't answer in time")
  })
}

test "time limits are kept exactly, and not only when memory is next checked" with scenarios {
  sim.set_max_delay(0ms)  // Or the daemon's own calls would take time, which isn't the helper's.
  with_daemon(
    [
      dictionary("de", "", `"answer_limit": "300ms"`),
      dictionary("fr", "--load-time 0s", `"idle_limit": "300ms"`),
    ],
    daemon => {
      client = start_lookup("de a")
      expect client.wait_for_exit(290ms) is none and client.wait_for_exit(20ms) == 1

      _ = look_up("fr a")
      wait(290ms)
      expect log_of(daemon).last() == "fr: starting"
      wait(20ms)
      expect log_of(daemon).last() == "fr: gone, because it was idle for too long"
    },
  )
}
