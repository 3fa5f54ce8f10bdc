// The daemon is told to stop by a signal.
import net
import unix
import server/scenarios { main_host, wait }
import ./rig {
  connect, dictionary, log_of, look_up, read_to_end, refusal, result_of, start_lookup, with_daemon,
}

test "SIGTERM tells the callers, stops the helpers and ends the daemon" with scenarios {
  with_daemon([dictionary("de", "--load-time 1m")], daemon => {
    client = start_lookup("de a")
    wait(1s)
    daemon.signal(:term)
    expect result_of(client) == refusal("de: the daemon is shutting down")
    expect daemon.wait_for_exit(1s) == 0
    expect log_of(daemon).last() == "de: gone, because the daemon is shutting down"
    expect look_up("de a").exit_code == 2
  })
}

test "any of the signals, even twice, tells a caller who's still asking, and gives helpers their time"
    with scenarios {
  with_daemon([dictionary("de", "--exit-time 3s")], daemon => {
    _ = look_up("de a")
    signal = each(unix.SignalKind.int, :term, :hup)
    received = main_host().run_function(() => {
      connection = connect("/run/oncall/de.sock")
      expect Net.write(connection, "unfinis") is :sent
      for _ in 0..2 {
        wait(1s)
        daemon.signal(signal)
      }

      read_to_end(connection)
    })

    expect received == "error the daemon is shutting down\n".bytes
    expect daemon.wait_for_exit(3s) == 0
    expect log_of(daemon).last() == "de: gone, because the daemon is shutting down"
  })
}
