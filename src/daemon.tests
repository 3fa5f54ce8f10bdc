// What the daemon does when its folder is changed under it.
import io
import server/scenarios { becomes_true, main_host, start_command, wait }
import ./rig { answer, dictionary, log_of, look_up, with_daemon }

const sockets_are_gone = "stopping, because its sockets are gone from /run/oncall"

// Does this to the daemon's machine, as another program might.
fn meddle(change: fn() fails io.Error) {
  main_host().run_function(() => change() catch e { panic("{e}") })
}

test "when the folder is removed the daemon stops, so the next one has the only copy"
    with scenarios {
  with_daemon([dictionary("de")], daemon => {
    expect look_up("de alt") == answer("de", "alt")
    meddle(() => io.remove_tree("/run/oncall"))
    expect daemon.wait_for_exit(5s) == 1
    expect log_of(daemon) == [
      "de: starting",
      sockets_are_gone,
      "de: stopping, because the daemon is shutting down",
      "de: gone, because the daemon is shutting down",
    ]

    meddle(() => { expect not io.exists("/run/oncall") })
    fresh = start_command("serve")
    expect becomes_true(1s, () => fresh.stderr().contains("ready"))
    expect look_up("de neu") == answer("de", "neu") and log_of(fresh) == ["de: starting"]
  })
}
