// Nobody else can use the dictionaries. callers.tests and folder.tests try those modules' own
// checks.
import server/scenarios { CommandResult, main_host, run_command, wait }
import ./rig {
  connect, dictionary, log_of, look_up, make_next_peer_a_stranger, read_to_end, with_daemon,
}

test "the client tells nothing to a daemon that isn't known to be this user's" with scenarios {
  with_daemon([dictionary("de")], daemon => {
    (arguments, socket) = each(
      ("lookup de a", "de.sock"),
      ("lookup de", "de.sock"),
      ("status", "status"),
      ("wake de", "wake"),
    )
    make_next_peer_a_stranger()
    expect run_command(arguments, input: "a\n") == CommandResult {
      exit_code: 2,
      stderr: "oncall: \"/run/oncall/{socket}\" is served by another user\n",
    }

    wait(1s)
    expect log_of(daemon) == []
  })
}

test "another user is sent the same refusal, whatever has been looked up" with scenarios {
  with_daemon([dictionary("de")], _ => {
    if each(false, true) { expect look_up("de Geheimnis").exit_code == 0 }
    make_next_peer_a_stranger()
    socket = each("status", "wake", "de.sock")
    received = main_host().run_function(() => {
      connection = connect("/run/oncall/{socket}")
      expect Net.write(connection, "a\n") is :sent
      read_to_end(connection)
    })

    expect received == "error these dictionaries belong to another user\n".bytes
  })
}
