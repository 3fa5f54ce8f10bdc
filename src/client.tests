import server/scenarios { CommandResult, run_command, wait }
import ./rig { dictionary, log_of, make_next_peer_a_stranger, refusal, with_daemon }

test "the client tells nothing to a daemon that isn't known to be this user's" with scenarios {
  with_daemon([dictionary("de")], daemon => {
    (arguments, socket) = each(
      ("lookup de a", "de.sock"),
      ("lookup de", "de.sock"),
      ("status", "status"),
      ("wake de", "wake"),
    )
    make_next_peer_a_stranger()
    expect run_command(arguments, input: "a\n") == CommandResult {
      exit_code: 2,
      stderr: "oncall: \"/run/oncall/{socket}\" is served by another user\n",
    }

    wait(1s)
    expect log_of(daemon) == []
  })
}

test "two lines are refused, even if the daemon would read the first by itself" with scenarios {
  with_daemon([dictionary("de")], _ => {
    first = "x".repeat(each(1, 4095, 65535))
    expect run_command("lookup de '{first}\nmore'") == refusal("a lookup has to be one line")
  })
}
