// A helper that keeps crashing earns a rest.
import server/scenarios { CommandResult, run_command, wait }
import ./rig { answer, dictionary, look_up, refusal, start_lookup, with_daemon }

test "a helper that keeps crashing rests, and then works again" with scenarios {
  with_daemon([dictionary("de", "--crash-on gift"), dictionary("fr")], _ => {
    expect look_up("de gift") == refusal("de: the helper exited with code 70")
    resting = refusal(
      "de: the helper keeps crashing, and is resting for another 30s. Last time it exited with code 70"
    )
    expect look_up("de gift") == resting and look_up("de brot") == resting
    expect Exec.calls.size == 3 and look_up("fr pain") == answer("fr", "pain")
    wait(30s)
    expect look_up("de brot") == answer("de", "brot")
  })
}

test "one word that crashes a helper, looked up twice, rests the whole dictionary" with scenarios {
  with_daemon([dictionary("de", "--load-time 100ms --crash-on gift")], _ => {
    crashed = refusal("de: the helper exited with code 70").stderr
    resting = refusal(
      "de: the helper keeps crashing, and is resting for another 30s. Last time it exited with code 70"
    ).stderr
    expect run_command("lookup de", input: "gift\nab\ngift\ncd\n") == CommandResult {
      exit_code: 1,
      stdout: answer("de", "ab").stdout,
      stderr: crashed + resting + resting,
    }
  })
}

test "a resting helper's callers are told at once, for as long as the config says" with scenarios {
  with_daemon([dictionary("de", "--crash-on gift", `"rest": "5m"`)], _ => {
    _ = look_up("de gift gift")
    wait(299s)
    expect start_lookup("de brot").wait_for_exit(10ms) == 1 and Exec.calls.size == 3
    wait(1s)
    expect look_up("de brot") == answer("de", "brot")
  })
}
