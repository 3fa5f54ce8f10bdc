import server/scenarios { run_command }
import ./rig { dictionary, refusal, with_daemon }

test "two lines are refused, even if the daemon would read the first by itself" with scenarios {
  with_daemon([dictionary("de")], _ => {
    first = "x".repeat(each(1, 4095, 65535))
    expect run_command("lookup de '{first}\nmore'") == refusal("a lookup has to be one line")
  })
}
