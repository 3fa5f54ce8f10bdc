import server/scenarios { CommandResult, run_command, start_command, wait }
import ./main as program

const cat = "Backwardish: tac\n  (from \"cat\")\n\n"

fn on_a_machine(scene: fn()) { scenarios.run(program.main, autostart: false, scene) }

test "it answers once it has loaded" with scenarios {
  on_a_machine(() => {
    dictionary = start_command("pretend")
    dictionary.type_text("cat\n")
    wait(1s)
    expect dictionary.stdout() == ""
    wait(2s)
    expect dictionary.stdout() == cat
  })
}

test "a buffered one holds its answers until its input ends" with scenarios {
  on_a_machine(() => {
    dictionary = start_command("pretend --buffered")
    dictionary.type_text("cat\n")
    wait(1m)
    expect dictionary.stdout() == ""
    dictionary.close_input()
    expect dictionary.wait_for_exit(1s) == 0 and dictionary.stdout() == cat
  })
}

test "it crashes on request" with scenarios {
  on_a_machine(() => {
    expect run_command("pretend --crash-on dog", input: "cat\ndog\ncat\n")
      == CommandResult { exit_code: 70, stdout: cat }
  })
}

test "it lingers after SIGTERM on request" with scenarios {
  on_a_machine(() => {
    dictionary = start_command("pretend --exit-time 10s")
    wait(3s)
    dictionary.signal(:term)
    expect dictionary.wait_for_exit(9s) is none
    expect dictionary.wait_for_exit(2s) == 0
  })
}
