// A helper's first process exits, and what it leaves behind takes a while to stop.
import exec { Script, ScriptStep }
import server/scenarios { CommandResult, HostProcess, wait, write_file }
import ./rig {
  log_of, look_up, result_of, scripted, start_lookup, status_of, wake, waking, with_daemon,
}

with scenarios

const keys = `"answers": "line", "answer_limit": "2s"`

// The first copy answers one lookup at once, and then takes these steps. Later ones say "fresh".
fn with_used_copy(steps: [ScriptStep], scene: fn(HostProcess)) {
  with_daemon([scripted(keys)], daemon => {
    first: List<ScriptStep> = [:read_until("\n"), :stdout("first\n")]
    Exec.register_once("scripted", Script { steps: first + steps })
    Exec.register("scripted", Script { steps: [:read_until("\n"), :stdout("fresh\n"), :sleep(1h)] })
    expect look_up("de a") == entry("first")
    scene(daemon)
  })
}

// A simulated helper is one process. So this makes it look as a real one does when its first
// process has exited, and the rest of its script stands for what that left behind.
fn exit_first_process() {
  write_file("/proc/4000002/status", "State: Z (zombie)\nPPid: 1\nThreads: 1\n")
  Exec.killed_leftovers.answer_next(true)
}

fn entry(text: Str) -> CommandResult { CommandResult { stdout: "{text}\n" } }

fn expect_one_fresh_copy(daemon: HostProcess) {
  expect log_of(daemon) == ["de: starting", "de: gone, because it exited by itself", "de: starting"]
}

// What's left behind says something after this long, and stops three seconds later.
fn parting(after: Duration, words: Str = "saved\n") -> List<ScriptStep> {
  [:sleep(after), :stdout(words), :sleep(3s)]
}

test "whatever comes after the exit waits for one fresh copy, whenever the rest speaks" {
  with_used_copy(parting(each(20ms, 500ms, 1.5s), each("", "saved\n", "a\nb\n")), daemon => {
    exit_first_process()
    wait(each(0s, 50ms, 400ms, 2s))
    if each(false, true) { expect status_of("de").starts_with("stopping") }
    if each(false, true) {
      expect wake("de") == waking("de")
      wait(5s)
      expect status_of("de").contains("by request")
    }

    expect look_up("de b") == entry("fresh") and Exec.stdin_of(0) == "a\n"
    expect_one_fresh_copy(daemon)
  })
}

test "what's written over a second after the exit is no entry, even if the daemon was held up" {
  exit_time = each(20ms, 650ms, 1.95s)
  steps: List<ScriptStep> = [:read_until("\n"), :stdout(each("", "half"))]
  with_used_copy(steps + parting(exit_time + each(1.01s, 2.5s)), daemon => {
    client = start_lookup("de b")
    wait(exit_time)
    hold_up = each(0s, 1.2s, 3s, 1m)
    if hold_up > 0s { daemon.signal(:stop) }
    exit_first_process()
    wait(hold_up)
    daemon.signal(:cont)
    expect result_of(client) == entry("fresh")
    expect_one_fresh_copy(daemon)
  })
}

test "an answer from before the exit is delivered promptly, whatever is read with it" {
  answer_time = each(100ms, 1.5s)
  steps: List<ScriptStep> = [:read_until("\n"), :sleep(answer_time), :stdout("second\n")]
  with_used_copy(steps + parting(20ms, each("", "saved\n", "sav")), daemon => {
    client = start_lookup("de b")
    wait(answer_time - 50ms)
    daemon.signal(:stop)
    wait(60ms)
    exit_first_process()
    wait(each(0s, 600ms))
    daemon.signal(:cont)
    expect client.wait_for_exit(200ms) == 0 and result_of(client) == entry("second")
    expect look_up("de c") == entry("fresh")
    expect_one_fresh_copy(daemon)
  })
}

test "if nothing was left behind, all that was written counts, however late it's read" {
  output = each("second\n", "second\nthird\n")
  with_used_copy([:read_until("\n"), :sleep(1s), :stdout(output)], daemon => {
    client = start_lookup("de b")
    wait(900ms)
    daemon.signal(:stop)
    wait(each(200ms, 1m))
    daemon.signal(:cont)
    if output == "second\n" {
      expect result_of(client) == entry("second")
    } else {
      expect result_of(client).stderr.contains("wrote more than it was asked for")
    }

    expect Exec.calls.size == 1
  })
}
