// Starts and stops the command that the user configured, and says how it ended.
import children
import exec
import ./config { Dictionary }
import ./crashes { Fault }

pub fn start(dictionary: Dictionary) -> exec.StartResult {
  claim before exec.start(_, options) {
    options.group is :tree(_) and options.ends_group == :after(dictionary.grace.duration)
  }

  options = exec.Start {
    input: stream(dictionary),
    output: stream(dictionary),
    terminal_modes: if dictionary.terminal { raw_modes() } else { none },
    error: :inherit,
    // A tree has only ended once all its processes have. Otherwise the program behind a wrapper
    // script could still be running when the next copy starts.
    group: :tree(0s),
    // If the wrapper dies by itself, what it leaves behind is still asked before it's killed.
    ends_group: :after(dictionary.grace.duration),
  }

  exec.start(exec.any_program(dictionary.command[0], dictionary.command[1..]), options)
}

fn stream(dictionary: Dictionary) -> exec.Stdio {
  if dictionary.terminal { :terminal } else { :pipe }
}

// The terminal has to pass bytes through as a pipe does. Otherwise it would echo each question into
// its answer, cut long ones short, and turn a Ctrl-C in one into a signal.
fn raw_modes() -> exec.TerminalModes {
  var modes = exec.TerminalModes {}
  modes.set([:echo, :icanon, :isig, :iexten, :icrnl, :ixon, :opost], false)
  modes
}

// Sends SIGTERM now, and has whatever is left killed after the grace period. `Children.stop` won't
// do, since it skips the asking for a helper that hasn't read all of its question.
pub fn stop(edit helpers: children.Children<Int>, key: Int, grace: Duration) {
  // It's asked first, and isn't killed here. The time limit is set whether or not the asking
  // worked.
  claim before Exec.signal(_, kind, is_for_group) { kind is :term | :cont and is_for_group }
  claim before children.Children<Int>.set_time_limit(_, limited, time) {
    limited == key and time == grace and Exec.signal(kind: :term) called
  }

  claim if (old helpers).child(key) is not none { children.Children<Int>.set_time_limit called }

  child = helpers.child(key) else return

  // SIGCONT lets a suspended helper see the SIGTERM. If either fails, the kill still comes.
  _ = Exec.signal(child, :term, true)
  _ = Exec.signal(child, :cont, true)
  helpers.set_time_limit(key, grace)
}

pub fn was_forced(result: exec.RunResult) -> Bool { result.status is :timed_out }

pub fn ending(result: exec.RunResult) -> Fault {
  match result.status {
    :exited(code) => :exited(code)
    :killed(signal) => :killed(signal)
    :not_runnable => :cannot_start("it isn't a program")
    :failed(cause) => :cannot_start("{cause}")
    :needs_terminal => :needs_terminal
    :timed_out => :killed(9)
    :canceled | :too_large => panic("nothing cancels a helper or limits its output")
  }
}
