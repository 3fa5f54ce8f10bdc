// Starts the command that the user configured, and says how it ended.
import exec
import ./config { Dictionary }
import ./crashes { Fault }

pub fn start(dictionary: Dictionary) -> exec.StartResult {
  options = exec.Start {
    input: stream(dictionary),
    output: stream(dictionary),
    terminal_modes: if dictionary.terminal { raw_modes() } else { none },
    error: :inherit,
    // A tree has only ended once all its processes have. Otherwise the program behind a wrapper
    // script could still be running when the next copy starts.
    group: :tree(0s),
  }

  exec.start(exec.any_program(dictionary.command[0], dictionary.command[1..]), options)
}

fn stream(dictionary: Dictionary) -> exec.Stdio {
  if dictionary.terminal { :terminal } else { :pipe }
}

// The terminal has to pass bytes through as a pipe does. Otherwise it would echo each question into
// its answer, cut long ones short, and turn a Ctrl-C in one into a signal.
fn raw_modes() -> exec.TerminalModes {
  var modes = exec.TerminalModes {}
  modes.set([:echo, :icanon, :isig, :iexten, :icrnl, :ixon, :opost], false)
  modes
}

pub fn ending(result: exec.RunResult) -> Fault {
  match result.status {
    :exited(code) => :exited(code)
    :killed(signal) => :killed(signal)
    :not_runnable => :cannot_start("it isn't a program")
    :failed(cause) => :cannot_start("{cause}")
    :needs_terminal => :needs_terminal
    :canceled => match result.stop_result {
      some(:exited(code)) => :exited(code)
      some(:killed(signal)) => :killed(signal)
      some(:gone | :timed_out) | none => :too_slow
    }
    :timed_out | :too_large => panic("a helper is started with no such limit")
  }
}
