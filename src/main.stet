// oncall starts dictionary programs when they're needed, and retires them when they're idle.
import cli
import ./pretend

// Keeps big dictionaries on call.
data Options { command: Command }

type Command =
  | pretend(pretend.Options)  // be a slow-starting dictionary, for trying the daemon out

Options is cli.Cli { command as "COMMAND" }

fn main() -> u8 {
  options = cli.read<Options>("oncall") catch e { return cli.report(e) }
  match options.command {
    :pretend(habits) => pretend.run(habits)
  }
}
