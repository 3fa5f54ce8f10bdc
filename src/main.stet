// oncall starts dictionary programs when they're needed, and retires them when they're idle.
import cli
import io
import ./client
import ./config
import ./daemon
import ./folder
import ./pretend

// Each end of a socket has one way to the network, whose claims say who may be at the other end.
claim never uses network except [client.call, daemon.serve]

// Keeps big dictionaries on call.
data Options {
  sockets: cli.File?,  // the folder for the sockets ($XDG_RUNTIME_DIR/oncall by default)
  command: Command,
}

type Command =
  | serve(Serve)  // run the daemon
  // look up each word, or else each line of input
  | lookup(dictionary: config.Name, words: List<Text>)
  | wake(dictionary: config.Name)  // start a dictionary before it's needed
  | status                         // show what's awake, and why
  | pretend(pretend.Options)       // be a slow-starting dictionary, for trying the daemon out

data Serve {
  config: cli.File?,  // the list of dictionaries (~/.config/oncall/config.json by default)
}

Options is cli.Cli { sockets as "--sockets FOLDER", command as "COMMAND" }

fn run(options: Options) -> u8 {
  match options.command {
    :serve(serve) => match daemon.serve(config.load(serve.config), folder.find(options.sockets)) {
      :signaled => 0
      :lost_sockets => 1
    }
    :lookup(dictionary, words) => {
      if client.look_up(folder.find(options.sockets), dictionary, words) { 0 } else { 1 }
    }
    :wake(dictionary) => if client.wake(folder.find(options.sockets), dictionary) { 0 } else { 1 }
    :status => if client.show_status(folder.find(options.sockets)) { 0 } else { 1 }
    :pretend(habits) => pretend.run(habits)
  }
}

fn main() -> u8 {
  options = cli.read<Options>("oncall") catch e { return cli.report(e) }
  run(options) catch e { io.report(2, "oncall: {e}") }
}
