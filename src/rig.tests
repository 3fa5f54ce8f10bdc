// Runs the real daemon, clients and pretend dictionaries together on a simulated machine.
import io
import net
import sockets
import unix
import server/scenarios {
  CommandResult, HostProcess, becomes_true, read_file, run_command, start_command, write_file,
}
import ./main as program

pub type Language = de | fr

// For generated tests. A helper that has been idle for a second may be retired.
pub table Pause  | time: Duration {
  no_time        | 0s
  brief          | 250ms
  until_retiring | 1.1s
  long           | 6s
}

// A pretend dictionary for the config. `habits` are its options, and `more` is JSON.
pub fn dictionary(name: Str, habits: Str = "", more: Str = "") -> Text {
  config_entry(name, "oncall pretend --language {name} {habits}", more)
}

// A dictionary for the config, whose helper is the `Script` that the test registers as "scripted".
pub fn scripted(more: Str = "", name: Str = "de") -> Text { config_entry(name, "scripted", more) }

fn config_entry(name: Str, command: Str, more: Str) -> Text {
  words = command.words().map(word => "\"{word}\"").join(", ")
  "\{\"name\": \"{name}\", \"command\": [{words}]{if more.is_empty() { "" } else { ", {more}" }}}"
}

pub fn with_daemon(dictionaries: [Text], scene: fn(HostProcess)) {
  with_config("", dictionaries, scene)
}

// `keys` is JSON for the top level of the config.
pub fn with_config(keys: Str, dictionaries: [Text], scene: fn(HostProcess)) {
  more = if keys.is_empty() { "" } else { "{keys}, " }
  config = "\{{more}\"dictionaries\": [{dictionaries.join(", ")}]}"
  scenarios.run(
    program.main,
    autostart: false,
    settings: ["HOME=/home/ann", "XDG_RUNTIME_DIR=/run"],
    files: [("/home/ann/.config/oncall/config.json", config), ("/proc/meminfo", meminfo(8000))],
    other_programs: _ => run_helper(),
    () => {
      daemon = start_command("serve")
      expect becomes_true(1s, () => daemon.stderr().contains("ready"))
      scene(daemon)
    },
  )
}

// The simulated machine has no /proc of its own, so each pretend dictionary writes its entry.
fn run_helper() -> u8 {
  {
    if io.exists("/sizes") {
      name = "{Env.args()[2]}"
      show_process(Process.pid(), Process.identity().parent, io.read_text("/sizes/{name}"))
    }
  } catch e {
    panic("{e}")
  }

  program.main()
}

fn show_process(pid: Int, parent: Int, size: Str) {
  io.make_folders("/proc/{pid}")
  io.save("/proc/{pid}/status", "PPid: {parent}\nVmRSS: {size}\n")
}

// Sets how much memory this dictionary's copies use, from the next one on.
pub fn set_megabytes(name: Str, megabytes: Int) {
  write_file("/sizes/{name}", "{megabytes * 1024} kB")
}

// Changes how much the copy that's running uses.
pub fn resize_helper(name: Str, megabytes: Int) {
  path = "/proc/{status_of(name).split(' ').get(1) else panic("it has a PID")}/status"
  (parent, _) = (read_file(path) else panic("it was given a size")).cut('\n')
  write_file(path, "{parent}\nVmRSS: {megabytes * 1024} kB\n")
}

// The dictionary's row in the status, without its name, and with one space between words.
pub fn status_of(name: Str) -> Text {
  report = run_command("status").stdout
  row = report.lines().first_where(line => line.starts_with("{name} ")) else panic("it has a row")
  row.words().list()[1..].join(" ")
}

fn meminfo(megabytes: Int) -> Text { "MemAvailable: {megabytes * 1024} kB\n" }

pub fn set_available_megabytes(megabytes: Int) { write_file("/proc/meminfo", meminfo(megabytes)) }

pub fn look_up(arguments: Str) -> CommandResult { run_command("lookup {arguments}") }

pub fn start_lookup(arguments: Str) -> HostProcess { start_command("lookup {arguments}") }

pub data Call { name: Text, word: Text, client: HostProcess }

pub fn start_call(name: Str, word: Str) -> Call {
  Call { name, word, client: start_lookup("{name} {word}") }
}

pub fn wake(name: Str) -> CommandResult { run_command("wake {name}") }

pub fn waking(name: Str) -> CommandResult { CommandResult { stdout: "{name}: waking\n" } }

pub fn result_of(client: HostProcess) -> CommandResult {
  exit_code = client.wait_for_exit(1h) else panic("the lookup was dropped")
  CommandResult { exit_code, stdout: client.stdout(), stderr: client.stderr() }
}

// What the client gives for a word that the pretend dictionary has answered.
pub fn answer(name: Str, word: Str) -> CommandResult {
  backward = word.bytes.reversed().utf8_lossy()
  CommandResult { stdout: "{name}: {backward}\n  (from \"{word}\")\n" }
}

pub fn refusal(message: Str) -> CommandResult {
  CommandResult { exit_code: 1, stderr: "oncall: {message}\n" }
}

// These two are for code that runs on the machine, and is a caller itself.
pub fn connect(socket: Path) -> net.Conn {
  net.connect_at(socket) catch e { panic("{e}") }
}

pub fn read_to_end(connection: net.Conn) -> List<u8> {
  var received = List<u8>()
  while Net.read(connection, edit received, 4096) is :ok(_) {}
  received
}

// The next time that the kernel is asked who's on a socket, it names another user or can't say.
pub fn make_next_peer_a_stranger() {
  stranger = sockets.Credentials { process: 77, user: Process.user() + 1, group: 0 }
  Sockets.peer_credentials.answer_next(each(:known(stranger), :unknown))
}

// The daemon's log, without its first line.
pub fn log_of(daemon: HostProcess) -> List<Text> {
  daemon.stderr().lines()[1..].map(line => "{line}")
}
