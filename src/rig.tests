// Runs the real daemon, clients and pretend dictionaries together on a simulated machine.
import server/scenarios {
  CommandResult, HostProcess, becomes_true, run_command, start_command, write_file,
}
import ./main as program

// A dictionary for the config. `habits` are the pretend dictionary's options, and `more` is JSON.
pub fn dictionary(name: Str, habits: Str = "", more: Str = "") -> Text {
  words = "oncall pretend --language {name} {habits}".words().map(word => "\"{word}\"").join(", ")
  "\{\"name\": \"{name}\", \"command\": [{words}]{if more.is_empty() { "" } else { ", {more}" }}}"
}

pub fn with_daemon(dictionaries: [Text], scene: fn(HostProcess)) {
  config = "\{\"dictionaries\": [{dictionaries.join(", ")}]}"
  scenarios.run(
    program.main,
    autostart: false,
    settings: ["HOME=/home/ann", "XDG_RUNTIME_DIR=/run"],
    files: [("/home/ann/.config/oncall/config.json", config), ("/proc/meminfo", meminfo(8000))],
    other_programs: _ => program.main(),
    () => {
      daemon = start_command("serve")
      expect becomes_true(1s, () => daemon.stderr().contains("ready"))
      scene(daemon)
    },
  )
}

fn meminfo(megabytes: Int) -> Text { "MemAvailable: {megabytes * 1024} kB\n" }

pub fn set_available_megabytes(megabytes: Int) { write_file("/proc/meminfo", meminfo(megabytes)) }

pub fn look_up(arguments: Str) -> CommandResult { run_command("lookup {arguments}") }

pub fn start_lookup(arguments: Str) -> HostProcess { start_command("lookup {arguments}") }

pub fn result_of(client: HostProcess) -> CommandResult {
  exit_code = client.wait_for_exit(1h) else panic("the lookup was dropped")
  CommandResult { exit_code, stdout: client.stdout(), stderr: client.stderr() }
}

// What the client gives for a word that the pretend dictionary has answered.
pub fn answer(name: Str, word: Str) -> CommandResult {
  backward = word.bytes.reversed().utf8_lossy()
  CommandResult { stdout: "{name}: {backward}\n  (from \"{word}\")\n" }
}

pub fn refusal(message: Str) -> CommandResult {
  CommandResult { exit_code: 1, stderr: "oncall: {message}\n" }
}

// The daemon's log, without its first line.
pub fn log_of(daemon: HostProcess) -> List<Text> {
  daemon.stderr().lines()[1..].map(line => "{line}")
}
