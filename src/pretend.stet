// A pretend dictionary, which translates a word by spelling it backward. It has the bad habits of
// a real one, on request.
import cli
import io
import sockets
import tasks
import unix
import ./units { Memory }

pub data Options {
  language: Text = "Backwardish",        // what to call the language
  load_time: Duration = 2s,              // how long to take to start
  answer_time: Duration = 0s,            // how long to take over each answer
  exit_time: Duration = 0s,              // how long to linger after SIGTERM
  memory: Memory = Memory { bytes: 0 },  // how much memory to fill, such as 200M
  buffered: Bool,                        // hold answers back, unless writing to a terminal
  crash_on: Text?,                       // exit with code 70 when asked for this word
}

pub Options is cli.Cli {
  language as "--language NAME"
  memory as "--memory SIZE"
  crash_on as "--crash-on WORD"
}

// How much C's standard library holds back when it writes to a pipe.
const buffer_bytes = 4096

const crash_code: u8 = 70

fn entry(word: Str, language: Str) -> Text {
  var backward = ""
  for letter in word.char_list().reversed() { backward.push_char(letter) }
  "{language}: {backward}\n  (from \"{word}\")\n\n"
}

expect entry("Tür", "Elvish") == "Elvish: rüT\n  (from \"Tür\")\n\n"

fn answer_lookups(options: Options) -> u8 {
  holds_back = options.buffered and not Terminal.is_terminal(:output)
  var input = io.stdin(), unwritten = ""
  while input.read_line() is some(line) {
    word = line.utf8_lossy()
    if options.crash_on == word { return crash_code }
    if tasks.sleep(options.answer_time) is not :woke { return 0 }
    unwritten.add(entry(word, options.language))
    if not holds_back or unwritten.size >= buffer_bytes {
      io.write_stdout(replace(edit unwritten, ""))
    }
  }

  io.write_stdout(unwritten)
  0
}

pub fn run(options: Options) -> u8 {
  // The pages aren't zeros, so the system has to find real memory for them.
  pages = List.filled(options.memory.bytes, u8(1))
  (exit_code, signal) = sockets.until_signal([:term], forever, () => {
    if tasks.sleep(options.load_time) is not :woke { return 0 }
    answer_lookups(options) catch e {
      if tasks.is_canceled() { 0 } else { io.report(1, "oncall: {e}") }
    }
  })

  if signal is not none { _ = tasks.sleep(options.exit_time) }

  // Reading the pages here keeps them in memory until the end.
  if pages.has(0) { panic("nothing writes to the pages") }
  exit_code
}
