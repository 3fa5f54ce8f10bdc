// All that the daemon keeps about one dictionary.
import exec
import system
import ./answers
import ./config { Dictionary }
import ./desk { Desk }
import ./helper
import ./messages

pub data Station {
  dictionary: Dictionary,
  desk: Desk,
  reader: answers.Reader,
  used_bytes: Int = 0,
  loaded_bytes: Int = 0,  // What a copy last used once it had loaded.
}

pub fn Station.new(dictionary: Dictionary) -> Station {
  Station { dictionary, desk: Desk.new(dictionary.policy()), reader: dictionary.new_reader() }
}

pub fn Station.log(self, message: Str) {
  Log.line("{system.unquoted_line("{@dictionary.name}: {message}")}")
}

pub fn Station.note_exit(edit self, result: exec.RunResult, now: MonotonicTime) {
  // Half an answer from this copy mustn't become the start of the next one's.
  @reader = @dictionary.new_reader()
  reason = @desk.exited(helper.ending(result), now)
  was_forced = result.stop_result is some(:killed(9))
  @log("{if was_forced { "killed" } else { "gone" }}, because {messages.reason(reason)}")
  if @desk.rest(now) is some(rest) { @log(messages.refusal(rest)) }
}
