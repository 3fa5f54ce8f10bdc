// All that the daemon keeps about one dictionary.
import exec
import system
import ./answers
import ./config { Dictionary }
import ./desk { Desk, Reason }
import ./helper
import ./messages

pub data Waking { time: MonotonicTime, question: List<u8>, pid: Int }

// The last time that a copy came or went.
pub type News = nothing | woke(Waking) | went(MonotonicTime, Reason)

pub data Station {
  dictionary: Dictionary,
  desk: Desk,
  reader: answers.Reader,
  latest: News = :nothing,
  used_bytes: Int = 0,
  loaded_bytes: Int = 0,  // What a copy last used once it had loaded.
}

pub fn Station.new(dictionary: Dictionary) -> Station {
  Station { dictionary, desk: Desk.new(dictionary.policy()), reader: dictionary.new_reader() }
}

pub fn Station.log(self, message: Str) {
  Log.line("{system.unquoted_line("{@dictionary.name}: {message}")}")
}

pub fn Station.note_start(edit self, pid: Int, now: MonotonicTime) {
  @latest = :woke(Waking { time: now, question: @desk.waiting[0].question, pid })
  @log("starting")
}

pub fn Station.note_exit(edit self, result: exec.RunResult, now: MonotonicTime) {
  // Half an answer from this copy mustn't become the start of the next one's.
  @reader = @dictionary.new_reader()
  reason = @desk.exited(helper.ending(result), now)
  @latest = :went(now, reason)
  @log(
    "{if helper.was_forced(result) { "killed" } else { "gone" }}, because {messages.reason(reason)}"
  )
  if @desk.rest(now) is some(rest) { @log(messages.refusal(rest)) }
}
