// Acts out a generated day of lookups, wakes and hang-ups, and keeps track of what may come of it.
import server/scenarios { CommandResult, start_command, wait }
import ./rig { Call, Pause, answer, refusal, start_call }

// Each dictionary has to be run with `--crash-on poison`.
pub type Happening<Name> = look_up(Name) | poison(Name) | wake(Name) | hang_up(u8) | pause(Pause)

pub const longest_day = 14

pub type Day<Name> = List<Happening<Name>> where it.size <= longest_day

pub data Diary {
  calls: List<Call> = [],  // Those that are still on the line, or have had their reply.
  poisoned: Set<Text> = Set(),
  hung_up_on: Set<Text> = Set(),
  words_asked: Int = 0,
}

pub fn Diary.act_out<Name>(edit self, happening: Happening<Name>, name_of: fn(Name) -> Text) {
  match happening {
    :look_up(name) => {
      @words_asked += 1
      @calls.push(start_call(name_of(name), "secret{@words_asked}"))
    }
    :poison(name) => {
      @poisoned.add(name_of(name))
      @calls.push(start_call(name_of(name), "poison"))
    }
    :wake(name) => _ = start_command("wake {name_of(name)}")
    :hang_up(which) => if not @calls.is_empty() {
      call = @calls.remove(Int(which) % @calls.size)
      @hung_up_on.add(call.name)
      call.client.signal(:kill)
    }
    :pause(pause) => wait(pause.time)
  }
}

// Whether this is the call's own answer, or an error that the day gave cause for.
pub fn Diary.explains(self, call: Call, result: CommandResult) -> Bool {
  usual = if call.word == "poison" {
    refusal("{call.name}: the helper exited with code 70")
  } else {
    answer(call.name, call.word)
  }

  is_resting = result is CommandResult { exit_code: 1, stdout: "", .. }
    and result.stderr.starts_with("oncall: {call.name}: the helper keeps crashing")
  result == usual or (is_resting and @poisoned.has(call.name))
}
