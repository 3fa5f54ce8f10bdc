// A copy's other processes may outlive its first, and write to the same pipe or terminal. Output
// doesn't say who wrote it or when, so this keeps what's read after the exit until that's judged.
import ./answers { max_answer_bytes }

// What's written later than this after the exit is never an entry.
const last_word_time = 1s

// Linux lets a user's pipe hold half of this. So any more was written after the exit, and mustn't
// be held against the helper as too long an answer.
const most_unread_bytes = 2 << 20

pub type HeldOutput {
  pub readonly timely: List<u8> = [],
  late: List<u8> = [],
  read_bytes: Int = 0,  // Since the exit.
}

pub fn HeldOutput.new() -> HeldOutput { HeldOutput {} }

// Takes output that had been read by `now`. The first process exited some time after
// `seen_running`.
pub fn HeldOutput.hold(edit self, bytes: [u8], seen_running: MonotonicTime, now: MonotonicTime) {
  claim @timely == old @timely or (@timely == old @timely + bytes and now <= seen_running + 1s)

  // That's already more than an answer, so no more of it could be an entry.
  if @timely.size + @late.size > max_answer_bytes { return }
  @read_bytes += bytes.size
  is_timely = now <= seen_running + last_word_time and @read_bytes <= most_unread_bytes
  if is_timely { @timely.extend(bytes) } else { @late.extend(bytes) }
}

pub fn HeldOutput.take_timely(edit self) -> List<u8> {
  claim result == old @timely

  replace(edit @timely, [])
}

pub fn HeldOutput.take_all(edit self) -> List<u8> { @take_timely() + replace(edit @late, []) }
