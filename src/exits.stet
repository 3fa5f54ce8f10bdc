// A copy's other processes may outlive its first, and write to the same pipe or terminal. Output
// doesn't say who wrote it or when, so this keeps what's read after the exit until that's judged.
import ./answers { max_answer_bytes }

// What's written later than this after the exit is never an entry.
const last_word_time = 1s

// Well within that time, so that most of it is left for reading the end of an answer.
const look_interval = 100ms

// Linux lets a user's pipe hold half of this. So any more was written after the exit, and mustn't
// be held against the helper as too long an answer.
const most_unread_bytes = 2 << 20

pub type ExitWatch {
  pub readonly seen_running: MonotonicTime,  // The first process hadn't exited by then.
  pub readonly next_look: MonotonicTime,
  pub readonly timely: List<u8> = [],
  late: List<u8> = [],
  read_bytes: Int = 0,  // Since the exit.
}

pub fn ExitWatch.new(seen_running: MonotonicTime) -> ExitWatch {
  ExitWatch { seen_running, next_look: seen_running + look_interval }
}

pub fn ExitWatch.look_later(edit self, now: MonotonicTime) { @next_look = now + look_interval }

// Takes output that had been read by `now`.
pub fn ExitWatch.hold(edit self, bytes: [u8], now: MonotonicTime) {
  claim @timely == old @timely or (@timely == old @timely + bytes and now <= @seen_running + 1s)

  // That's already more than an answer, so no more of it could be an entry.
  if @timely.size + @late.size > max_answer_bytes { return }
  @read_bytes += bytes.size
  is_timely = now <= @seen_running + last_word_time and @read_bytes <= most_unread_bytes
  if is_timely { @timely.extend(bytes) } else { @late.extend(bytes) }
}

pub fn ExitWatch.take_timely(edit self) -> List<u8> {
  claim result == old @timely

  replace(edit @timely, [])
}

pub fn ExitWatch.take_all(edit self) -> List<u8> { @take_timely() + replace(edit @late, []) }
