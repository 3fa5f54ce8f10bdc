// Finds where each answer ends in a helper's output, which arrives in chunks of any size.
import json { Json }

// A helper that never ends its answer mustn't fill the memory that the daemon is there to save.
pub const max_answer_bytes = 16 << 20

pub type Framing =
  | paragraph    // An empty line ends each answer.
  | line         // Each answer is one line.
  | until(Text)  // A line with just this text ends each answer.

pub Framing is Json

pub type Progress =
  | unfinished
  | finished(List<u8>)
  | overran  // More came after the end, so that may not have been the real end.
  | too_long

// Reads the output of one copy of a helper. After :overran or :too_long, that copy is out of step.
pub type Reader {
  framing: Framing,
  greeting_lines: Size,  // How many lines are still to be skipped before the first answer.
  answer: List<u8> = [],
  line: List<u8> = [],
}
  claim @greeting_lines == 0 or @answer.is_empty()

// The output that has been fed, and is neither passed on nor part of the greeting.
pub spec fn Reader.held(self) -> [u8] {
  if @greeting_lines > 0 { [] } else { @answer + @line }
}

// Whether this is what comes after an answer to end it.
spec fn is_ending(ending: [u8], framing: Framing) -> Bool {
  match framing {
    :paragraph => ending == ['\n'] or ending == ['\r', '\n']
    :line => ending.is_empty()
    :until(marker) => ending == marker.bytes + ['\n'] or ending == marker.bytes + ['\r', '\n']
  }
}

pub fn Reader.new(framing: Framing, greeting_lines: Size) -> Reader {
  claim result.held().is_empty()

  Reader { framing, greeting_lines }
}

pub fn Reader.feed(edit self, chunk: [u8]) -> Progress {
  // Nothing of one answer is kept for the next.
  claim if result is :finished(_) { @held().is_empty() and @greeting_lines == 0 }

  // Once the greeting is over, an answer and its ending are exactly what was fed since the last.
  spec output = (old @held()) + chunk
  claim if old @greeting_lines == 0 {
    match result {
      :finished(answer) => answer.size <= output.size
        and output[..answer.size] == answer
        and is_ending(output[answer.size..], @framing)
      :unfinished => @held() == output
      :overran | :too_long => true
    }
  }

  var rest = chunk
  while rest.find('\n') is some(end) {
    invariant if old @greeting_lines == 0 {
      @greeting_lines == 0 and @answer + @line + rest == output
    }

    @line.extend(rest[..end + 1])
    rest = rest[end + 1..]
    is_last = @end_line()
    if @answer.size > max_answer_bytes { return :too_long }
    if is_last {
      return if rest.is_empty() { :finished(replace(edit @answer, [])) } else { :overran }
    }
  }

  @line.extend(rest)
  if @line.size > max_answer_bytes { :too_long } else { :unfinished }
}

// Takes output that came before the first question, and returns whether it was all greeting.
pub fn Reader.skip_greeting(edit self, chunk: [u8]) -> Bool {
  // None of it becomes part of an answer.
  claim @held() == old @held()

  var rest = chunk
  while @greeting_lines > 0 and rest.find('\n') is some(end) {
    rest = rest[end + 1..]
    @line.clear()
    @greeting_lines -= 1
  }

  if @greeting_lines == 0 { return rest.is_empty() }
  @line.extend(rest)
  @line.size <= max_answer_bytes
}

// Takes the line that has just been completed, and returns whether it ends the answer.
fn Reader.end_line(edit self) -> Bool {
  line = replace(edit @line, [])
  if @greeting_lines > 0 {
    @greeting_lines -= 1
    return false
  }

  text = line.strip_suffix("\r\n") else line[..line.size - 1]
  is_marker = match @framing {
    :paragraph => text.is_empty()
    :until(marker) => text == marker.bytes
    :line => false
  }

  if not is_marker { @answer.extend(line) }
  is_marker or @framing is :line
}
