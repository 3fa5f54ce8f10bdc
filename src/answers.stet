// Finds where each answer ends in a helper's output, which arrives in chunks of any size.
import json { Json }

// A helper that never ends its answer mustn't fill the memory that the daemon is there to save.
pub const max_answer_bytes = 16 << 20

pub type Framing =
  | paragraph    // An empty line ends each answer.
  | line         // Each answer is one line.
  | until(Text)  // A line with just this text ends each answer.

pub Framing is Json

pub type Progress =
  | unfinished
  | finished(List<u8>)
  | overran  // More came after the end, so that may not have been the real end.
  | too_long

// Reads the output of one copy of a helper. After :overran or :too_long, that copy is out of step.
pub type Reader {
  framing: Framing,
  greeting_lines: Size,  // How many lines are still to be skipped before the first answer.
  answer: List<u8> = [],
  line: List<u8> = [],
}

pub fn Reader.new(framing: Framing, greeting_lines: Size) -> Reader {
  Reader { framing, greeting_lines }
}

pub fn Reader.feed(edit self, chunk: [u8]) -> Progress {
  var rest = chunk
  while rest.find('\n') is some(end) {
    @line.extend(rest[..end + 1])
    rest = rest[end + 1..]
    is_last = @end_line()
    if @answer.size > max_answer_bytes { return :too_long }
    if is_last {
      return if rest.is_empty() { :finished(replace(edit @answer, [])) } else { :overran }
    }
  }

  @line.extend(rest)
  if @line.size > max_answer_bytes { :too_long } else { :unfinished }
}

// Takes the line that has just been completed, and returns whether it ends the answer.
fn Reader.end_line(edit self) -> Bool {
  line = replace(edit @line, [])
  if @greeting_lines > 0 {
    @greeting_lines -= 1
    return false
  }

  text = line.strip_suffix("\r\n") else line[..line.size - 1]
  is_marker = match @framing {
    :paragraph => text.is_empty()
    :until(marker) => text == marker.bytes
    :line => false
  }

  if not is_marker { @answer.extend(line) }
  is_marker or @framing is :line
}
