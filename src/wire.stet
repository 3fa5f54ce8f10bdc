// What goes over a dictionary's socket. A caller sends one line, and the daemon sends one reply:
//
//     ok SIZE\n, and then that many bytes
//     error MESSAGE\n
//
// Empty lines before the reply mean nothing. The wake socket works in the same way, and its line is
// a dictionary's name.

pub const max_question_bytes = 64 << 10

pub const not_one_line = "a lookup has to be one line"
pub const no_such_dictionary = "there's no such dictionary"

pub type Question = unfinished | line(List<u8>) | too_long | several_lines

// Reads all that a caller has sent so far.
pub fn read_question(sent: [u8]) -> Question {
  // Two lines would get two answers, and the second would go to the next caller.
  claim if result is :line(question) { not question.has('\n') and not question.has('\r') }

  (line, rest) = sent.cut('\n')
  question = line.strip_suffix("\r") else line
  if question.size > max_question_bytes { return :too_long }
  extra = rest else return :unfinished

  // Some programs take a carriage return for the end of a line.
  if not extra.is_empty() or question.has('\r') { return :several_lines }
  :line(copy question)
}

pub type Reply = answer(List<u8>) | error(Text)

pub fn Reply.encode(self) -> List<u8> {
  match self {
    :answer(bytes) => concat(["ok {bytes.size}\n", bytes])
    :error(message) => concat(["error ", message.replace("\n", " "), "\n"])
  }
}

// Reads all that the daemon sent. Returns none unless that's one whole reply.
pub fn decode_reply(sent: [u8]) -> Reply? {
  (header, some(body)) = sent[sent.skip(0, "\n")..].cut('\n') else return none
  if header.strip_prefix("error ") is some(message) { return :error(message.utf8_lossy()) }
  size = try (try header.strip_prefix("ok ")).parse_digits(10)
  if body.size == size { :answer(copy body) } else { none }
}
