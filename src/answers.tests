fn progress(framing: Framing, output: Str, greeting_lines: Size = 0) -> Progress {
  var reader = Reader.new(framing, greeting_lines)
  reader.feed(output)
}

fn finished(answer: Str) -> Progress { :finished(copy answer.bytes) }

expect progress(:paragraph, "a\nb\n\n") == finished("a\nb\n")
expect progress(:paragraph, "a\r\n\r\n") == finished("a\r\n")
expect progress(:paragraph, "\n") == finished("")
expect progress(:paragraph, "a\n \n") == :unfinished
expect progress(:paragraph, "a\n\nb") == :overran
expect progress(:line, "a") == :unfinished
expect progress(:line, "\n") == finished("\n")
expect progress(:line, "a\nb\n") == :overran
expect progress(:until("."), "a\n\n..\n.\n") == finished("a\n\n..\n")
expect progress(:paragraph, "Welcome\n\na\n\n", greeting_lines: 2) == finished("a\n")

test "an answer may reach the limit, but not pass it" {
  longest = "a".repeat(max_answer_bytes - 1) + "\n"
  expect progress(:paragraph, "{longest}\n") == finished(longest)
  expect progress(:paragraph, "a{longest}\n") == :too_long
  expect progress(:line, "a".repeat(max_answer_bytes + 1)) == :too_long
}

table Line | text: Str {
  empty    | "\n"
  word     | "cat\n"
  near_end | "END.\n"
  windows  | "dog\r\n"
}

test "answers come out whole, however the output is cut up" (entries: List<List<Line>>, cut: u8) {
  var reader = Reader.new(:until("END"), 0)
  for entry in entries {
    answer = entry.map(line => line.text).join("")
    output = "{answer}END\n"
    var seen = List<Progress>()
    for chunk in output.bytes.chunks(Int(cut) + 1) { seen.push(reader.feed(chunk)) }
    expect seen.pop() == finished(answer) and seen.all(earlier => earlier is :unfinished)
  }
}

table Style | framing: Framing | markers: List<Text> {
  paragraph | :paragraph       | ["\n", "\r\n"]
  line      | :line            | []
  dot       | :until(".")      | [".\n", ".\r\n"]
}

table Piece | text: Str {
  newline   | "\n"
  carriage  | "\r"
  dot       | "."
  letter    | "a"
}

// A plain version of the reader, which is given all the output since the last answer at once.
fn plain_progress(output: Str, style: Style, greeting_lines: Int) -> Progress {
  parts = output.split('\n').list()
  var answer = ""
  for at in greeting_lines..parts.size - 1 {
    line = "{parts[at]}\n"
    if not style.markers.has(line) { answer.add(line) }
    if style is :line or style.markers.has(line) {
      return if parts[at + 1..] == [""] { finished(answer) } else { :overran }
    }
  }

  :unfinished
}

type Greeting = Int where 0 <= it <= 2

test "the reader agrees with a plain version that starts afresh after each answer" (
  chunks: List<List<Piece>>,
  style: Style,
  greeting: Greeting,
) {
  var reader = Reader.new(style.framing, greeting), output = "", to_skip: Int = greeting
  for pieces in chunks {
    chunk = pieces.first_items(3).map(piece => piece.text).join("")
    output.add(chunk)
    expected = plain_progress(output, style, to_skip)
    expect reader.feed(chunk) == expected
    if expected is :overran { reader = Reader.new(style.framing, 0) }
    if expected is not :unfinished {
      output = ""
      to_skip = 0
    }
  }
}

test "wherever the question comes in the greeting, the answer is the same" {
  greeting = "Welcome\r\n\nready\n"
  output = "{greeting}a\n\n"
  asked_at = each(0..=output.size)
  var reader = Reader.new(:paragraph, 3), is_greeting = true
  for chunk in output.bytes[..asked_at].chunks(each(1, 3, 99)) {
    if not reader.skip_greeting(chunk) { is_greeting = false }
  }

  expect is_greeting == (asked_at <= greeting.size)
  if is_greeting { expect reader.feed(output[asked_at..]) == finished("a\n") }
}

test "a greeting that never ends its line doesn't fill the memory" {
  var reader = Reader.new(:line, 1)
  expect reader.skip_greeting("a".repeat(max_answer_bytes)) and not reader.skip_greeting("a")
}
