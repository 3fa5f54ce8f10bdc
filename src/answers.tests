fn progress(framing: Framing, output: Str, greeting_lines: Size = 0) -> Progress {
  var reader = Reader.new(framing, greeting_lines)
  reader.feed(output)
}

fn finished(answer: Str) -> Progress { :finished(copy answer.bytes) }

expect progress(:paragraph, "a\nb\n\n") == finished("a\nb\n")
expect progress(:paragraph, "a\r\n\r\n") == finished("a\r\n")
expect progress(:paragraph, "\n") == finished("")
expect progress(:paragraph, "a\n \n") == :unfinished
expect progress(:paragraph, "a\n\nb") == :overran
expect progress(:line, "a") == :unfinished
expect progress(:line, "\n") == finished("\n")
expect progress(:line, "a\nb\n") == :overran
expect progress(:until("."), "a\n\n..\n.\n") == finished("a\n\n..\n")
expect progress(:paragraph, "Welcome\n\na\n\n", greeting_lines: 2) == finished("a\n")

test "an answer may reach the limit, but not pass it" {
  longest = "a".repeat(max_answer_bytes - 1) + "\n"
  expect progress(:paragraph, "{longest}\n") == finished(longest)
  expect progress(:paragraph, "a{longest}\n") == :too_long
  expect progress(:line, "a".repeat(max_answer_bytes + 1)) == :too_long
}

table Line | text: Str {
  empty    | "\n"
  word     | "cat\n"
  near_end | "END.\n"
  windows  | "dog\r\n"
}

test "answers come out whole, however the output is cut up" (entries: List<List<Line>>, cut: u8) {
  var reader = Reader.new(:until("END"), 0)
  for entry in entries {
    answer = entry.map(line => line.text).join("")
    output = "{answer}END\n"
    var seen = List<Progress>()
    for chunk in output.bytes.chunks(Int(cut) + 1) { seen.push(reader.feed(chunk)) }
    expect seen.pop() == finished(answer) and seen.all(earlier => earlier is :unfinished)
  }
}
