expect read_question("cat") == :unfinished
expect read_question("cat\n") == :line(copy "cat".bytes)
expect read_question("cat\r\n") == :line(copy "cat".bytes)
expect read_question("cat\ndog\n") == :several_lines
expect read_question("cat\rdog\n") == :several_lines

test "a question may reach the limit, but not pass it" {
  longest = "a".repeat(max_question_bytes)
  expect read_question("{longest}\r\n") == :line(copy longest.bytes)
  expect read_question("{longest}a") == :too_long
}

expect Reply.answer(copy "gato\n".bytes).encode() == "ok 5\ngato\n"
expect Reply.error("two\nlines").encode() == "error two lines\n"
expect decode_reply("\nerror it broke\n") == :error("it broke")
expect decode_reply("hello\n") is none

test "an answer reads back, and no part of one is taken for the whole" (answer: List<u8>) {
  sent = Reply.answer(answer).encode()
  expect decode_reply(sent) == :answer(answer)
  for size in 0..sent.size { expect decode_reply(sent[..size]) is none }
}
