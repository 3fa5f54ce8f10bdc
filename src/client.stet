// The commands that call the daemon.
import error
import io
import net
import system
import ./folder
import ./wire { Reply }

// Prints each word's answer, or with no words, the answer to each line of standard input. It goes
// on after a lookup that's refused, and returns whether all were answered.
pub fn look_up(sockets: Path, dictionary: Str, words: [Text]) -> Bool {
  // The daemon takes a question as soon as it has read a newline, so none may come before the end.
  claim before call(_, request) { request.find('\n') == request.size - 1 }

  socket = folder.dictionary_socket(sockets, dictionary)
  var refused = 0
  for word in words {
    if not print(ask(socket, system.raw_name_bytes(word))) { refused += 1 }
  }

  if words.is_empty() {
    io.each_stdin_line(line => if not print(ask(socket, line)) { refused += 1 })
  }

  refused == 0
}

fn ask(socket: Path, word: [u8]) -> Reply {
  if word.has('\n') { return :error(wire.not_one_line) }
  call(socket, concat([word, "\n"]))
}

// Prints the daemon's report, and returns whether it gave one.
pub fn show_status(sockets: Path) -> Bool { print(call(folder.status_socket(sockets), "")) }

// Returns whether the dictionary is now awake, or on its way.
pub fn wake(sockets: Path, dictionary: Str) -> Bool {
  reply = ask(folder.wake_socket(sockets), dictionary)
  if reply == :error(wire.no_such_dictionary) {
    fail error.other("there's no dictionary named {dictionary}")
  }

  print(reply)
}

// Returns whether the reply was an answer.
fn print(reply: Reply) -> Bool {
  match reply {
    :answer(bytes) => io.write_stdout(bytes)
    :error(message) => io.print_error("oncall: {message}")
  }

  reply is :answer(_)
}

fn call(socket: Path, request: [u8]) -> Reply {
  // Nothing is sent to a daemon that runs as another user, and nothing that it says is believed.
  claim before net.Conn.add(peer, _) { last folder.is_same_user(peer) returned true }
  claim before net.Conn.next(peer) { last folder.is_same_user(peer) returned true }
  claim never uses network except [net.connect_at, folder.is_same_user, net.Conn.add, net.Conn.next]

  connection = net.connect_at(socket) catch e {
    fail error.other("can't reach the daemon. Is it running, with a socket of this name? {e}")
  }

  if not folder.is_same_user(connection) {
    fail error.other("{socket.display()} is served by another user")
  }

  connection.add(request)
  var received = List<u8>()
  while connection.next() is some(chunk) { received.extend(chunk) }
  wire.decode_reply(received) else fail error.other("the daemon went away before it replied")
}
