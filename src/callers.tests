import tasks
import server/scenarios { main_host }
import ./rig { connect, make_next_peer_a_stranger, read_to_end }

fn no_program() -> u8 { 0 }

// Runs the test on a simulated machine, listening for the dictionaries de and fr.
fn with_callers(steps: fn(edit Callers)) {
  scenarios.run(no_program, autostart: false, () => main_host().run_function(() => {
    _lock = folder.occupy("run") catch e { panic("{e}") }
    var callers = Callers.listen("run", ["de", "fr"]) catch e { panic("{e}") }
    steps(edit callers)
  }))
}

// Returns what happens in the next second.
fn Callers.events(edit self) -> List<Event> {
  var events = List<Event>()
  for _ in 0..10 {
    tasks.limit_waits(100ms, () => @wait())
    while @next() is some(event) { events.push(event) }
  }

  events
}

fn call(name: Str, text: Str) -> net.Conn {
  connection = connect(folder.dictionary_socket("run", name))
  expect Net.write(connection, text) is :sent
  connection
}

fn reply_on(connection: net.Conn) -> Reply? { wire.decode_reply(read_to_end(connection)) }

fn asked(dictionary: Int, caller: Caller, word: Str) -> Event {
  :asked(dictionary, Lookup { caller, question: copy word.bytes })
}

test "a question is passed on once it's whole, and gets its reply" with scenarios {
  with_callers((edit callers) => {
    connection = call("fr", "ch")
    expect callers.events() == []
    expect Net.write(connection, "at\n") is :sent
    expect callers.events() == [asked(1, 1, "chat")]
    callers.reply(1, :error("no"))
    expect callers.events() == [] and reply_on(connection) == :error("no")
  })
}

test "a caller who half closes is still there, and one who closes isn't" with scenarios {
  with_callers((edit callers) => {
    patient = call("de", "a\n")
    Net.shutdown(patient)
    expect callers.events() == [asked(0, 1, "a")]
    callers.reply(1, :answer([]))
    expect callers.events() == [] and reply_on(patient) == :answer([])

    Net.close(call("de", "b\n"))
    expect callers.events() == [asked(0, 2, "b"), :hung_up(0, 2)]
  })
}

test "a question that isn't one line is refused" with scenarios {
  with_callers((edit callers) => {
    two = call("de", "a\nb\n")
    cut_off = call("de", "a")
    Net.shutdown(cut_off)
    expect callers.events() == []
    expect reply_on(two) == :error("a lookup has to be one line")
    expect reply_on(cut_off) == :error("a lookup has to end with a newline")
  })
}

test "this user may ask for the status" with scenarios {
  with_callers((edit callers) => {
    _connection = connect(folder.status_socket("run"))
    expect callers.events() == [:wants_status(1)]
  })
}

test "a wake is passed on once its name is whole, and a hang-up doesn't withdraw it"
    with scenarios {
  with_callers((edit callers) => {
    connection = connect(folder.wake_socket("run"))
    expect Net.write(connection, "fr") is :sent and callers.events() == []
    is_whole = each(true, false)
    if is_whole { expect Net.write(connection, "\n") is :sent }
    Net.close(connection)
    expect callers.events() == if is_whole { [:wants_wake(1, 1)] } else { [] }
  })
}

test "a caller who isn't known to be this user is refused, on every socket" with scenarios {
  with_callers((edit callers) => {
    make_next_peer_a_stranger()
    connection = connect("run/{each("de.sock", "fr.sock", "status", "wake")}")

    expect Net.write(connection, each("secret\n", "de\n", "", "a\nb\n")) is :sent
    expect callers.events() == []
    expect reply_on(connection) == :error("these dictionaries belong to another user")
  })
}

test "a number isn't used again, however its caller left" with scenarios {
  with_callers((edit callers) => {
    first = call("de", "a\n")
    expect callers.events() == [asked(0, 1, "a")]
    if each(false, true) { callers.reply(1, :answer([])) }
    Net.close(first)
    _ = callers.events()
    expect callers.is_empty()

    second = call("de", "b\n")
    expect callers.events() == [asked(0, 2, "b")]
    callers.reply(1, :error("late"))
    callers.reply(2, :error("yours"))
    expect callers.events() == [] and reply_on(second) == :error("yours")
  })
}

test "a connection carries one lookup, whatever is sent after it" with scenarios {
  with_callers((edit callers) => {
    connection = call("de", "a\n")
    expect callers.events() == [asked(0, 1, "a")]
    expect Net.write(connection, "b\n") is :sent
    expect callers.events() == []
  })
}

test "a caller may wait for hours, but is cut off if it reads none of its reply for a minute"
    with scenarios {
  with_callers((edit callers) => {
    _connection = call("de", "a\n")
    expect callers.events() == [asked(0, 1, "a")]
    tasks.limit_waits(10h, () => callers.wait())
    expect callers.events() == []

    callers.reply(1, :answer(List.filled(16 << 20, u8(0))))
    tasks.limit_waits(58s, () => callers.wait())
    expect callers.events() == [] and not callers.is_empty()
    tasks.limit_waits(2s, () => callers.wait())
    expect callers.events() == [] and callers.is_empty()
  })
}

test "a caller who connects just as the daemon closes is told, and doesn't hold it up"
    with scenarios {
  with_callers((edit callers) => {
    silent = call("de", "")
    callers.wait()
    callers.close()
    expect callers.events() == [] and reply_on(silent) == :error("the daemon is shutting down")
    tasks.limit_waits(3s, () => callers.wait())
    expect callers.events() == [] and callers.is_empty()
  })
}

table SocketFile | file: Str {
  de             | "de.sock"
  fr             | "fr.sock"
  status         | "status"
  wake           | "wake"
}

table Progress | sent: Str | is_half_closed: Bool {
  silent       | ""        | false
  asking       | "a"       | false
  asked        | "a\n"     | false
  done_sending | "a\n"     | true
}

data Queued { socket: SocketFile, progress: Progress }

type Queue = List<Queued> where it.size <= 12

test "whoever has connected when the daemon closes is told, whether or not they were accepted" (
  queue: Queue,
  were_some_accepted: Bool,
) with scenarios {
  with_callers((edit callers) => {
    var connections = List<net.Conn>()
    for queued in queue {
      connection = connect("run/{queued.socket.file}")
      expect Net.write(connection, queued.progress.sent) is :sent
      if queued.progress.is_half_closed { Net.shutdown(connection) }
      connections.push(connection)
    }

    if were_some_accepted { tasks.limit_waits(0s, () => callers.wait()) }
    callers.close()
    expect callers.events() == []
    for connection in connections {
      expect reply_on(connection) == :error("the daemon is shutting down")
    }
  })
}

test "another user who's still queued when the daemon closes gets the usual refusal"
    with scenarios {
  with_callers((edit callers) => {
    make_next_peer_a_stranger()
    connection = call("de", "secret\n")
    callers.close()
    expect reply_on(connection) == :error("these dictionaries belong to another user")
  })
}
