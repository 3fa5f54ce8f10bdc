// The daemon's end of the sockets. It admits callers, reads their questions and sends the replies.
import conns
import net
import system
import tasks
import unix
import ./desk { Caller, Lookup }
import ./folder { Socket }
import ./messages
import ./wire { Reply }

// Callers beyond this many wait to be accepted.
const max_callers = 10_000

// How many can wait to be accepted on one socket, with Linux's default for net.core.somaxconn.
const max_queued = 4096 + 1

// Callers have to leave the daemon files for its own work, such as reading /proc, and for each
// dictionary's socket and helper. These are somewhat more than it's been seen to use.
const own_files = 32
const files_per_dictionary = 8

// All that another user is ever sent.
const not_yours = "these dictionaries belong to another user"

// A dictionary is named by its position in the config.
pub type Event =
  | asked(dictionary: Int, Lookup)
  | hung_up(dictionary: Int, Caller)
  | wants_status(Caller)
  | wants_wake(dictionary: Int, Caller)

spec fn Event.caller(self) -> Caller {
  match self {
    :asked(_, lookup) => lookup.caller
    :hung_up(_, caller) | :wants_status(caller) | :wants_wake(_, caller) => caller
  }
}

// A caller who hasn't been sent a reply.
type Visit =
  | sending_word(dictionary: Int, sent: List<u8>)
  | sending_wake(sent: List<u8>)
  | awaiting_answer(dictionary: Int)  // Its lookup has been passed on.

data Listener { socket: Socket, connection: net.Conn }

pub type Callers {
  names: List<Text>,
  listeners: List<Listener>,
  connections: conns.Conns<Caller>,
  visits: Map<Caller, Visit> = Map(),
  last_caller: Caller = 0,
  is_closed: Bool = false,
  looks_left: Size = 0,  // How many more times `next` checks the connections by itself.
  // The dictionaries that the last `wait` accepted a caller for. Its question hasn't been read yet,
  // and more callers may be behind it.
  pub readonly just_called: List<Int> = [],
  // Every caller so far that the kernel said runs as this user.
  pub readonly trusted: ProofOnly<SpecSet<Caller>> = proof_only(SpecSet<Caller>()),
  // Every caller that an event has named.
  pub readonly named: ProofOnly<SpecSet<Caller>> = proof_only(SpecSet<Caller>()),
}
  claim every caller: Caller {
    if @trusted.has(caller) { caller <= @last_caller }
  }
  claim @trusted.has_all(@named)
  claim every caller, visit in @visits { visit is :awaiting_answer(_) or not @named.has(caller) }
  claim every caller, _ in @visits { @trusted.has(caller) }

  // Only `admit`, which `next` calls, gives out a number or makes a caller trusted.
  claim every method except [admit, next] {
    identical(@trusted, old @trusted) and @last_caller == old @last_caller
  }
  claim every method {
    @last_caller >= old @last_caller and @named.has_all(old @named)
  }

fn room_for_callers(dictionaries: Size) -> Size {
  :ok(most_files, _) = Process.resource_limit(:files) else return max_callers
  (most_files - own_files - dictionaries * files_per_dictionary).clamp(1, max_callers)
}

fn connection_limits(max_connections: Size) -> conns.Limits {
  conns.Limits {
    max_unsent_bytes: system.no_limit,
    max_connections,
    idle_timeout: forever,  // A caller is silent for as long as its dictionary takes to load.
    write_timeout: 1m,
  }
}

pub fn Callers.listen(sockets: Path, names: [Text]) -> Callers {
  limits = connection_limits(room_for_callers(names.size))
  listeners = folder.all_sockets(sockets, names)
    .map(((socket, path)) => Listener { socket, connection: net.listen_at(path) })
  Callers { names, listeners, connections: conns.Conns<Caller>.new(limits) }
}

// Waits until `next` may have an event. Canceling it loses nothing.
pub fn Callers.wait(edit self) {
  @just_called.clear()
  @connections.wait_and_accept(@listeners.map(listener => listener.connection.id()))
}

pub fn Callers.next(edit self) -> Event? {
  // The daemon never hears from another user, on any socket.
  claim if result is some(event) { @trusted.has(event.caller()) }
  claim @trusted.has_all(old @trusted)

  // A lookup's number is one that the daemon has never heard before.
  claim if result is some(:asked(_, lookup)) { not (old @named).has(lookup.caller) }
  claim if result is some(event) { @named.has(event.caller()) }

  while @next_news() is some(news) {
    invariant @named.has_all(old @named) and @trusted.has_all(old @trusted)

    match take news {
      :accepted(connection, listener) => if @admit(connection, listener) is some(event) {
        return event
      }
      :data(caller, bytes) => if @receive(caller, bytes) is some(event) { return event }
      :read_closed(caller) => @check_still_there(caller)
      :closed(caller, _) => match @visits.swap_remove(caller) {
        some(:sending_word(dictionary, _) | :awaiting_answer(dictionary)) => {
          @named = proof_only(@named.with_key(caller))
          return :hung_up(dictionary, caller)
        }
        some(:sending_wake(_)) | none => {}
      }
      :writable(_) => {}
    }
  }

  none
}

// Has `next` report the hang-ups that have already happened, with no `wait`. That takes one look to
// find that a caller has stopped sending, and two for the write in `check_still_there` to fail.
pub fn Callers.look_for_hang_ups(edit self) { @looks_left = 3 }

fn Callers.next_news(edit self) -> conns.Event<Caller>? {
  loop {
    if @connections.next() is some(news) { return news }
    if @looks_left == 0 { return none }
    @looks_left -= 1
    tasks.limit_waits(0s, () => @connections.wait())
  }
}

// Sends the caller its one reply, and ends the connection.
pub fn Callers.reply(edit self, caller: Caller, reply: Reply) {
  proved require @trusted.has(caller) or (reply is :error(message) and message == not_yours)
  claim before conns.Conns<Caller>.send(_, to, bytes) { to == caller and bytes == reply.encode() }
  claim conns.Conns<Caller>.send.calls.size == 1

  @visits.swap_remove(caller)

  // This can only be refused if the caller has just hung up.
  _ = @connections.send(caller, reply.encode())
  @connections.close(caller)
}

// Stops listening, and turns away those who haven't been accepted or haven't finished asking.
pub fn Callers.close(edit self) {
  @is_closed = true
  for listener in @listeners {
    turn_away_queue(listener.connection)
    Net.close(listener.connection)
  }

  still_sending =
    @visits.filter_map((caller, visit) => if visit is :awaiting_answer(_) { none } else { caller })
  for caller in still_sending { @reply(caller, :error(messages.refusal(:closing))) }
}

// Closing a listener would reset these callers with no word of why. They're taken one at a time,
// since there may be no room for them, and callers who keep coming can't hold the daemon here.
fn turn_away_queue(listener: net.Conn) {
  // Unlike `Net.accept`, a `Conns` can look for a caller without waiting for one.
  var door = conns.Conns<Caller>.new(connection_limits(1))
  for _ in 0..max_queued {
    tasks.limit_waits(0s, () => door.wait_and_accept([listener.id()]))
    some(:accepted(connection, _)) = door.next() else return
    turn_away(connection)
  }
}

fn turn_away(connection: net.Conn) {
  claim before Net.write_some(to, bytes) {
    to.id() == connection.id()
      and (bytes == Reply.error(not_yours).encode()
        or folder.is_same_user(connection) returned true)
  }

  why: Text = if folder.is_same_user(connection) { messages.refusal(:closing) } else { not_yours }

  // A new connection has room for the line, so this only fails if the caller has hung up.
  _ = Net.write_some(connection, Reply.error(why).encode())

  // Closing it with the question unread would reset it.
  var question = List<u8>()
  while question.size <= wire.max_question_bytes + "\r\n".size {
    if Net.read_some(connection, edit question, wire.max_question_bytes) is not :ok(1..) { break }
  }
}

pub fn Callers.is_empty(self) -> Bool { @connections.is_empty() }

fn Callers.admit(edit self, take connection: net.Conn, listener: net.ConnId) -> Event? {
  // The caller who becomes trusted is the one on the connection that was checked.
  claim @trusted
    == if folder.is_same_user(old connection) returned true {
      (old @trusted).with_key(@last_caller)
    } else {
      old @trusted
    }

  claim before conns.Conns<Caller>.add(_, key, added) {
    key == old @last_caller + 1 and added.id() == (old connection).id()
  }

  claim @last_caller == old @last_caller + 1
  claim match result {
    some(event) => event == :wants_status(@last_caller) and @named.has(@last_caller)
    none => identical(@named, old @named)
  }

  @last_caller += 1
  caller = @last_caller
  is_owner = folder.is_same_user(connection)
  if is_owner { @trusted = proof_only(@trusted.with_key(caller)) }
  if not @connections.add(caller, connection) { panic("there's room for whoever is accepted") }
  if not is_owner {
    Log.line("refused a caller who runs as another user")
    @reply(caller, :error(not_yours))
  } else if @is_closed {
    @reply(caller, :error(messages.refusal(:closing)))
  } else {
    socket = @listeners.first_where(each => each.connection.id() == listener)?.socket
      else panic("it's our listener")
    match socket {
      :lookup(dictionary) => {
        @just_called.push(dictionary)
        @visits[caller] = :sending_word(dictionary, [])
      }
      :wake => @visits[caller] = :sending_wake([])
      :status => {
        @named = proof_only(@named.with_key(caller))
        return :wants_status(caller)
      }
    }
  }

  none
}

fn Callers.receive(edit self, caller: Caller, bytes: [u8]) -> Event? {
  // A question goes under its own connection's number, to the dictionary that it called. No word
  // is taken for a wake, and no wake for a question.
  claim if result is some(event) {
    event.caller() == caller and match (old @visits).get(caller) {
      some(:sending_word(called, _)) => event is :asked(dictionary, _) and dictionary == called
      some(:sending_wake(_)) => event is :wants_wake(_, _)
      some(:awaiting_answer(_)) | none => false
    }
  }

  claim match result {
    some(_) => @named.has(caller) and not (old @named).has(caller)
    none => identical(@named, old @named)
  }

  edit visit = try @visits.get(caller)
  match edit visit {
    :sending_word(dictionary, sent) => {
      sent.extend(bytes)
      @receive_word(caller, dictionary, wire.read_question(sent))
    }
    :sending_wake(sent) => {
      sent.extend(bytes)
      @receive_wake(caller, wire.read_question(sent))
    }
    :awaiting_answer(_) => none
  }
}

fn Callers.receive_word(
  edit self,
  caller: Caller,
  dictionary: Int,
  take request: wire.Question,
) -> Event? {
  proved require @trusted.has(caller)

  match take request {
    :line(question) => {
      @visits[caller] = :awaiting_answer(dictionary)
      @named = proof_only(@named.with_key(caller))
      return :asked(dictionary, Lookup { caller, question })
    }
    :too_long => @reply(caller, :error("a lookup can't be over {wire.max_question_bytes} bytes"))
    :several_lines => @reply(caller, :error(wire.not_one_line))
    :unfinished => {}
  }

  none
}

fn Callers.receive_wake(edit self, caller: Caller, request: wire.Question) -> Event? {
  proved require @trusted.has(caller)

  if request is :line(name) and @names.find_where(each => each.bytes == name) is some(dictionary) {
    @visits.swap_remove(caller)  // Hanging up doesn't withdraw a wake.
    @named = proof_only(@named.with_key(caller))
    return :wants_wake(dictionary, caller)
  }

  if request is not :unfinished { @reply(caller, :error(wire.no_such_dictionary)) }
  none
}

// The caller has stopped sending. It may have hung up, or it may be waiting with its connection
// half closed, as socat does. Only a write tells them apart, by failing, which gives :closed.
fn Callers.check_still_there(edit self, caller: Caller) {
  claim before conns.Conns<Caller>.send(_, to, _) { (old @trusted).has(to) }

  visit = @visits.get(caller) else return
  if visit is :awaiting_answer(_) {
    _ = @connections.send(caller, "\n")
  } else {
    @reply(caller, :error("a lookup has to end with a newline"))
  }
}
