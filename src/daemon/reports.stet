// Replies to wakes and requests for the status, and logs who is waiting for room.
part of daemon

data Wake { caller: Caller, dictionary: Int, outcome: WakeOutcome }

// The callers of the wake and status sockets who are waiting for a reply.
data Requests { wakes: List<Wake> = [], status_callers: List<Caller> = [] }

spec fn Requests.are_all_from(self, trusted: SpecSet<Caller>) -> Bool {
  (every wake in @wakes { trusted.has(wake.caller) })
    and every caller in @status_callers { trusted.has(caller) }
}

// Tells how things stand once the queue has been checked. So a wake's reply can tell of a failed
// start, and only those that couldn't start at once are said to wait.
fn Daemon.report(edit self, requests: Requests) {
  proved require requests.are_all_from(@callers.trusted)

  for wake in requests.wakes {
    @callers.reply(wake.caller, @stations[wake.dictionary].wake_reply(wake.outcome))
  }

  for at in @queue.take_newcomers() { @stations[at].log("waiting for room") }
  for caller in requests.status_callers {
    reply = @status_reply(Clock.monotonic())
    @callers.reply(caller, reply)
  }
}

fn Daemon.status_reply(edit self, now: MonotonicTime) -> Reply {
  for at in 0..@stations.size { @look_for_exit(at) }
  reading = @measure() catch e { return :error("can't read memory use: {e}") }
  :answer(status.report(@stations, @queue.order, reading, @memory_limits, now).into_bytes())
}
