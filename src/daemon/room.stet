// Starts the queued dictionaries, and has idle helpers give way when memory is short.
part of daemon

import sockets

const memory_check_interval = 1s

// Starts dictionaries from the front of the queue, until one has to wait.
fn Daemon.start_queued(edit self) {
  // Memory is measured afresh, and only counts as unreadable if that failed.
  claim before Daemon.start_first(_, given, _) {
    last Daemon.try_to_measure returned reading and given == reading?.available
  }

  claim last Daemon.start_first returned false

  available = @try_to_measure()?.available
  now = Clock.monotonic()
  while @start_first(available, now) {}
  @queue.check_later(now)
  @next_memory_check = now
}

// Returns false if the first has to wait, or there's none. `available` is none if memory use
// couldn't be read.
fn Daemon.start_first(edit self, available: Int?, now: MonotonicTime) -> Bool {
  // Only the first in the queue starts, with its own command, and only if its desk says so.
  claim Helpers.start.calls.size <= 1
  claim before Helpers.start(_, key, dictionary) {
    (old @queue).order.first() == key
      and dictionary == (old @stations)[key].dictionary
      and last Desk.start returned true
  }

  claim after Desk.start returned true { Helpers.start called }

  // Its turn comes if there's room, or in one of the three cases, and never otherwise.
  claim not Helpers.start called or result
  claim result
    == ((old @queue).order.first() is some(first) and match available {
      none => true
      some(bytes) => pressure.fits(
        tally(old @stations, bytes),
        (old @stations)[first].need(),
        @memory_limits,
      )
        or (every station in old @stations { station.desk.phase is :asleep })
        or now >= (old @queue).first_since + @queue.room_wait
    })

  claim Desk.start called == result

  at = @queue.first() else return false
  has_room = available is some(bytes)
    and pressure.has_room(tally(@stations, bytes), @stations[at].need(), @memory_limits)
  is_alone = @stations.all(station => station.desk.phase is :asleep)
  if not (has_room or is_alone or @queue.is_overdue(now) or available is none) { return false }

  is_by_request = @stations[at].desk.is_wake_pending
  if @change_station(at, now, (edit station) => station.desk.start(now)) {
    edit station = @stations[at]
    station.start_failure = @helpers.start(at, station.dictionary)
    station.note_start(@helpers.pid(at), has_room, is_by_request, now)
  }

  // It's asked without a look for its exit. A copy that's never asked may exit with 0 at no cost,
  // so one that does so at once would be started again and again.
  @take_steps(at, now)
  true
}

fn Daemon.is_memory_check_due(self) -> Bool {
  not @helpers.is_empty() and Clock.monotonic() >= @next_memory_check
}

fn Daemon.check_memory(edit self, signals: sockets.SignalQueue) {
  // Room is made just when it's needed, and only once the callers have been heard again.
  claim Daemon.needs_room.calls.size == 1 and Daemon.make_room.calls.size <= 1
  claim after Daemon.needs_room returned true { Daemon.make_room called }
  claim before Daemon.make_room(_, _) {
    Daemon.needs_room returned true
      and after Daemon.needs_room returned _ { Daemon.catch_up called }
  }

  now = Clock.monotonic()
  @next_memory_check = now + memory_check_interval
  if not @needs_room() { return }

  // A lookup that came while /proc was read, or while the daemon was held up, is work waiting too.
  // And a caller who has gone meanwhile needs no room.
  loop {
    @wait(signals, at_most: 0s)
    @callers.look_for_hang_ups()
    @catch_up(@hold_ups.listened_until)
    if not @callers.just_called.any(at => @stations[at].desk.idle_since() is not none) { break }
  }

  @make_room(now)
}

// The need of the first in the queue, if there is one.
fn Daemon.wanted_bytes(self) -> Int {
  if @queue.first() is some(at) { @stations[at].need() } else { 0 }
}

// Whether memory is short, or would be with the first in the queue, and no helper is stopping
// already.
fn Daemon.needs_room(edit self) -> Bool {
  claim Daemon.measure called
  claim if result {
    last Daemon.measure returned reading
      and not pressure.fits(reading, @wanted_bytes(), old @memory_limits)
  }

  claim every Daemon.measure returned reading {
    result
      or pressure.fits(reading, @wanted_bytes(), old @memory_limits)
      or any station in old @stations { station.desk.phase is :exiting(_) | :leaving(_) }
  }

  reading = @try_to_measure() else return false
  not pressure.has_room(reading, @wanted_bytes(), @memory_limits) and not @is_any_stopping()
}

// Helpers give way one at a time, since the memory of one that's stopping may be enough, whether it
// exited by itself or was told to stop.
fn Daemon.is_any_stopping(self) -> Bool {
  @stations.any(station => station.desk.phase is :exiting(_) | :leaving(_))
}

fn Daemon.make_room(edit self, now: MonotonicTime) {
  // A helper gives way only if it has no work, and none has been idle for longer.
  claim before Desk.give_way(chosen, _) {
    chosen.waiting.is_empty() and chosen.phase is :idle(since) and every station in old @stations {
      if station.desk.waiting.is_empty() and station.desk.phase is :idle(other) { since <= other }
    }
  }

  // No more go than it takes, for whoever is first in the queue by now.
  spec is_enough = pressure.fits(
    tally(old @stations, old @available_bytes),
    (old self).wanted_bytes(),
    old @memory_limits,
  )

  claim before Desk.give_way(_, _) {
    not is_enough
      and every station in old @stations { station.desk.phase is not :exiting(_) | :leaving(_) }
  }

  // The reason names the first in the queue, if there is one.
  claim before Desk.give_way(_, named) {
    match (old @queue).order.first() {
      some(first) => named == (old @stations)[first].dictionary.name
      none => named is none
    }
  }

  // One does give way, unless that's enough, another is still stopping or none has been idle for
  // a second.
  claim Desk.give_way.calls.size <= 1
  claim Desk.give_way called
    or is_enough
    or (any station in old @stations { station.desk.phase is :exiting(_) | :leaving(_) })
    or every station in old @stations {
      if station.desk.idle_since() is some(since) { now - since < 1s }
    }

  // While the callers were heard, the first may have started or left, or a helper may have exited.
  reading = tally(@stations, @available_bytes)
  if pressure.has_room(reading, @wanted_bytes(), @memory_limits) or @is_any_stopping() { return }
  at = pressure.choose(@stations.map(station => station.desk.idle_since()), now) else return
  queued: Text? = @queue.first().map(first => @stations[first].dictionary.name)
  @stations[at].desk.give_way(queued)
  @take_steps(at, now)
}

// The lookups matter more than the measurement, which the next check tries again.
fn Daemon.try_to_measure(edit self) -> pressure.Reading? {
  claim Daemon.measure.calls.size == 1
  claim match result {
    some(given) => last Daemon.measure returned reading and reading == given
    none => Daemon.measure failed _
  }

  @measure() catch e {
    Log.line("can't read memory use: {e}")
    return none
  }
}

fn Daemon.measure(edit self) -> pressure.Reading {
  processes = proc.processes()
  @available_bytes = proc.available_bytes()
  for at in 0..@stations.size { @stations[at].measure(processes, @helpers.pid(at)) }
  tally(@stations, @available_bytes)
}
