// Dictionaries that don't fit in memory together.
import sim
import server/scenarios { HostProcess, run_command, wait, write_file }
import ./diary { Day, Diary }
import ./rig {
  Call, answer, dictionary, log_of, refusal, resize_helper, result_of, set_available_megabytes,
  set_megabytes, start_call, start_lookup, status_of, wake, waking, with_config,
}

const names = ["a", "b", "c", "d", "e", "f"]
const two_fit = `"memory_budget": "450M", "keep_free": "0"`

// It takes half a second to load, and half a second to exit.
fn sized(name: Str, habits: Str = "", more: Str = "", size: Str = "210M") -> Text {
  keys = "\"size\": \"{size}\"{if more.is_empty() { "" } else { ", {more}" }}"
  dictionary(name, "--load-time 500ms --exit-time 500ms {habits}", keys)
}

// The helpers a to f really use 204M, and tiny uses 10M.
fn with_crowd(keys: Str, dictionaries: [Text], scene: fn(HostProcess)) {
  sim.set_max_delay(0ms)  // So that "at once" and each time limit can be tested exactly.
  with_config(keys, dictionaries, daemon => {
    for name in names[..] + ["big"] { set_megabytes(name, 204) }
    set_megabytes("tiny", 10)
    scene(daemon)
  })
}

// Asks each for its own name, 50ms apart, without waiting for the answers.
fn ask(asked: Str) -> List<Call> {
  asked.words().map(name => {
    call = start_call(name, "for-{name}")
    wait(50ms)
    call
  })
}

fn expect_answers(calls: [Call]) {
  for call in calls {
    expect result_of(call.client) == answer(call.name, call.word)
  }
}

// The log, from after a and b have started.
fn later_log(daemon: HostProcess) -> List<Text> {
  log = log_of(daemon)
  expect log[..2].sorted() == ["a: starting", "b: starting"]
  copy log[2..]
}

// Has a and b in the middle of answers that take this long.
fn with_two_busy(time: Str, keys: Str, others: [Text], scene: fn(HostProcess)) {
  busy = ["a", "b"].map(name => sized(name, "--answer-time {time}"))
  with_crowd(keys, busy + others, daemon => {
    calls = ask("a b")
    wait(1s)
    scene(daemon)
    expect_answers(calls)
  })
}

test "with plenty of memory, all start at once" with scenarios {
  with_crowd(`"keep_free": "0"`, names.map(name => sized(name)), daemon => {
    clients = names.map(name => start_lookup("{name} x"))
    expect not run_command("status").stdout.contains("queued")
    for client in clients { expect client.wait_for_exit(510ms) == 0 }
    expect log_of(daemon).sorted() == names.map(name => "{name}: starting")
  })
}

test "a size or a room_wait that makes no sense is named, and the daemon doesn't start"
    with scenarios {
  with_config("", [], _ => {
    (key, config) = each(
      ("size", `{"dictionaries": [{"name": "a", "command": ["a"], "size": "lots"}]}`),
      ("room_wait", `{"dictionaries": [], "room_wait": "0s"}`),
    )
    write_file("/bad.json", config)
    result = run_command("serve --config /bad.json")
    expect result.exit_code == 2 and result.stderr.contains(key)
  })
}

test "each starts without room once it has been first for room_wait" with scenarios {
  with_two_busy("30s", "{two_fit}, \"room_wait\": \"2500ms\"", [sized("d"), sized("c")], daemon => {
    calls = ask("c d")
    wait(2.39s)
    expect later_log(daemon) == ["c: waiting for room", "d: waiting for room"]
    wait(20ms)
    expect later_log(daemon)[2..] == ["c: starting without room"]
    wait(2.48s)
    expect not daemon.stderr().contains("d: starting")
    wait(20ms)
    expect log_of(daemon).has("d: starting without room")
    expect_answers(calls)
  })
}

test "room_wait is 30s by default, and doesn't count toward answer_limit" with scenarios {
  with_two_busy("1m", two_fit, [sized("c", "", `"answer_limit": "600ms"`)], daemon => {
    calls = ask("c c")
    wait(29.8s)
    expect later_log(daemon) == ["c: waiting for room"]
    expect_answers(calls)
    expect later_log(daemon) == ["c: waiting for room", "c: starting without room"]
  })
}

test "a helper that would be the only one starts at once, without room" with scenarios {
  with_crowd(`"keep_free": "1000T"`, [sized("a")], daemon => {
    expect start_lookup("a x").wait_for_exit(510ms) == 0
    expect log_of(daemon) == ["a: starting without room"]
  })
}

test "nobody waits for room while memory use can't be read" with scenarios {
  with_two_busy("1m", two_fit, [sized("c"), sized("d")], daemon => {
    calls = ask("c d")
    write_file("/proc/meminfo", "")
    wait(1s)
    expect later_log(daemon).filter(line => not line.starts_with("can't read memory use")) == [
      "c: waiting for room",
      "d: waiting for room",
      "c: starting without room",
      "d: starting without room",
    ]

    expect_answers(calls)
  })
}

test "room that no exit brings is noticed within two seconds" with scenarios {
  is_by_budget = each(true, false)
  with_two_busy("1m", if is_by_budget { two_fit } else { "" }, [sized("c")], daemon => {
    again = ask("a b")
    wait(1m)  // They've answered once, so they count at what they use.
    set_available_megabytes(512 + 209)
    calls = again + ask("c")
    wait(5s)
    expect later_log(daemon) == ["c: waiting for room"]
    if is_by_budget { resize_helper("a", 36) } else { set_available_megabytes(512 + 210) }
    wait(2s)
    expect later_log(daemon) == ["c: waiting for room", "c: starting"]
    expect_answers(calls)
  })
}

test "one that would fit waits its turn, which comes when the callers ahead have all hung up"
    with scenarios {
  with_two_busy("5s", two_fit, [sized("tiny", size: "20M"), sized("c")], daemon => {
    (ahead, behind) = (ask("c c"), ask("tiny"))
    for call in ahead {
      expect later_log(daemon) == ["c: waiting for room", "tiny: waiting for room"]
      expect status_of("tiny") == "queued - - 1 needs 20M; behind c"
      call.client.signal(:kill)
      wait(50ms)
    }

    expect later_log(daemon)[2..] == ["tiny: starting"]
    expect status_of("c") == "asleep - - 0 not needed yet"
    expect_answers(behind)
    wait(1m)
    expect later_log(daemon)[2..] == ["tiny: starting"]
  })
}

test "after a crash a dictionary joins at the back, but not once it's resting" with scenarios {
  dictionaries = [sized("c", "--crash-on gift"), sized("d", "--answer-time 1m")]
  with_crowd(`"memory_budget": "300M", "room_wait": "5s"`, dictionaries, daemon => {
    poisoned = start_lookup("c gift gift")
    wait(50ms)
    calls = ask("d")
    expect result_of(poisoned).stderr.starts_with("oncall: c: the helper exited with code 70\n")
    crash = "c: gone, because it exited with code 70"
    again: List<Text> = [crash, "c: waiting for room", "c: starting without room"]
    log = log_of(daemon)
    expect log[..4] == ["c: starting", "d: waiting for room", crash, "d: starting"]
    expect log[4..10] == again[1..] + again + [crash]

    expect start_lookup("c brot").wait_for_exit(10ms) == 1 and log_of(daemon) == log
    expect_answers(calls)
  })
}

test "at a shutdown a queued lookup gets the usual error, and its helper never starts"
    with scenarios {
  with_crowd(two_fit, [sized("a"), sized("b"), sized("c")], daemon => {
    expect_answers(ask("a b"))
    wait(3s)
    calls = ask("c")
    daemon.signal(:term)
    expect result_of(calls[0].client) == refusal("c: the daemon is shutting down")
    expect daemon.wait_for_exit(1s) == 0
    expect later_log(daemon).filter(line => line.starts_with("c:")) == ["c: waiting for room"]
  })
}

// The log's lines for a helper that gives way.
fn gives_way(name: Str, to: Str) -> List<Text> {
  ["{name}: stopping, because {to} needed room", "{name}: gone, because {to} needed room"]
}

// Has a and b idle for some seconds, and the one that's asked first for longer.
fn with_two_idle(asked: Str, dictionaries: [Text], scene: fn(HostProcess)) {
  with_crowd(two_fit, dictionaries, daemon => {
    expect_answers(ask(asked))
    wait(3s)
    scene(daemon)
  })
}

test "six that don't fit start in the order that they were asked, two at a time" with scenarios {
  with_crowd(two_fit, names.reversed().map(name => sized(name)), daemon => {
    if each(true, false) {
      expect_answers(ask("a b c d e f"))
    } else {
      for name in names { expect_answers(ask(name)) }
    }

    expect log_of(daemon).filter(line => not line.ends_with("waiting for room"))
      == [
        ["a: starting", "b: starting"],
        gives_way("a", to: "c") + ["c: starting"],
        gives_way("b", to: "d") + ["d: starting"],
        gives_way("c", to: "e") + ["e: starting"],
        gives_way("d", to: "f") + ["f: starting"],
      ].flat_map(lines => lines)
  })
}

test "with no size, room is made afterward the first time, and beforehand the next" with scenarios {
  unsized = ["a", "b", "c"].map(name => dictionary(name, "--load-time 500ms --exit-time 500ms"))
  with_crowd(two_fit, unsized, daemon => {
    for name in ["a", "b", "c"] {
      expect start_lookup("{name} x").wait_for_exit(510ms) == 0
      wait(2.5s)
    }

    expect_answers(ask("a"))
    wait(1m)
    expect later_log(daemon)[..4] == [
      "c: starting",
      "a: stopping, because memory ran short",
      "a: gone, because memory ran short",
      "a: waiting for room",
    ]

    expect later_log(daemon)[4..] == gives_way("b", to: "a") + ["a: starting"]
    expect status_of("b").ends_with("because a needed room")
  })
}

test "a helper that won't stop counts until it's killed, and no other goes meanwhile"
    with scenarios {
  stubborn = dictionary("b", "--load-time 500ms --exit-time 1h", `"size": "210M", "grace": "3s"`)
  with_two_idle("b a", [sized("a"), stubborn, sized("c", "", `"answer_limit": "2s"`)], daemon => {
    calls = ask("c")
    resize_helper("b", each(204, 0))
    wait(2.9s)
    expect later_log(daemon) == ["c: waiting for room", "b: stopping, because c needed room"]
    expect status_of("b").ends_with(" 0 c needed room")
    expect status_of("c") == "queued - - 1 needs 210M; waiting for room"
    wait(100ms)
    expect later_log(daemon)[2..] == ["b: killed, because c needed room", "c: starting"]
    expect_answers(calls)
    wait(1m)
    expect later_log(daemon).size == 4
  })
}

test "for one that can never fit, the others go in turn, and then it starts" with scenarios {
  with_two_idle("a b", [sized("a"), sized("b"), sized("big", size: "1G")], daemon => {
    expect start_lookup("big x").wait_for_exit(1510ms) == 0
    expect later_log(daemon)
      == ["big: waiting for room"]
        + gives_way("a", to: "big")
        + gives_way("b", to: "big")
        + ["big: starting without room"]
  })
}

test "a lookup for the helper that's giving way joins the queue once that copy is gone"
    with scenarios {
  with_two_idle("a b", [sized("a"), sized("b"), sized("c")], daemon => {
    expect_answers(ask("c a a"))
    expect later_log(daemon)
      == ["c: waiting for room"]
        + gives_way("a", to: "c")
        + ["c: starting", "a: waiting for room"]
        + gives_way("b", to: "a")
        + ["a: starting"]
  })
}

test "nothing more gives way for a dictionary whose callers have hung up" with scenarios {
  with_two_idle("a b", [sized("a"), sized("b"), sized("big", size: "1G")], daemon => {
    ask("big")[0].client.signal(:kill)
    wait(1m)
    expect later_log(daemon) == ["big: waiting for room"] + gives_way("a", to: "big")
  })
}

test "the status names the one just ahead, and leaves the queued out of its totals" with scenarios {
  others = [sized("tiny", size: "20M"), sized("c"), sized("big", size: "1.5G")]
  with_two_busy("5s", two_fit, others, _ => {
    _ = ask("c big tiny big")
    expect run_command("status").stdout == """
      DICTIONARY  STATE         PID  MEMORY  WAITING  WHY
      a           starting  4000002    204M        1  woken 1s ago for "for-a"
      b           starting  4000004    204M        1  woken 1s ago for "for-b"
      tiny        queued          -       -        1  needs 20M; behind big
      c           queued          -       -        1  needs 210M; waiting for room
      big         queued          -       -        2  needs 1.5G; behind c

      Helpers use 408M of a budget of 450M. The machine has 7.8G available, and should keep 0M free.

      """
  })
}

test "a caller who hung up while the daemon was held up gets no room and no helper" with scenarios {
  with_two_idle("a b", [sized("a"), sized("b"), sized("big", size: "1G")], daemon => {
    calls = ask("big")
    daemon.signal(:stop)
    calls[0].client.signal(:kill)
    wait(each(2s, 1m))  // The longer is past room_wait.
    daemon.signal(:cont)
    wait(1m)
    expect later_log(daemon) == ["big: waiting for room"] + gives_way("a", to: "big")
  })
}

test "a caller who hung up just before an exit left room gets no helper" with scenarios {
  with_two_idle("a b", [sized("a"), sized("b"), sized("c")], daemon => {
    calls = ask("c")
    daemon.signal(:stop)
    calls[0].client.signal(:kill)
    wait(600ms)  // By then a has exited, but the queue's next check isn't due.
    daemon.signal(:cont)
    wait(1m)
    expect later_log(daemon) == ["c: waiting for room"] + gives_way("a", to: "c")
  })
}

test "room is made for a woken dictionary before it starts" with scenarios {
  with_two_idle("a b", [sized("a"), sized("b"), sized("c")], daemon => {
    expect wake("a").stdout == "a: already awake\n"  // So b has now been idle for longer.
    wait(2s)
    expect wake("c") == waking("c")
    expect status_of("c") == "queued - - 0 needs 210M; waiting for room"
    wait(1m)
    expect later_log(daemon) == ["c: waiting for room"] + gives_way("b", to: "c") + ["c: starting"]
    expect status_of("c").contains("by request")
  })
}

test "a wake overtakes nobody, and keeps its place when the lookups hang up" with scenarios {
  with_two_busy("5s", two_fit, [sized("tiny", size: "20M"), sized("c")], daemon => {
    calls = ask("c")
    for name in ["tiny", "c", "tiny"] { expect wake(name) == waking(name) }
    calls[0].client.signal(:kill)
    wait(1s)
    expect status_of("tiny") == "queued - - 0 needs 20M; behind c"
    wait(1m)
    expect later_log(daemon).filter(line => line.contains("starting"))
      == ["c: starting", "tiny: starting"]
  })
}

test "at a shutdown a queued wake starts nothing" with scenarios {
  with_two_idle("a b", [sized("a"), sized("b"), sized("c")], daemon => {
    expect wake("c") == waking("c")
    daemon.signal(:term)
    expect daemon.wait_for_exit(1s) == 0 and not daemon.stderr().contains("c: starting")
  })
}

type Entry = a | b | c | tiny | big

// Goes through the log as a user might, knowing only what each helper counts for.
fn expect_fair_starts(log: [Text], hung_up_on: Set<Text>, is_patient: Bool) {
  var running = Set<Text>(), queue = List<Text>()
  for line in log {
    (name, some(news)) = line.cut_text(": ") else panic("each line begins with a name")
    if news == "waiting for room" {
      expect not running.has(name) and (hung_up_on.has(name) or not queue.has(name))
      queue.retain(each => each != name)
      queue.push(name)
    } else if news.starts_with("starting") {
      // Whoever was ahead has left, which only a hang-up allows.
      place = queue.find(name) else queue.size
      expect queue[..place].all(ahead => hung_up_on.has(ahead))
      if not hung_up_on.has(name) { queue = queue.split_off(min(place + 1, queue.size)) }

      expect not running.has(name)
      running.add(name)
      has_room = not running.has("big") and running.count(each => each != "tiny") <= 2
      expect (news == "starting") == has_room
      if is_patient { expect has_room or running.size == 1 }
    } else if news.starts_with("gone") or news.starts_with("killed") {
      expect running.has(name)
      running.swap_remove(name)
    }
  }
}

test "whoever asks, wakes, crashes or hangs up, starts are in turn and every lookup gets its reply" (
  day: Day<Entry>,
  is_patient: Bool,
) with scenarios {
  dictionaries = Entry.all.map(entry => {
    size = if entry is :tiny { "20M" } else if entry is :big { "1G" } else { "210M" }
    sized(entry.name, "--answer-time 700ms --crash-on poison", `"answer_limit": "1300ms"`, size)
  })

  keys = "{two_fit}, \"room_wait\": \"{if is_patient { "1h" } else { "1s" }}\""
  with_crowd(keys, dictionaries, daemon => {
    set_megabytes("big", 1024)
    var diary = Diary {}
    for happening in day {
      diary.act_out(happening, entry => entry.name)
      if happening is :look_up(_) { wait(50ms) }  // As `ask` does.
    }

    for call in diary.calls {
      expect call.client.wait_for_exit(3m) is not none
      expect diary.explains(call, result_of(call.client))
    }

    expect_fair_starts(log_of(daemon), diary.hung_up_on, is_patient)
  })
}
