import exec { Script }
import net
import sim
import sockets
import unix
import server/scenarios {
  CommandResult, HostProcess, becomes_true, main_host, run_command, start_command, wait, write_file,
}
import ./diary { Day, Diary, longest_day }
import ./rig {
  Language, Pause, answer, connect, dictionary, log_of, look_up, read_to_end, refusal, result_of,
  scripted, set_available_megabytes, start_lookup, with_daemon,
}

test "the first lookup starts the helper, and later ones share it" with scenarios {
  with_daemon([dictionary("de"), dictionary("fr")], daemon => {
    wait(1m)
    expect Exec.calls.size == 0
    clients = ["eins", "zwei", "drei"].map(word => (word, start_lookup("de {word}")))
    for (word, client) in clients { expect result_of(client) == answer("de", word) }
    expect run_command("lookup de", input: "a\nb").stdout == look_up("de a b").stdout
    expect log_of(daemon) == ["de: starting"] and Exec.calls.size == 1
  })
}

test "the next caller doesn't get the answer of one who hung up" with scenarios {
  with_daemon([dictionary("de", "--answer-time 10s")], _ => {
    impatient = start_lookup("de first")
    wait(5s)
    impatient.signal(:kill)
    expect look_up("de second") == answer("de", "second") and Exec.calls.size == 1
  })
}

test "a hang-up withdraws that lookup, and no other" with scenarios {
  with_daemon(
    [dictionary("de", "--answer-time 10s"), dictionary("fr", "--answer-time 10s --crash-on gone")],
    daemon => {
      clients = ["de a", "fr b", "fr gone", "fr c", "de d"].map(arguments => {
        wait(100ms)
        start_lookup(arguments)
      })

      wait(1s)
      clients[2].signal(:kill)
      expect [0, 1, 3, 4].map(at => result_of(clients[at]))
        == [answer("de", "a"), answer("fr", "b"), answer("fr", "c"), answer("de", "d")]
      expect log_of(daemon) == ["de: starting", "fr: starting"]
    },
  )
}

test "lookups during a slow shutdown are answered by one fresh copy" with scenarios {
  with_daemon([dictionary("de", "--exit-time 3s")], daemon => {
    expect look_up("de alt") == answer("de", "alt")
    wait(10m + 1s)
    clients = ["neu", "frisch"].map(word => (word, start_lookup("de {word}")))
    for (word, client) in clients { expect result_of(client) == answer("de", word) }
    expect log_of(daemon) == [
      "de: starting",
      "de: stopping, because it was idle for too long",
      "de: gone, because it was idle for too long",
      "de: starting",
    ]
  })
}

test "a helper that ignores SIGTERM is killed after its grace period" with scenarios {
  with_daemon(
    [dictionary("de", "--exit-time 1h", `"idle_limit": "1m", "grace": "20s"`)],
    daemon => {
      _ = look_up("de alt")
      wait(79s)
      expect Exec.signals == [:term, :cont]  // SIGCONT lets a stopped helper see the SIGTERM.
      wait(2s)
      expect log_of(daemon).last() == "de: killed, because it was idle for too long"
    },
  )
}

test "a helper that keeps crashing rests, and then works again" with scenarios {
  with_daemon([dictionary("de", "--crash-on gift"), dictionary("fr")], _ => {
    expect look_up("de gift") == refusal("de: the helper exited with code 70")
    resting = refusal(
      "de: the helper keeps crashing, and is resting for another 30s. Last time it exited with code 70"
    )
    expect look_up("de gift") == resting and look_up("de brot") == resting
    expect Exec.calls.size == 3 and look_up("fr pain") == answer("fr", "pain")
    wait(30s)
    expect look_up("de brot") == answer("de", "brot")
  })
}

test "one word that crashes a helper, looked up twice, rests the whole dictionary" with scenarios {
  with_daemon([dictionary("de", "--load-time 100ms --crash-on gift")], _ => {
    crashed = refusal("de: the helper exited with code 70").stderr
    resting = refusal(
      "de: the helper keeps crashing, and is resting for another 30s. Last time it exited with code 70"
    ).stderr
    expect run_command("lookup de", input: "gift\nab\ngift\ncd\n") == CommandResult {
      exit_code: 1,
      stdout: answer("de", "ab").stdout,
      stderr: crashed + resting + resting,
    }
  })
}

test "a resting helper's callers are told at once, for as long as the config says" with scenarios {
  with_daemon([dictionary("de", "--crash-on gift", `"rest": "5m"`)], _ => {
    _ = look_up("de gift gift")
    wait(299s)
    expect start_lookup("de brot").wait_for_exit(10ms) == 1 and Exec.calls.size == 3
    wait(1s)
    expect look_up("de brot") == answer("de", "brot")
  })
}

test "a helper that never answers is given up on" with scenarios {
  with_daemon([dictionary("de", "--buffered")], _ => {
    expect result_of(start_lookup("de a")) == refusal("de: the helper didn't answer in time")
  })
}

test "time limits are kept exactly, and not only when memory is next checked" with scenarios {
  sim.set_max_delay(0ms)  // Or the daemon's own calls would take time, which isn't the helper's.
  with_daemon(
    [
      dictionary("de", "", `"answer_limit": "300ms"`),
      dictionary("fr", "--load-time 0s", `"idle_limit": "300ms"`),
    ],
    daemon => {
      client = start_lookup("de a")
      expect client.wait_for_exit(290ms) is none and client.wait_for_exit(20ms) == 1

      _ = look_up("fr a")
      wait(290ms)
      expect log_of(daemon).last() == "fr: starting"
      wait(20ms)
      expect log_of(daemon).last() == "fr: gone, because it was idle for too long"
    },
  )
}

// The simulated machine has no terminals, so this gives the daemon a socket in place of the next,
// and returns the helper's end. test/terminal.py has real ones.
fn next_terminal() -> net.Conn {
  :ok(daemons_end, helpers_end) = Sockets.pair() else panic("there's room for two sockets")
  :ok(unused, _) = Sockets.pair() else panic("there's room for two more")
  Exec.open_terminal.answer_next(:ok(daemons_end, unused))
  Exec.set_modes.answer_next(:done)
  helpers_end
}

fn answer_on(terminal: net.Conn, question: Str, output: Str) {
  var asked = List<u8>()
  expect Net.read(terminal, edit asked, 4096) is :ok(_) and asked == "{question}\n".bytes
  expect Net.write(terminal, output) is :sent
}

const on_terminal = `"terminal": true`

test "a helper can be given a terminal" with scenarios {
  with_daemon([scripted(on_terminal)], _ => {
    Exec.register("scripted", Script { steps: [:sleep(1h)] })
    terminal = next_terminal()
    for word in ["eins", "zwei"] {
      client = start_lookup("de {word}")
      answer_on(terminal, word, "{word}!\n\n")
      expect result_of(client).stdout == "{word}!\n"
    }

    expect Exec.calls.size == 1 and Exec.start_settings[0].output is :conn(_)
  })
}

test "a terminal is read for a moment after its helper exits, and is then closed" with scenarios {
  with_daemon([scripted(on_terminal)], daemon => {
    Exec.register("scripted", Script { steps: [:sleep(1s)] })
    terminal = next_terminal()
    client = start_lookup("de a")
    wait(1.1s)
    answer_on(terminal, "a", "last words\n\n")
    wait(200ms)
    expect result_of(client).stdout == "last words\n"
    expect log_of(daemon) == ["de: starting", "de: gone, because it exited by itself"]
    expect Net.write(terminal, "too late\n\n") is not :sent
  })
}

test "a helper that can't be given a terminal is a clear error" with scenarios {
  with_daemon([scripted(on_terminal)], _ => {
    for _ in 0..2 { Exec.open_terminal.answer_next(:failed(:too_many)) }
    expect look_up("de a") == refusal("de: the helper couldn't start (too many files are open)")
  })
}

fn stopped(log: [Text]) -> List<Text> {
  log.filter_map(
    line => line.strip_suffix(": stopping, because memory ran short").map(name => "{name}")
  )
}

test "when memory is short, helpers go in the order that they fell idle" with scenarios {
  dictionaries = [
    dictionary("busy", "--answer-time 1m"),
    dictionary("de", "--exit-time 3s"),
    dictionary("fr", "--exit-time 3s"),
    dictionary("es"),
  ]
  with_daemon(dictionaries, daemon => {
    slow = start_lookup("busy a")
    for name in ["de", "fr", "es", "de"] { _ = look_up("{name} a") }

    // The shortage ends while the first is leaving, so it's the only one to go.
    set_available_megabytes(511)
    wait(3s)
    set_available_megabytes(512)
    wait(10s)
    expect stopped(log_of(daemon)) == ["fr"]

    set_available_megabytes(0)
    wait(10s)
    expect stopped(log_of(daemon)) == ["fr", "es", "de"]
    expect result_of(slow) == answer("busy", "a")
    expect look_up("fr b") == answer("fr", "b")
  })
}

type Conduct = asks | stays_silent | leaves

// A caller who connects while the daemon is held up.
data Arrival { language: Language, does: Conduct }

type Arrivals = List<Arrival> where it.size <= 12

fn expect_only_unwanted_helpers_go(arrivals: [Arrival]) {
  with_daemon([dictionary("de"), dictionary("fr")], daemon => {
    for name in ["de", "fr"] { _ = look_up("{name} a") }
    daemon.signal(:stop)
    set_available_megabytes(0)
    main_host().run_function(() => {
      var connections = List<net.Conn>()
      for arrival in arrivals {
        connection = connect("/run/oncall/{arrival.language.name}.sock")

        if arrival.does is :asks { expect Net.write(connection, "b\n") is :sent }
        if arrival.does is not :leaves { connections.push(connection) }
      }

      wait(2s)
      daemon.signal(:cont)
      wait(500ms)
    })

    unwanted = Language.all.filter(language => not arrivals.has(Arrival { language, does: :asks }))
    expect stopped(log_of(daemon)) == unwanted.map(language => "{language.name}")
  })
}

test "a lookup that was sent before memory was measured keeps its helper" (arrivals: Arrivals)
    with scenarios {
  expect_only_unwanted_helpers_go(arrivals)
}

test "a lookup keeps its helper from behind many callers who ask nothing" with scenarios {
  silent = List.filled(each(2, 50), Arrival { language: each(Language.all), does: :stays_silent })
  expect_only_unwanted_helpers_go(silent + [Arrival { language: each(Language.all), does: :asks }])
}

test "lookups are answered while /proc can't be read, and memory is watched again after"
    with scenarios {
  with_daemon([dictionary("de")], daemon => {
    write_file("/proc/meminfo", "")
    expect look_up("de a") == answer("de", "a")
    problem = "can't read memory use: /proc/meminfo has no MemAvailable"
    expect run_command("status") == refusal(problem)
    expect log_of(daemon).last()?.starts_with("can't read memory use") == true

    set_available_megabytes(0)
    wait(3s)
    expect stopped(log_of(daemon)) == ["de"]
  })
}

test "half an answer from a copy that crashed isn't passed on" with scenarios {
  with_daemon([scripted()], _ => {
    Exec.register_once("scripted", Script {
      steps: [:read_until("\n"), :stdout("half\n")],
      code: 1,
    })

    Exec.register("scripted", Script {
      steps: [:read_until("\n"), :stdout("whole\n\n"), :sleep(1h)],
    })

    expect look_up("de a").stdout == "whole\n"
  })
}

test "each copy's greeting is skipped" with scenarios {
  with_daemon([scripted(`"answers": "line", "greeting_lines": 1`)], _ => {
    Exec.register("scripted", Script {
      steps: [:stdout("hello\n"), :read_until("\n"), :stdout("entry\n")],
    })

    expect look_up("de a b").stdout == "entry\nentry\n" and Exec.calls.size == 2
  })
}

test "an answer that comes too late isn't given to the next caller" with scenarios {
  with_daemon([scripted()], _ => {
    Exec.register_once("scripted", Script {
      steps: [:read_until("\n"), :sleep(2m + 1s), :stdout("late\n\n"), :sleep(1h)],
      ignores_signals: true,
    })

    Exec.register("scripted", Script {
      steps: [:read_until("\n"), :stdout("mine\n\n"), :sleep(1h)],
    })

    first = start_lookup("de a")
    wait(1s)
    expect result_of(start_lookup("de b")).stdout == "mine\n"
    expect result_of(first) == refusal("de: the helper didn't answer in time")
  })
}

const overran = `wrote more than it was asked for (check "answers" in the config: an answer ends at an empty line)`

test "a helper that writes too much is replaced" with scenarios {
  with_daemon([scripted()], daemon => {
    Exec.register_once("scripted", Script {
      steps: [:read_until("\n"), :stdout("a\n\nb"), :sleep(1h)],
    })

    late = Script {
      steps: [:read_until("\n"), :stdout("c\n\n"), :sleep(1s), :stdout("d"), :sleep(1h)],
    }

    Exec.register("scripted", late)
    expect look_up("de a") == refusal("de: the helper {overran}")
    expect look_up("de b").stdout == "c\n"
    wait(2s)
    expect log_of(daemon).last() == "de: gone, because it {overran}"
  })
}

table Overrun | setting: Str                     | output: Str                | advice: Str {
  by_default  | ""                               | "run noun\n\nrun verb\n\n" | "an answer ends at an empty line"
  line        | `"answers": "line"`              | "run noun\nrun verb\n"     | "an answer is one line"
  until       | `"answers": {"until": "EOS"}`    | "run noun\nEOS\nmore"      | `an answer ends at "EOS"`
  until_odd   | `"answers": {"until": "\"é\\ "}` | "\"é\\ \nmore"             | `an answer ends at ""é\ "`
}

test "an overrun points to that dictionary's setting, wherever it's reported" with scenarios {
  overrun = each(Overrun.all)
  with_daemon([dictionary("de"), scripted(overrun.setting, name: "p")], daemon => {
    Exec.register("scripted", Script {
      steps: [:read_until("\n"), :stdout(overrun.output), :sleep(1h)],
      ignores_signals: true,
    })

    why = "wrote more than it was asked for (check \"answers\" in the config: {overrun.advice})"
    for _ in 0..2 { expect look_up("p run") == refusal("p: the helper {why}") }
    expect look_up("p run")
      == refusal("p: the helper keeps crashing, and is resting for another 30s. Last time it {why}")
    expect run_command("status").stdout.contains("  it {why}\n")

    wait(6s)
    expect run_command("status").stdout.contains("because it {why}; keeps crashing")
    expect log_of(daemon).last_items(3) == [
      "p: stopping, because it {why}",
      "p: killed, because it {why}",
      "p: the helper keeps crashing, and is resting for another 25s. Last time it {why}",
    ]
  })
}

test "SIGTERM tells the callers, stops the helpers and ends the daemon" with scenarios {
  with_daemon([dictionary("de", "--load-time 1m")], daemon => {
    client = start_lookup("de a")
    wait(1s)
    daemon.signal(:term)
    expect result_of(client) == refusal("de: the daemon is shutting down")
    expect daemon.wait_for_exit(1s) == 0
    expect log_of(daemon).last() == "de: gone, because the daemon is shutting down"
    expect look_up("de a").exit_code == 2
  })
}

test "any of the signals, even twice, tells a caller who's still asking, and gives helpers their time"
    with scenarios {
  with_daemon([dictionary("de", "--exit-time 3s")], daemon => {
    _ = look_up("de a")
    signal = each(unix.SignalKind.int, :term, :hup)
    received = main_host().run_function(() => {
      connection = connect("/run/oncall/de.sock")
      expect Net.write(connection, "unfinis") is :sent
      for _ in 0..2 {
        wait(1s)
        daemon.signal(signal)
      }

      read_to_end(connection)
    })

    expect received == "error the daemon is shutting down\n".bytes
    expect daemon.wait_for_exit(3s) == 0
    expect log_of(daemon).last() == "de: gone, because the daemon is shutting down"
  })
}

test "a second daemon, or an unknown dictionary, is an error" with scenarios {
  with_daemon([dictionary("de")], _ => {
    expect run_command("serve").stderr == "oncall: another daemon is using /run/oncall\n"
    expect look_up("xx a").stderr.contains("Is it running, with a socket of this name?")
    expect look_up("../de a").stderr.contains("a name can only have")
    expect look_up("de a") == answer("de", "a")
  })
}

test "XDG_CONFIG_HOME comes before HOME, and with no XDG_RUNTIME_DIR the folder has to be named"
    with scenarios {
  scenarios.run(
    main,
    autostart: false,
    settings: ["HOME=/home/ann", "XDG_CONFIG_HOME=/config"],
    files: [
      ("/config/oncall/config.json", `{"dictionaries": [{"name": "de", "command": ["cat"]}]}`),
      (
        "/home/ann/.config/oncall/config.json",
        `{"dictionaries": [{"name": "fr", "command": ["cat"]}]}`,
      ),
      ("/proc/meminfo", "MemAvailable: 8000000 kB\n"),
    ],
    () => {
      failed = run_command("serve")
      expect failed.exit_code == 2
      expect failed.stderr.contains("XDG_RUNTIME_DIR") and failed.stderr.contains("--sockets")

      daemon = start_command("serve --sockets run")
      expect becomes_true(1s, () => daemon.stderr().contains("ready"))
      status = run_command("status --sockets run").stdout
      expect status.contains("\nde ") and not status.contains("\nfr ")
    },
  )
}

data Visitor { arrives_after: Pause, hangs_up_after: Pause? }

type Visitors = List<Visitor> where it.size <= 8

test "whoever stays on the line gets their own answer, whenever the others come and go" (
  visitors: Visitors,
  is_stubborn: Bool,
) with scenarios {
  habits =
    "--load-time 200ms --answer-time 100ms --exit-time {if is_stubborn { "1h" } else { "1s" }}"
  with_daemon([dictionary("de", habits, `"idle_limit": "500ms"`)], _ => {
    var staying = List<(Text, HostProcess)>()
    for number, visitor in visitors {
      wait(visitor.arrives_after.time)
      client = start_lookup("de word{number}")
      if visitor.hangs_up_after is some(pause) {
        wait(pause.time)
        client.signal(:kill)
      } else {
        staying.push(("word{number}", client))
      }
    }

    for (word, client) in staying { expect result_of(client) == answer("de", word) }
  })
}

// What becomes of the machine's memory just before a happening.
type Supply = unchanged | short | plentiful

// Expects that the log has one copy's whole life after another, with no two at once.
fn expect_one_copy_at_a_time(log: [Text], name: Str) {
  var is_running = false
  for line in log {
    if line == "{name}: starting" or line == "{name}: starting without room" {
      expect not is_running
      is_running = true
    } else if line.starts_with("{name}: gone") or line.starts_with("{name}: killed") {
      expect is_running
      is_running = false
    }
  }

  expect not is_running
}

test "the rules hold together, through crashes, hang-ups, shortages and a shutdown" (
  day: Day<Language>,
  supplies: [Supply; longest_day],
  ends_early: Bool,
) with scenarios {
  habits = "--load-time 200ms --answer-time 100ms --crash-on poison"
  dictionaries = [
    dictionary("de", "{habits} --exit-time 1s", `"idle_limit": "5s", "rest": "3s"`),
    dictionary("fr", "{habits} --exit-time 1h", `"idle_limit": "1s", "grace": "2s"`),
  ]

  with_daemon(dictionaries, daemon => {
    var diary = Diary {}
    for at, happening in day {
      match supplies[at] {
        :unchanged => {}
        :short => set_available_megabytes(0)
        :plentiful => set_available_megabytes(8000)
      }

      diary.act_out(happening, language => language.name)
    }

    wait(if ends_early { 250ms } else { 1m })
    daemon.signal(:term)
    for call in diary.calls {
      result = result_of(call.client)
      expect diary.explains(call, result)
        or (ends_early and result == refusal("{call.name}: the daemon is shutting down"))
    }

    expect daemon.wait_for_exit(5s) == 0
    for name in ["de", "fr"] { expect_one_copy_at_a_time(log_of(daemon), name) }
    expect not daemon.stderr().contains("secret") and not daemon.stderr().contains("poison")
  })
}
