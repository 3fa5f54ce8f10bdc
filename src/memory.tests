// Which helpers give way when memory runs short.
import net
import server/scenarios { main_host, run_command, wait, write_file }
import ./rig {
  Language, answer, connect, dictionary, log_of, look_up, refusal, result_of,
  set_available_megabytes, start_lookup, with_daemon,
}

fn stopped(log: [Text]) -> List<Text> {
  log.filter_map(
    line => line.strip_suffix(": stopping, because memory ran short").map(name => "{name}")
  )
}

test "when memory is short, helpers go in the order that they fell idle" with scenarios {
  dictionaries = [
    dictionary("busy", "--answer-time 1m"),
    dictionary("de", "--exit-time 3s"),
    dictionary("fr", "--exit-time 3s"),
    dictionary("es"),
  ]
  with_daemon(dictionaries, daemon => {
    slow = start_lookup("busy a")
    for name in ["de", "fr", "es", "de"] { _ = look_up("{name} a") }

    // The shortage ends while the first is leaving, so it's the only one to go.
    set_available_megabytes(511)
    wait(3s)
    set_available_megabytes(512)
    wait(10s)
    expect stopped(log_of(daemon)) == ["fr"]

    set_available_megabytes(0)
    wait(10s)
    expect stopped(log_of(daemon)) == ["fr", "es", "de"]
    expect result_of(slow) == answer("busy", "a")
    expect look_up("fr b") == answer("fr", "b")
  })
}

type Conduct = asks | stays_silent | leaves

// A caller who connects while the daemon is held up.
data Arrival { language: Language, does: Conduct }

type Arrivals = List<Arrival> where it.size <= 12

fn expect_only_unwanted_helpers_go(arrivals: [Arrival]) {
  with_daemon([dictionary("de"), dictionary("fr")], daemon => {
    for name in ["de", "fr"] { _ = look_up("{name} a") }
    daemon.signal(:stop)
    set_available_megabytes(0)
    main_host().run_function(() => {
      var connections = List<net.Conn>()
      for arrival in arrivals {
        connection = connect("/run/oncall/{arrival.language.name}.sock")

        if arrival.does is :asks { expect Net.write(connection, "b\n") is :sent }
        if arrival.does is not :leaves { connections.push(connection) }
      }

      wait(2s)
      daemon.signal(:cont)
      wait(500ms)
    })

    unwanted = Language.all.filter(language => not arrivals.has(Arrival { language, does: :asks }))
    expect stopped(log_of(daemon)) == unwanted.map(language => "{language.name}")
  })
}

test "a lookup that was sent before memory was measured keeps its helper" (arrivals: Arrivals)
    with scenarios {
  expect_only_unwanted_helpers_go(arrivals)
}

test "a lookup keeps its helper from behind many callers who ask nothing" with scenarios {
  silent = List.filled(each(2, 50), Arrival { language: each(Language.all), does: :stays_silent })
  expect_only_unwanted_helpers_go(silent + [Arrival { language: each(Language.all), does: :asks }])
}

test "lookups are answered while /proc can't be read, and memory is watched again after"
    with scenarios {
  with_daemon([dictionary("de")], daemon => {
    write_file("/proc/meminfo", "")
    expect look_up("de a") == answer("de", "a")
    problem = "can't read memory use: /proc/meminfo has no MemAvailable"
    expect run_command("status") == refusal(problem)
    expect log_of(daemon).last()?.starts_with("can't read memory use") == true

    set_available_megabytes(0)
    wait(3s)
    expect stopped(log_of(daemon)) == ["de"]
  })
}
