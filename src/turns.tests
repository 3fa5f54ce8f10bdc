// Callers share one helper, and each gets only its own answer.
import server/scenarios { HostProcess, run_command, wait }
import ./rig { Pause, answer, dictionary, log_of, look_up, result_of, start_lookup, with_daemon }

test "the first lookup starts the helper, and later ones share it" with scenarios {
  with_daemon([dictionary("de"), dictionary("fr")], daemon => {
    wait(1m)
    expect Exec.calls.size == 0
    clients = ["eins", "zwei", "drei"].map(word => (word, start_lookup("de {word}")))
    for (word, client) in clients { expect result_of(client) == answer("de", word) }
    expect run_command("lookup de", input: "a\nb").stdout == look_up("de a b").stdout
    expect log_of(daemon) == ["de: starting"] and Exec.calls.size == 1
  })
}

test "the next caller doesn't get the answer of one who hung up" with scenarios {
  with_daemon([dictionary("de", "--answer-time 10s")], _ => {
    impatient = start_lookup("de first")
    wait(5s)
    impatient.signal(:kill)
    expect look_up("de second") == answer("de", "second") and Exec.calls.size == 1
  })
}

test "a hang-up withdraws that lookup, and no other" with scenarios {
  with_daemon(
    [dictionary("de", "--answer-time 10s"), dictionary("fr", "--answer-time 10s --crash-on gone")],
    daemon => {
      clients = ["de a", "fr b", "fr gone", "fr c", "de d"].map(arguments => {
        wait(100ms)
        start_lookup(arguments)
      })

      wait(1s)
      clients[2].signal(:kill)
      expect [0, 1, 3, 4].map(at => result_of(clients[at]))
        == [answer("de", "a"), answer("fr", "b"), answer("fr", "c"), answer("de", "d")]
      expect log_of(daemon) == ["de: starting", "fr: starting"]
    },
  )
}

data Visitor { arrives_after: Pause, hangs_up_after: Pause? }

type Visitors = List<Visitor> where it.size <= 8

test "whoever stays on the line gets their own answer, whenever the others come and go" (
  visitors: Visitors,
  is_stubborn: Bool,
) with scenarios {
  habits =
    "--load-time 200ms --answer-time 100ms --exit-time {if is_stubborn { "1h" } else { "1s" }}"
  with_daemon([dictionary("de", habits, `"idle_limit": "500ms"`)], _ => {
    var staying = List<(Text, HostProcess)>()
    for number, visitor in visitors {
      wait(visitor.arrives_after.time)
      client = start_lookup("de word{number}")
      if visitor.hangs_up_after is some(pause) {
        wait(pause.time)
        client.signal(:kill)
      } else {
        staying.push(("word{number}", client))
      }
    }

    for (word, client) in staying { expect result_of(client) == answer("de", word) }
  })
}
