// What the daemon does when its folder is changed under it.
import file_details
import io
import server/scenarios { HostProcess, becomes_true, main_host, run_command, start_command, wait }
import ./rig { answer, dictionary, log_of, look_up, refusal, result_of, start_lookup, with_daemon }

const sockets_are_gone = "stopping, because its sockets are gone from /run/oncall"

// Does this to the daemon's machine, as another program might.
fn meddle(change: fn() fails io.Error) {
  main_host().run_function(() => change() catch e { panic("{e}") })
}

test "when the folder is removed the daemon stops, so the next one has the only copy"
    with scenarios {
  with_daemon([dictionary("de")], daemon => {
    expect look_up("de alt") == answer("de", "alt")
    meddle(() => io.remove_tree("/run/oncall"))
    expect daemon.wait_for_exit(5s) == 1
    expect log_of(daemon) == [
      "de: starting",
      sockets_are_gone,
      "de: stopping, because the daemon is shutting down",
      "de: gone, because the daemon is shutting down",
    ]

    meddle(() => { expect not io.exists("/run/oncall") })
    fresh = start_command("serve")
    expect becomes_true(1s, () => fresh.stderr().contains("ready"))
    expect look_up("de neu") == answer("de", "neu") and log_of(fresh) == ["de: starting"]
  })
}

// All that a caller, or the next daemon, has to go through to find this one.
type Target = parent | folder | lock | status | wake | first_socket | last_socket

table path_of(target: Target) -> Path {
  :parent       => "/run"
  :folder       => "/run/oncall"
  :lock         => "/run/oncall/lock"
  :status       => "/run/oncall/status"
  :wake         => "/run/oncall/wake"
  :first_socket => "/run/oncall/de.sock"
  :last_socket  => "/run/oncall/fr.sock"
}

type Fate = removed | renamed | now_a_file | now_a_folder | now_a_link | now_a_loop

fn befall(path: Path, fate: Fate) {
  if fate is :renamed { io.rename(path, "{path}.old") } else { io.remove_tree(path) }
  match fate {
    :removed | :renamed => {}
    :now_a_file => io.save(path, "somebody else's")
    :now_a_folder => io.make_private_folders(path)
    :now_a_link => file_details.make_symlink("/home", path)
    :now_a_loop => file_details.make_symlink(path, path)
  }
}

fn changes_to_disk() -> Int { main_host().edit_disk((edit disk) => disk.changes_tried) }

type Activity = asleep | idle | answering

test "however its sockets are lost, the daemon shuts down in good order and touches nothing"
    with scenarios {
  with_daemon([dictionary("de", "--answer-time 30s"), dictionary("fr")], daemon => {
    activity = each(Activity.all)
    if activity is :idle { _ = look_up("fr a") }
    var waiting = List<HostProcess>()
    if activity is :answering { waiting = ["a", "b"].map(word => start_lookup("de {word}")) }
    wait(3s)

    (target, fate) = (each(Target.all), each(Fate.all))
    meddle(() => befall(path_of(target), fate))
    changes = changes_to_disk()
    expect daemon.wait_for_exit(5s) == 1
    expect log_of(daemon).count(line => line == sockets_are_gone) == 1
    for client in waiting {
      expect result_of(client) == refusal("de: the daemon is shutting down")
    }

    if activity is not :asleep {
      // As on SIGTERM, the kill only sweeps the group of a helper that's gone already.
      expect Exec.signals == [:term, :cont, :kill]
      expect log_of(daemon).last()?.ends_with("gone, because the daemon is shutting down") == true
    }

    expect changes_to_disk() == changes
  })
}

// What may go on around a folder that stays intact.
type Bustle = other_file(Fate) | touch(Target) | second_name_for_lock | second_daemon | look_up

type Bustles = List<Bustle> where it.size <= 8

test "whatever else goes on in its folder, the daemon keeps serving" (bustles: Bustles)
    with scenarios {
  with_daemon([dictionary("de"), dictionary("fr")], daemon => {
    other: Path = "/run/oncall/other.sock"
    for bustle in bustles {
      meddle(() => for path in [other, "{other}.old"] { io.remove_tree(path) })
      match bustle {
        :other_file(fate) => meddle(() => {
          io.save(other, "")
          befall(other, fate)
        })
        :touch(target) => meddle(() => file_details.chmod(path_of(target), 0o700))
        :second_name_for_lock => meddle(() => file_details.make_hard_link(path_of(:lock), other))
        :second_daemon => { expect run_command("serve").exit_code == 2 }
        :look_up => { expect look_up("de a") == answer("de", "a") }
      }

      wait(1.5s)
    }

    expect daemon.wait_for_exit(10s) is none and look_up("fr a") == answer("fr", "a")
    daemon.signal(:term)
    expect daemon.wait_for_exit(1s) == 0
  })
}
