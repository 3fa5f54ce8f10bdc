// What the commands do with their arguments and their settings.
import server/scenarios { becomes_true, run_command, start_command }
import ./rig { answer, dictionary, look_up, with_daemon }

test "a second daemon, or an unknown dictionary, is an error" with scenarios {
  with_daemon([dictionary("de")], _ => {
    expect run_command("serve").stderr == "oncall: another daemon is using /run/oncall\n"
    expect look_up("xx a").stderr.contains("Is it running, with a socket of this name?")
    expect look_up("../de a").stderr.contains("a name can only have")
    expect look_up("de a") == answer("de", "a")
  })
}

test "XDG_CONFIG_HOME comes before HOME, and with no XDG_RUNTIME_DIR the folder has to be named"
    with scenarios {
  scenarios.run(
    main,
    autostart: false,
    settings: ["HOME=/home/ann", "XDG_CONFIG_HOME=/config"],
    files: [
      ("/config/oncall/config.json", `{"dictionaries": [{"name": "de", "command": ["cat"]}]}`),
      (
        "/home/ann/.config/oncall/config.json",
        `{"dictionaries": [{"name": "fr", "command": ["cat"]}]}`,
      ),
      ("/proc/meminfo", "MemAvailable: 8000000 kB\n"),
    ],
    () => {
      failed = run_command("serve")
      expect failed.exit_code == 2
      expect failed.stderr.contains("XDG_RUNTIME_DIR") and failed.stderr.contains("--sockets")

      daemon = start_command("serve --sockets run")
      expect becomes_true(1s, () => daemon.stderr().contains("ready"))
      status = run_command("status --sockets run").stdout
      expect status.contains("\nde ") and not status.contains("\nfr ")
    },
  )
}
