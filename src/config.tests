fn problem(entries: Str) -> Text {
  _ = json.decode_strict<Config>("\{\"dictionaries\": [{entries}]}") catch e { return "{e}" }
  ""
}

test "a dictionary needs only a name and a command" {
  config = json.decode<Config>(`{"dictionaries": [{"name": "de", "command": ["duden", "-q"]}]}`)
  expect config.dictionaries == [Dictionary { name: "de", command: ["duden", "-q"] }]
}

expect problem(`{"name": "de", "command": ["a"], "answers": "line"}`) == ""
expect problem(`{"name": "de", "command": ["a"], "answers": {"until": "."}}`) == ""
expect problem(`{"name": "../de", "command": ["a"]}`).contains("a name can only have")
expect problem(`{"name": "", "command": ["a"]}`).contains("a name can only have")
expect problem(`{"name": "de", "command": []}`).contains("needs a program")

expect problem(`{"name": "de", "command": ["a"]}, {"name": "de", "command": ["b"]}`)
  .contains("the same name")

expect problem(`{"name": "de", "command": ["a"], "size": "210M"}`) == ""
expect problem(`{"name": "de", "command": ["a"], "size": "lots"}`).contains("size")
