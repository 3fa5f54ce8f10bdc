stet 55 sha384:26ddffcae810c9e652173bd82c143449b901fbec22662ef3d37be99e9c436ea6b13803723d2f2c6d0cbd96cded67af8a

// All that this program may access. If its code needs more, stet check says what to add.
limits src/main.stet
  may read $--config, $XDG_CONFIG_HOME/oncall/config.json, $HOME/.config/oncall/config.json, /proc
  may edit $--sockets, $XDG_RUNTIME_DIR/oncall
  may listen on $--sockets, $XDG_RUNTIME_DIR/oncall
  may connect to $--sockets, $XDG_RUNTIME_DIR/oncall
  // The helpers are whatever commands the user has put in her config.
  may run anything
  only src/helper may use exec.any_program
  // It's only given the system's own full path for the sockets' folder.
  only src/folder may use system.any_path
