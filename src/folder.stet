// The private folder that holds the sockets, and who may be at the other end of one.
import cli
import error
import file_details
import io
import net
import settings
import sockets
import unix

pub fn find(given: cli.File?) -> Path {
  given?.path()
    else settings.path("XDG_RUNTIME_DIR/oncall")
    else fail settings.invalid("XDG_RUNTIME_DIR", "it isn't set, so name a folder with --sockets")
}

pub fn dictionary_socket(folder: Path, name: Str) -> Path { "{folder}/{name}.sock" }

pub fn status_socket(folder: Path) -> Path { "{folder}/status" }

// Makes the folder this daemon's, until the lock is dropped or the process ends.
pub fn occupy(folder: Path) -> io.Lock {
  // The folder is this user's, gives nobody else any right, and has no other daemon in it.
  claim if succeeds {
    last file_details.metadata(folder, true) returned some(found)
      and last Process.user returned user
      and found.user == user
      and (found.mode & 0o077) == 0
      and io.lock returned _
  }

  io.make_private_folders(folder, durable: false)
  if not (file_details.metadata(folder, true) is some(found) and is_private(found)) {
    fail error.other("{folder.display()} has to be yours, and closed to everyone else (mode 700)")
  }

  io.lock("{folder}/lock", 0s) catch io.Error { reason: :busy, .. } {
    fail error.other("another daemon is using {folder.display()}")
  }
}

fn is_private(folder: unix.Metadata) -> Bool {
  folder.user == Process.user() and (folder.mode & 0o077) == 0
}

// Whether the kernel says that the other end runs as this user. Root gets no exception.
pub fn is_same_user(connection: net.Conn) -> Bool {
  claim if result {
    last Sockets.peer_credentials(connection) returned :known(peer)
      and last Process.user returned user
      and peer.user == user
  }

  Sockets.peer_credentials(connection) is :known(peer) and peer.user == Process.user()
}
