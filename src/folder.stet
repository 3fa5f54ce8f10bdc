// The private folder that holds the sockets, and who may be at the other end of one.
import cli
import error
import file_details
import io
import net
import settings
import sockets
import system
import unix

pub fn find(given: cli.File?) -> Path {
  given?.path()
    else settings.path("XDG_RUNTIME_DIR/oncall")
    else fail settings.invalid("XDG_RUNTIME_DIR", "it isn't set, so name a folder with --sockets")
}

pub fn dictionary_socket(folder: Path, name: Str) -> Path { "{folder}/{name}.sock" }

pub fn status_socket(folder: Path) -> Path { "{folder}/status" }

pub fn wake_socket(folder: Path) -> Path { "{folder}/wake" }

// What a socket is for. A dictionary is named by its position in the config.
pub type Socket = lookup(dictionary: Int) | wake | status

// Every socket that the daemon has for these dictionaries.
pub fn all_sockets(folder: Path, names: [Text]) -> List<(Socket, Path)> {
  var all = List<(Socket, Path)>()
  for at, name in names { all.push((:lookup(at), dictionary_socket(folder, name))) }
  all.push((:wake, wake_socket(folder)))
  all.push((:status, status_socket(folder)))
  all
}

// The folder, or a file that the daemon keeps in it, as it was at the start. If `path` was a link
// even then, this is what it led to.
data Kept { path: Path, is_link: Bool, original: unix.Metadata }

// One daemon's hold on the folder. The lock, the sockets and so the folder all stay in use, so
// Linux gives no new file one of their inode numbers.
pub type Occupancy { pub readonly folder: Path, full_path: Path, lock: io.Lock, kept: List<Kept> }

// Makes the folder this daemon's, until the result is dropped or the process ends.
pub fn occupy(folder: Path) -> Occupancy {
  // The folder is this user's, gives nobody else any right, and has no other daemon in it.
  claim if succeeds { io.lock returned _ }
  claim before io.lock(_, _, _) {
    last file_details.metadata(folder, true) returned some(found)
      and last Process.user returned user
      and found.user == user
      and (found.mode & 0o077) == 0
  }

  io.make_private_folders(folder, durable: false)
  if not (file_details.metadata(folder, true) is some(found) and is_private(found)) {
    fail error.other("{folder.display()} has to be yours, and closed to everyone else (mode 700)")
  }

  lock = io.lock("{folder}/lock", 0s) catch io.Error { reason: :busy, .. } {
    fail error.other("another daemon is using {folder.display()}")
  }

  // The name is kept too, since callers may come through a link in it.
  full_path = full_path_of(folder)
  kept = [Kept.at(folder), Kept.at(full_path), Kept.at("{full_path}/lock")]
  Occupancy { folder, full_path, lock, kept }
}

// A relative name would follow the working folder through a rename.
fn full_path_of(folder: Path) -> Path {
  // This is the system's own path for the folder that the user named, so no data chooses it.
  if folder.display().starts_with("/") { folder } else { system.any_path(io.real_path(folder)) }
}

// Call this once all the sockets are listening.
pub fn Occupancy.note_sockets(edit self, names: [Text]) {
  for (_, path) in all_sockets(@full_path, names) { @kept.push(Kept.at(path)) }
}

// Whether the folder, or any file that's kept there, is known to have gone from its path.
pub fn Occupancy.is_lost(self) -> Bool {
  claim result == (Kept.is_gone returned true)

  for kept in @kept {
    if kept.is_gone() { return true }
  }

  false
}

fn Kept.at(path: Path) -> Kept {
  is_link = file_details.metadata(path, false)?.kind is some(:link)
  original = file_details.metadata(path, is_link)
    else fail error.other("{path.display()} was removed while the daemon was starting")
  Kept { path, is_link, original }
}

fn Kept.is_gone(self) -> Bool {
  // It's gone just if the system says that its path leads nowhere, or to another file. Any other
  // failure, such as running out of open files, says nothing about it.
  claim file_details.metadata.calls.size == 1
  claim before file_details.metadata(path, follow) { identical(path, @path) and follow == @is_link }
  claim result
    == (file_details.metadata returned none
      or (any file_details.metadata failed e { e.reason is :invalid })
      or any file_details.metadata returned some(found) {
        found.device != @original.device
          or found.inode != @original.inode
          or found.kind != @original.kind
      })

  // The path was valid at the start, so :invalid means that it's now a loop of links.
  present = file_details.metadata(@path, @is_link) catch e { return e.reason is :invalid }
  not (present is some(found) and found.is_same_file(@original) and found.kind == @original.kind)
}

fn is_private(folder: unix.Metadata) -> Bool {
  folder.user == Process.user() and (folder.mode & 0o077) == 0
}

// Whether the kernel says that the other end runs as this user. Root gets no exception.
pub fn is_same_user(connection: net.Conn) -> Bool {
  claim if result {
    last Sockets.peer_credentials(connection) returned :known(peer)
      and last Process.user returned user
      and peer.user == user
  }

  Sockets.peer_credentials(connection) is :known(peer) and peer.user == Process.user()
}
