// A garden's files in the game's own folder: NAME.garden is its save, and NAME.lock is its lock.
//
// Two things keep a game from overwriting another's play:
// 1. A game holds the lock while it has the garden open, which keeps a second game out.
// 2. The lock can be deleted, or be out of reach. So a game also replaces the save only if that's
//    missing or is its own, and hasn't changed since it looked.
import file_changes { Snapshot }
import io
import settings
import sha256 { sha256 }
import unix { Process }
import ./garden_name { Name }
import ./save { Save }

pub table Obstacle | message: LogLine {
  in_use           | "it's open in another game"
  saved_elsewhere  | "another game has saved it since this one began"
}

pub Obstacle is Shown {
  fn text(self) -> LogLine { @message }
}

// What this game knows of its garden's files.
pub type SaveFile {
  garden: Name,
  // This is none until the game has been able to take it.
  lock: io.Lock? = none,
  // The digests of the save that it last read or wrote, and of any that it has tried to write
  // since. One that failed may already have replaced the file.
  own_saves: List<[u8; 32]> = [],
}

// The game's one SaveFile. It's a port because the view and a signal save from different tasks.
pub shared port Opened = SaveFile { name, has_lock, keep_lock, is_own, note_attempt, note_contents }

pub fn SaveFile.name(self) -> Name { @garden }

pub fn SaveFile.has_lock(self) -> Bool { @lock is not none }

pub fn SaveFile.keep_lock(edit self, take lock: io.Lock) { @lock = lock }

pub fn SaveFile.is_own(self, contents: [u8]) -> Bool { @own_saves.has(sha256(contents)) }

// The file may hold these bytes from now on.
pub fn SaveFile.note_attempt(edit self, contents: [u8]) { @own_saves.push_unique(sha256(contents)) }

// The file is known to hold these bytes.
pub fn SaveFile.note_contents(edit self, contents: [u8]) { @own_saves = [sha256(contents)] }

// Returns the file, to provide as `Opened`, and what was saved in it unless the name is unused.
pub fn open(name: Name) -> (SaveFile, Save?) {
  // A save that's refused is left untouched.
  claim never uses files except [files.read, io.make_folders, io.lock]

  // With nowhere to put a lock, play goes on. Each save tries again, and says why it can't.
  var file = SaveFile { garden: name }
  {
    file.keep_lock(try_lock(name) else fail Obstacle.in_use)
  } catch io.Error(_) | settings.Invalid(_) {}

  contents = read(name) else return (file, none)
  file.note_contents(contents)
  (file, save.decode(contents))
}

pub fn write(game: Save) {
  claim before Snapshot.replace_if_unchanged(_, _, written, _) { save.decode(written) returned _ }
  claim never uses files except [
    files.read,
    io.make_folders,
    io.lock,
    Snapshot.replace_if_unchanged,
  ]
  claim if succeeds { Snapshot.replace_if_unchanged returned _ }

  // The lock can be deleted, so it's this that keeps another game's play safe.
  claim before Snapshot.replace_if_unchanged(replaced, _, _, _) {
    if replaced.bytes is some(found) { last Opened.is_own(found) returned true }
  }

  name = Opened.name()
  contents = save.encode(game)
  _ = save.decode(contents)  // One that wouldn't open mustn't replace one that does.
  loop {
    new_lock = renew_lock(name)
    replaced = read_own_save(name)

    // This comes second, so that a game which may not save doesn't go on to keep others out.
    if take new_lock is some(lock) { Opened.keep_lock(lock) }

    // Unlike `io.update`, this writes even the same bytes, so that opening finds a full disk.
    Opened.note_attempt(contents)
    replaced.replace_if_unchanged(path(name), contents) catch io.Error { reason: :changed, .. } {
      continue  // It may only have been deleted.
    }

    Opened.note_contents(contents)
    return
  }
}

// Even a game that has the lock tries for it, in case it has been deleted. Returns none if it's
// busy, since that may be this game's own. If the game has never had it, that's a failure.
fn renew_lock(name: Name) -> io.Lock? {
  new_lock = try_lock(name)
  if new_lock is none and not Opened.has_lock() { fail Obstacle.in_use }
  new_lock
}

// Fails if there's a save, and it isn't this game's own.
fn read_own_save(name: Name) -> Snapshot {
  contents = read(name)
  if contents is some(found) and not Opened.is_own(found) { fail Obstacle.saved_elsewhere }
  Snapshot { bytes: contents }
}

// Returns none if it's locked already.
fn try_lock(name: Name) -> io.Lock? {
  io.make_folders(folder())
  io.lock("{folder()}/{name}.lock", 0s) catch io.Error { reason: :busy, .. } { none }
}

// Returns none if there's no save, or no place where one could be.
fn read(name: Name) -> List<u8>? {
  io.read(path(name)) catch io.Error { reason: :missing | :not_folder, .. } | settings.Invalid(_) {
    none
  }
}

fn path(name: Name) -> Path { "{folder()}/{name}.garden" }

fn folder() -> Path {
  settings.path("XDG_STATE_HOME/three-robots")
    else windows_folder()
    else settings.path("HOME/.local/state/three-robots")
    else fail settings.invalid("HOME", "it isn't set")
}

fn windows_folder() -> Path? {
  if Process.system() is :windows { settings.path("LOCALAPPDATA/three-robots") } else { none }
}
