// A garden's files in the game's own folder: NAME.garden is its save, and a game that has it open
// holds a lock on NAME.lock.
import file_changes { Snapshot }
import io
import settings
import sha256 { sha256 }
import unix { Process }
import ./garden_name { Name }
import ./save { Save }

pub table Obstacle | message: LogLine {
  in_use           | "it's open in another game"
  saved_elsewhere  | "another game has saved it since this one began"
}

pub Obstacle is Shown {
  fn text(self) -> LogLine { @message }
}

// The lock may only be had partway through a game, by a save in the view's task.
pub shared port HeldLock = LockHolder { is_held, hold }
default HeldLock = LockHolder {}

pub type LockHolder { lock: io.Lock? = none }

pub fn LockHolder.is_held(self) -> Bool { @lock is not none }

pub fn LockHolder.hold(edit self, take lock: io.Lock) { @lock = lock }

// What the save may hold if no other game has written it: what this game last read or saved, and
// what it has tried to save since. A save that fails may already have replaced the file.
pub shared port Familiar = Digests { has, add, reset_to }
default Familiar = Digests {}

pub type Digests { digests: List<[u8; 32]> = [] }

pub fn Digests.has(self, contents: [u8]) -> Bool { @digests.has(sha256(contents)) }

pub fn Digests.add(edit self, contents: [u8]) { @digests.push_unique(sha256(contents)) }

pub fn Digests.reset_to(edit self, contents: [u8]) { @digests = [sha256(contents)] }

pub type SaveFile { name: Name }

// Returns the file, and what was saved in it unless the name is unused.
pub fn open(take name: Name) -> (SaveFile, Save?) {
  // A save that's refused is left untouched.
  claim never uses files except [files.read, io.make_folders, io.lock]

  // With nowhere to put a lock, play goes on. Each save tries again, and says why it can't.
  {
    HeldLock.hold(try_lock(name) else fail Obstacle.in_use)
  } catch io.Error(_) | settings.Invalid(_) {}

  contents = read(name) else return (SaveFile { name }, none)
  Familiar.reset_to(contents)
  (SaveFile { name }, save.decode(contents))
}

pub fn SaveFile.write(self, game: Save) {
  claim before Snapshot.replace_if_unchanged(_, _, written, _) { save.decode(written) returned _ }
  claim never uses files except [
    files.read,
    io.make_folders,
    io.lock,
    Snapshot.replace_if_unchanged,
  ]
  claim if succeeds { Snapshot.replace_if_unchanged returned _ }

  // The lock can be deleted, so it's this that keeps another game's play safe.
  claim before Snapshot.replace_if_unchanged(replaced, _, _, _) {
    if replaced.bytes is some(found) { last Familiar.has(found) returned true }
  }

  contents = save.encode(game)
  _ = save.decode(contents)  // One that wouldn't open mustn't replace one that does.
  loop {
    replaced = @prepare_to_replace()
    Familiar.add(contents)

    // Unlike `io.update`, this writes even the same bytes, so that opening finds a full disk.
    replaced.replace_if_unchanged(path(@name), contents) catch io.Error { reason: :changed, .. } {
      continue  // It may only have been deleted.
    }

    Familiar.reset_to(contents)
    return
  }
}

// Returns what the save holds, if this game may replace that. Even a game that has the lock tries
// for it, in case it has been deleted in the meantime.
fn SaveFile.prepare_to_replace(self) -> Snapshot {
  new_lock = try_lock(@name)
  if new_lock is none and not HeldLock.is_held() { fail Obstacle.in_use }

  contents = read(@name)
  if contents is some(found) and not Familiar.has(found) { fail Obstacle.saved_elsewhere }
  if take new_lock is some(lock) { HeldLock.hold(lock) }
  Snapshot { bytes: contents }
}

// Returns none if it's locked already.
fn try_lock(name: Name) -> io.Lock? {
  io.make_folders(folder())
  io.lock("{folder()}/{name}.lock", 0s) catch io.Error { reason: :busy, .. } { none }
}

// Returns none if there's no save, or no place where one could be.
fn read(name: Name) -> List<u8>? {
  io.read(path(name)) catch io.Error { reason: :missing | :not_folder, .. } | settings.Invalid(_) {
    none
  }
}

fn path(name: Name) -> Path { "{folder()}/{name}.garden" }

fn folder() -> Path {
  settings.path("XDG_STATE_HOME/three-robots")
    else windows_folder()
    else settings.path("HOME/.local/state/three-robots")
    else fail settings.invalid("HOME", "it isn't set")
}

fn windows_folder() -> Path? {
  if Process.system() is :windows { settings.path("LOCALAPPDATA/three-robots") } else { none }
}
