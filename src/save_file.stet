// A garden's files in the game's own folder: NAME.garden is its save, and a game that has it open
// holds a lock on NAME.lock.
import io
import settings
import ./save { Save }

pub type Name = Text
  where 1 <= it.size <= 20 and it.bytes.all(c => c is 'a'..='z' | '0'..='9'),
    "must be 1 to 20 of a-z and 0-9"

pub const default_name: Name = "home"

pub table Obstacle | message: LogLine {
  in_use           | "it's open in another game"
  saved_elsewhere  | "another game has saved it since this one began"
}

pub Obstacle is Shown {
  fn text(self) -> LogLine { @message }
}

// The lock may only be had partway through a game, by a save in the view's task.
pub shared port HeldLock = LockHolder { is_held, hold }
default HeldLock = LockHolder {}

pub type LockHolder { lock: io.Lock? = none }

pub fn LockHolder.is_held(self) -> Bool { @lock is not none }

pub fn LockHolder.hold(edit self, take lock: io.Lock) { @lock = lock }

pub type SaveFile { name: Name, contents_when_opened: List<u8>? }

// Returns the file, and what was saved in it unless the name is unused.
pub fn open(take name: Name) -> (SaveFile, Save?) {
  // A save that's refused is left untouched.
  claim never uses files except [files.read, io.make_folders, io.lock]

  // With nowhere to put a lock, play goes on. Each save tries again, and says why it can't.
  {
    HeldLock.hold(try_lock(name) else fail Obstacle.in_use)
  } catch io.Error(_) | settings.Invalid(_) {}

  contents = read(name)
  saved = if contents is some(found) { save.decode(found) } else { none }
  (SaveFile { name, contents_when_opened: contents }, saved)
}

pub fn SaveFile.write(self, game: Save) {
  claim before io.save(_, written, _) { save.decode(written) returned _ }
  claim never uses files except [files.read, io.make_folders, io.lock, io.save]
  claim if succeeds { io.save returned _ }

  contents = save.encode(game)
  _ = save.decode(contents)  // One that wouldn't open mustn't replace one that does.
  @ensure_locked()
  io.save(path(@name), contents)
}

// Even a game that has the lock tries for it, in case the folder has been removed in the meantime.
fn SaveFile.ensure_locked(self) {
  new_lock = try_lock(@name)
  if not HeldLock.is_held() {
    if new_lock is none { fail Obstacle.in_use }
    if read(@name) != @contents_when_opened { fail Obstacle.saved_elsewhere }
  }

  if take new_lock is some(lock) { HeldLock.hold(lock) }
}

// Returns none if it's locked already.
fn try_lock(name: Name) -> io.Lock? {
  io.make_folders(folder())
  io.lock("{folder()}/{name}.lock", 0s) catch io.Error { reason: :busy, .. } { none }
}

// Returns none if there's no save, or no place where one could be.
fn read(name: Name) -> List<u8>? {
  io.read(path(name)) catch io.Error { reason: :missing | :not_folder, .. } | settings.Invalid(_) {
    none
  }
}

fn path(name: Name) -> Path { "{folder()}/{name}.garden" }

fn folder() -> Path {
  settings.path("XDG_STATE_HOME/three-robots")
    else settings.path("LOCALAPPDATA/three-robots")
    else settings.path("HOME/.local/state/three-robots")
    else fail settings.invalid("HOME", "it isn't set")
}
