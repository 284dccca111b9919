// A garden's files in the game's own folder: NAME.garden is its save, and a game that has it open
// holds a lock on NAME.lock.
import io
import settings
import ./save { Save }

pub type Name = Text
  where 1 <= it.size <= 20 and it.bytes.all(c => c is 'a'..='z' | '0'..='9'),
    "must be 1 to 20 of a-z and 0-9"

pub const default_name: Name = "home"

pub table Obstacle | message: LogLine {
  in_use           | "it's open in another game"
}

pub Obstacle is Shown {
  fn text(self) -> LogLine { @message }
}

pub type SaveFile { name: Name, lock: io.Lock }

// Returns the file, and what was saved in it unless the name is unused.
pub fn open(take name: Name) -> (SaveFile, Save?) {
  lock = try_lock(name) else fail Obstacle.in_use
  saved = if read(name) is some(contents) { save.decode(contents) } else { none }
  (SaveFile { name, lock }, saved)
}

pub fn SaveFile.write(self, game: Save) { io.save(path(@name), save.encode(game)) }

// Returns none if it's locked already.
fn try_lock(name: Name) -> io.Lock? {
  io.make_folders(folder())
  io.lock("{folder()}/{name}.lock", 0s) catch io.Error { reason: :busy, .. } { none }
}

fn read(name: Name) -> List<u8>? {
  io.read(path(name)) catch io.Error { reason: :missing, .. } { none }
}

fn path(name: Name) -> Path { "{folder()}/{name}.garden" }

fn folder() -> Path {
  settings.path("XDG_STATE_HOME/three-robots")
    else settings.path("LOCALAPPDATA/three-robots")
    else settings.path("HOME/.local/state/three-robots")
    else fail settings.invalid("HOME", "it isn't set")
}
