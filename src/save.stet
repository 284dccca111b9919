// What's kept of a game, and its bytes: a CRC-32, and then the Save in Stet's binary format.
import bytes { Bytes }
import crc
import ./diary { Diary }
import ./floor { Spot }
import ./greenhouse { Greenhouse }
import ./schedule { RobotId }
import ./soundness
import ./speed { Speed }

const checksum_size = 4

pub data Save {
  greenhouse: Greenhouse,
  diary: Diary,
  cursor: Spot,
  selected: RobotId,
  speed: Speed,
}

pub Save is Bytes { is_saved = true }

pub table Flaw | message: LogLine {
  damaged      | "its save is damaged"
  unsound      | "its save breaks the game's rules"
}

pub Flaw is Shown {
  fn text(self) -> LogLine { @message }
}

// Whether these bytes are that save's, whole and undamaged.
pub spec fn holds(contents: [u8], save: Save) -> Bool {
  contents.be32(0) is some(checksum)
    and checksum == crc.crc32(0, contents[checksum_size..])
    and bytes.spells(contents[checksum_size..], save)
}

pub fn encode(save: Save) -> List<u8> {
  claim holds(result, save)

  with_checksum(bytes.encode(save))
}

fn with_checksum(body: [u8]) -> List<u8> { concat([crc.crc32(0, body).be_bytes(), body]) }

pub fn decode(contents: [u8]) -> Save {
  claim every written: Save {
    if holds(contents, written) and succeeds { bytes.is_copy(result, written) }
  }

  // Its checksum and its types' claims never refuse what the game has written.
  claim every written: Save {
    if holds(contents, written) and fails { soundness.is_sound returned false }
  }

  checksum = contents.be32(0) else fail Flaw.damaged
  body = contents[checksum_size..]
  if crc.crc32(0, body) != checksum { fail Flaw.damaged }

  // This tests the claims of each type in the save, such as that no minute is held twice.
  save = bytes.try_decode<Save>(body) else fail Flaw.unsound
  if not soundness.is_sound(save.greenhouse, save.diary) { fail Flaw.unsound }
  save
}
