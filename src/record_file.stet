// Where a text's record is kept, and how it's read and written.
import bytes
import codec
import io
import settings
import sha256
import ./page { Layout }
import ./record { Record }

// The file is named by a hash of the text. It holds the record, and then a checksum.
pub type RecordFile { name: Text }

// Each layout has its own record, since a page's number means other words in the other one.
pub fn RecordFile.of(contents: [u8], layout: Layout) -> RecordFile {
  hash = codec.hex(sha256.sha256(contents))
  match layout {
    :prose => RecordFile { name: hash }
    :verse => RecordFile { name: "{hash}.verse" }
  }
}

fn folder() -> Path {
  settings.path("XDG_STATE_HOME/speck")
    else settings.path("HOME/.local/state/speck")
    else fail settings.invalid("HOME", "it isn't set")
}

fn RecordFile.path(self) -> Path { "{folder()}/{@name}" }

// A text that has no file has a new record. Returns none if the file is damaged.
pub fn RecordFile.read(self) -> Record? {
  saved = io.read(@path()) catch io.Error { reason: :missing, .. } {
    refuse_broken_link(folder())
    refuse_broken_link(@path())
    return Record.new()
  }

  @decode(saved)
}

// A link that leads nowhere reads as missing, but the record may be on a disk that isn't there now.
fn refuse_broken_link(path: Path) {
  if io.exists(path) and io.stat(path) is none { fail io.error(path, :missing) }
}

// The file has the old record or the new one, however the game ends.
pub fn RecordFile.write(self, record: Record) { io.save(@path(), @encode(record)) }

// A damaged record has this name until its warning has been seen. See progress.DamageWarning.
fn RecordFile.unseen_path(self) -> Path { "{folder()}/{@name}.damaged" }

pub fn RecordFile.has_unseen_damage(self) -> Bool { io.exists(@unseen_path()) }

// Moves the record out of the way. One warning will do for it and for any that's still unseen.
pub fn RecordFile.set_aside(self) {
  @mark_damage_seen()
  io.rename_new(@path(), @unseen_path())
}

// Gives the record that was set aside the first number that's free, so no earlier one is erased.
pub fn RecordFile.mark_damage_seen(self) {
  var number = 1
  while @has_unseen_damage() {
    // It's missing if another game has just done this.
    numbered: Path = "{folder()}/{@name}.damaged-{number}"
    io.rename_new(@unseen_path(), numbered) catch io.Error { reason: :exists | :missing, .. } {}
    number += 1
  }
}

// This is less than the time that the game has to stop after a signal.
const longest_wait = 3s

// Keeps other games from changing a record until the result is dropped.
pub fn lock() -> io.Lock {
  io.make_folders(folder())
  io.lock("{folder()}/", wait: longest_wait)
}

const checksum_size = 32

// It covers the name too, so another text's record doesn't pass for this one's.
fn RecordFile.checksum(self, body: [u8]) -> [u8; checksum_size] {
  sha256.sha256(concat([@name, body]))
}

fn RecordFile.encode(self, record: Record) -> List<u8> {
  body = bytes.encode(record)
  concat([body, @checksum(body)])
}

fn RecordFile.decode(self, saved: [u8]) -> Record? {
  body = try saved.slice(0, saved.size - checksum_size)
  if saved[body.size..] != @checksum(body) { return none }
  bytes.try_decode<Record>(body)
}
