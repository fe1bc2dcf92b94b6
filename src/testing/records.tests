// Makes, damages and blocks records. This works on a fake disk, and on a scenario's machine.
import codec
import io
import sha256
import system
import ../progress { Progress }
import ../record { Finish }
import ../record_file { RecordFile }

// This goes by README.md, and not by the game's code.
pub fn record_path(text: Str) -> Text { "state/speck/{codec.hex(sha256.sha256(text))}" }

pub fn progress_of(text: Str) -> Progress { Progress.new(RecordFile.of(text, :prose)) }

// Returns what a game knows of the text's record as its first card comes up.
pub fn started_progress(text: Str) -> Progress {
  var progress = progress_of(text)
  progress.start_sitting()
  progress
}

// Saves a best as another game would, without playing for it.
pub fn save_best(text: Str, page: Int, speed: Int, is_last_page: Bool = false) {
  var progress = started_progress(text)
  progress.add(Finish { page, speed, is_last_page })
  expect progress.has_saved
}

// Cuts off the record's last byte, and returns what's left.
pub fn damage_record(text: Str) -> List<u8> {
  path = system.any_path(record_path(text))
  var bytes = io.read(path)
  _ = bytes.pop()
  io.save(path, bytes)
  bytes
}

// A folder in the record's place keeps it from being read or saved.
pub fn put_folder_for_record(text: Str) {
  path = system.any_path(record_path(text))
  io.remove(path)
  io.make_folders(path)
}
