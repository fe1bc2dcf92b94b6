// Makes, damages and blocks records. All but `obstruct` and `clear_away`, which need the disk of
// record_file.fakes, work on a scenario's machine too.
import codec
import file_details
import io
import sha256
import system
import ../progress { Progress }
import ../record { Finish }
import ../record_file { RecordFile }

with record_file

// This goes by README.md, and not by the game's code.
pub fn record_path(text: Str) -> Text { "state/speck/{codec.hex(sha256.sha256(text))}" }

pub fn progress_of(text: Str) -> Progress { Progress.new(RecordFile.of(text, :prose)) }

// Returns what a game knows of the text's record as its first card comes up.
pub fn started_progress(text: Str) -> Progress {
  var progress = progress_of(text)
  progress.start_sitting()
  progress
}

// Saves a best as another game would, without playing for it.
pub fn save_best(text: Str, page: Int, speed: Int, is_last_page: Bool = false) {
  var progress = started_progress(text)
  progress.add(Finish { page, speed, is_last_page })
  expect progress.has_saved
}

// Cuts off the record's last byte, and returns what's left.
pub fn damage_record(text: Str) -> List<u8> {
  path = system.any_path(record_path(text))
  var bytes = io.read(path)
  _ = bytes.pop()
  io.save(path, bytes)
  bytes
}

// A folder in the record's place keeps it from being read or saved.
pub fn put_folder_for_record(text: Str) {
  path = system.any_path(record_path(text))
  io.remove(path)
  io.make_folders(path)
}

pub type Obstacle =
  | nothing
  | denied
  | folder
  | link_to_nowhere
  | link_to_itself
  | file_for_folder
  | link_for_folder
  | no_home

// Keeps the text's record from being read, in a way that `clear_away` can undo.
pub fn obstruct(obstacle: Obstacle, text: Str) {
  path = record_path(text)
  (record, folder): (Path, Path) = (system.any_path(path), "state/speck")
  if obstacle is :link_to_nowhere | :link_to_itself { io.remove(record) }
  if obstacle is :file_for_folder | :link_for_folder { io.remove_tree(folder) }
  match obstacle {
    :nothing => {}
    :denied => Fs.denied = [path]
    :folder => put_folder_for_record(text)
    :link_to_nowhere => file_details.make_symlink("gone", record)
    :link_to_itself =>
      file_details.make_symlink(system.any_path(path.cut_last('/').1 else path), record)
    :file_for_folder => io.save(folder, "")
    :link_for_folder => file_details.make_symlink("gone", folder)
    :no_home => Env.vars = Map()
  }
}

pub fn clear_away() {
  Fs.denied = []
  Env.vars["XDG_STATE_HOME"] = "state"
  io.remove_tree("state")
}
