// The warnings that a record was damaged, and that it can't be read.
import file_details
import io
import system
import ./record_file
import ./stage
import ./testing/records { record_path, save_best }
import ./testing/texts { damage_warning, eight, unreadable_warning }
import ./view { Player }

with record_file

// What may happen between a record being damaged and the player seeing a card. A sitting that's
// replaced ends as a killed one does, with no chance to tidy up.
type Happening =
  | new_sitting
  | resize
  | lock_or_unlock
  | damage_between_sittings
  | damage_during_play
  | damage_and_kill_before_results
  | damage_at_results

fn Player.is_at_card(edit self) -> Bool { @screen().contains("L list") }

test "the first card after any damage says so, and a later sitting doesn't" (
  happenings: List<Happening>,
) {
  var rows = stage.rows, player = Player.new("a", rows: rows), lock: io.Lock? = none
  save_best("a", 1, 1, is_last_page: true)
  path = record_path("a")
  var is_untold = false, damaged = Set<List<u8>>()
  for index, happening in happenings.first_items(12) {
    junk = copy "damage {index}".bytes
    match happening {
      :resize => {
        rows = if rows == stage.rows { stage.rows - 1 } else { stage.rows }
        player.resize(stage.columns, rows)
      }
      :lock_or_unlock => if lock is none { lock = record_file.lock() } else { lock = none }
      :new_sitting => {
        is_sound = not is_untold and not damaged.has(Fs.files.get(path) else [])
        player = Player.new("a", rows: rows)
        if is_sound { expect not player.screen().contains("damaged") }
      }
      else => {
        // Nothing here overwrites damaged bytes, so the game has to keep them all.
        if damaged.has(Fs.files.get(path) else []) { continue }
        if happening != :damage_between_sittings {
          if not player.is_at_card() { continue }
          player.press("r ")
          player.wait(if happening == :damage_at_results { 4 } else { 3 })
        }

        Fs.files[path] = junk
        damaged.add(junk)
        is_untold = true
        match happening {
          :damage_during_play => player.wait(1)
          :damage_at_results => player.press("r")
          :damage_and_kill_before_results => {
            player.wait(1)
            player = Player.new("a", rows: rows)
          }
          else => player = Player.new("a", rows: rows)
        }
      }
    }

    if is_untold and player.is_at_card() {
      expect player.screen().contains(damage_warning)
      is_untold = false
    }

    player.wait(1)
    expect damaged.keys().all(kept => Fs.files.values().count(file => file == kept) == 1)
  }
}

test "a key counts a warning as seen at once, unless its card is out of sight" {
  rows = each(stage.rows, stage.rows - 1)
  Fs.files[record_path("a")] = []
  var player = Player.new("a", rows: rows)
  player.press("q")
  player = Player.new("a")
  expect player.screen().contains(damage_warning) == (rows < stage.rows)
}

type Obstacle =
  | nothing
  | denied
  | folder
  | link_to_nowhere
  | link_to_itself
  | file_for_folder
  | link_for_folder
  | no_home

// Keeps the record at this path from being read, in a way that `clear_away` can undo.
fn obstruct(obstacle: Obstacle, path: Text) {
  (record, folder): (Path, Path) = (system.any_path(path), "state/speck")
  if obstacle is :folder | :link_to_nowhere | :link_to_itself { io.remove(record) }
  if obstacle is :file_for_folder | :link_for_folder { io.remove_tree(folder) }
  match obstacle {
    :nothing => {}
    :denied => Fs.denied = [path]
    :folder => io.make_folders(record)
    :link_to_nowhere => file_details.make_symlink("gone", record)
    :link_to_itself =>
      file_details.make_symlink(system.any_path(path.cut_last('/').1 else path), record)
    :file_for_folder => io.save(folder, "")
    :link_for_folder => file_details.make_symlink("gone", folder)
    :no_home => Env.vars = Map()
  }
}

fn clear_away() {
  Fs.denied = []
  Env.vars["XDG_STATE_HOME"] = "state"
  io.remove_tree("state")
}

type WayToCard = new_sitting | restart | turn_page | list

test "a card warns just when the record can't be read, whatever is in the way" {
  (obstacle, way) = (each(Obstacle.all), each(WayToCard.all))
  for page in 1..=2 { save_best(eight, page, 999, is_last_page: page == 2) }
  [record] = Fs.files.entry_list() else panic("there's one record")

  // It's in the way, then the record is back, and then there's none.
  for round in 0..3 {
    var player = Player.new(eight)
    player.skip_to_results()
    clear_away()
    if round < 2 { Fs.files[record.key] = record.value }
    if round == 0 { obstruct(obstacle, record.key) }
    match way {
      :new_sitting => player = Player.new(eight)
      :restart => player.press("r")
      :turn_page => player.press("\r")
      :list => player.press("l\r")
    }

    screen = player.screen()
    warns = screen.contains(unreadable_warning)
    expect warns == (round == 0 and obstacle != :nothing)
    expect screen.contains("Press Space") and not screen.contains("damaged")
    if not warns { expect screen.contains("Your best: 999") == (round < 2) }
  }
}
