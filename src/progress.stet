// What this sitting knows of its text's record, which other games may be changing too.
import ./game { PageNumber }
import ./record { Finish, Record, is_fastest_of }
import ./record_file { RecordFile }

// What there is to say about damage to the record, and whether the player has seen it yet.
pub type DamageWarning = absent | unseen | seen

// `saved` is the record as it was last read or written, and `unsaved` has the finishes that are
// still to go in it. `failure` says why. `best_before` is the speed that the latest finish had to
// beat. `is_unreadable` means that the last try at reading the record failed.
pub type Progress {
  file: RecordFile,
  pub readonly saved: Frozen<Record>,
  unsaved: List<Finish> = [],
  pub readonly failure: Text? = none,
  pub readonly has_saved: Bool = false,
  pub readonly best_before: Size? = none,
  pub readonly damage_warning: DamageWarning = :absent,
  pub readonly is_unreadable: Bool = false,
}
  claim (@failure is none) == @unsaved.is_empty()
  claim every method except [add, save] { @unsaved == old @unsaved }
  // A warning stays until it has been seen.
  claim every method except [note_damage_seen] {
    if old @damage_warning == :unseen { @damage_warning == :unseen }
  }

pub fn Progress.new(take file: RecordFile) -> Progress {
  Progress { file, saved: Frozen.of(Record.new()) }
}

// Moves a damaged record aside. If that fails, the game goes on, and its first save tries again.
pub fn Progress.check_for_damage(edit self) {
  is_damaged = (@file.read() is none) catch _ { false }
  if not is_damaged { return }

  // Another game may replace the record before this has the lock, so it's read again.
  _lock = record_file.lock() catch _ { return }
  @load() catch _ {}
}

// The caller holds the lock.
fn Progress.load(edit self) {
  claim before RecordFile.set_aside(_) { last RecordFile.read returned none }

  if @read() == :damaged { @file.set_aside() }
}

type Found = sound | damaged

// A damaged record counts as a new one.
fn Progress.read(edit self) -> Found {
  claim if RecordFile.read returned none { @damage_warning == :unseen }
  claim @is_unreadable == not (RecordFile.read returned _)

  found = @file.read() catch e {
    @is_unreadable = true
    fail e
  }

  @is_unreadable = false
  @saved = Frozen.of(found else Record.new())
  if found is not none { return :sound }
  @damage_warning = :unseen
  :damaged
}

// If the file can't be renamed, the warning is just given again.
pub fn Progress.note_damage_seen(edit self) {
  @damage_warning = :seen
  @file.mark_reported() catch _ {}
}

pub fn Progress.dismiss_damage(edit self) {
  if @damage_warning == :seen { @damage_warning = :absent }
}

// Returns the record with all of this sitting's finishes in it, saved or not.
pub fn Progress.record(self) -> Record {
  claim is_fastest_of(result, @saved.value, @unsaved)

  var record = copy @saved.value
  for index, finish in @unsaved {
    invariant is_fastest_of(record, @saved.value, @unsaved[..index])

    record.add(finish)
  }

  record
}

pub fn Progress.best(self, page: PageNumber) -> Size? { @record().bests.get(page) }

// Catches up with other games, and with any damage that they found and didn't get to report. A
// record that's damaged or can't be read is left where it is.
pub fn Progress.refresh(edit self) {
  claim Progress.read called

  _ = @read() catch _ {}
  if @file.has_unreported_damage() catch _ { false } { @damage_warning = :unseen }
}

// Judges a finish against the record as it is now, and saves it if it can.
pub fn Progress.add(edit self, finish: Finish) {
  // A finish is either saved, with all of those that were waiting, or left waiting behind them.
  claim if Progress.save(_, finish) returned _ {
    @failure is none
  } else {
    @unsaved == old @unsaved + [finish]
  }

  // A signal that comes meanwhile mustn't cut the save short.
  as_cleanup(() => {
    // The save may fail before it has read the record.
    @refresh()
    @best_before = @best(finish.page)
    @save(finish) catch e {
      @unsaved.push(finish)
      @failure = "{e}"
    }
  })
}

fn Progress.save(edit self, finish: Finish) {
  // The record is read once the lock is had, and what's written is built on that.
  claim before RecordFile.read(file) { file == old @file and record_file.lock returned _ }
  claim before RecordFile.write(file, written) {
    file == old @file
      and last RecordFile.read returned found
      and if found is some(was) {
        is_fastest_of(written, was, old @unsaved + [finish])
      } else {
        RecordFile.set_aside returned _
          and is_fastest_of(written, Record.new(), old @unsaved + [finish])
      }
  }

  claim succeeds == (RecordFile.write returned _)
  claim @unsaved == if succeeds { [] } else { old @unsaved }

  _lock = record_file.lock()
  @load()
  var record = @record()
  @best_before = record.bests.get(finish.page)
  record.add(finish)
  @file.write(record)
  (@saved, @unsaved, @failure, @has_saved) = (Frozen.of(record), [], none, true)
}
