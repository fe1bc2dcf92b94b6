// What this sitting knows of its text's record, which other games may be changing too.
import io
import ./game { PageNumber }
import ./record { Finish, Record, is_fastest_of }
import ./record_file { RecordFile }

// The warning that the record was damaged goes through these steps.
//
// 1. It's raised. Any read that finds damage makes it `unseen`, and so does catching up while a
//    file NAME.damaged is beside the record. It's then on each card and on the results.
// 2. The damaged record is set aside as NAME.damaged, which needs the lock. That's done only as a
//    sitting starts and in a save. The name keeps the warning for other games, even after a kill.
// 3. It's `seen` once the view knows that the player has had it on the screen. NAME.damaged then
//    becomes NAME.damaged-N, so no later game warns of it.
// 4. It's dismissed, and so `absent` again, when the clock is next started.
//
// A record that hasn't been set aside by step 3 is still damaged, so the next read warns again.
pub type DamageWarning = absent | unseen | seen

// What a try at reading the record found.
pub type Found = sound | damaged | unreadable

// `saved` is the record as it was last read or written, and `unsaved` has the finishes that are
// still to go in it. `failure` says why. `best_before` is the speed that the latest finish had to
// beat.
pub type Progress {
  file: RecordFile,
  saved: Frozen<Record>,
  unsaved: List<Finish> = [],
  pub readonly failure: Text? = none,
  pub readonly has_saved: Bool = false,
  pub readonly best_before: Size? = none,
  pub readonly damage_warning: DamageWarning = :absent,
  pub readonly last_read: Found = :sound,
}
  claim (@failure is none) == @unsaved.is_empty()
  claim every method except [add, save] { @unsaved == old @unsaved }
  // A warning stays until it has been seen.
  claim every method except [mark_damage_seen] {
    if old @damage_warning == :unseen { @damage_warning == :unseen }
  }

pub fn Progress.new(take file: RecordFile) -> Progress {
  Progress { file, saved: Frozen.of(Record.new()) }
}

// Gets the record ready for the first card. Call it once the game has the terminal, so that a game
// that can't start moves nothing. If a damaged record can't be moved, the first save tries again.
pub fn Progress.start_sitting(edit self) {
  @catch_up_and_warn()
  if @last_read != :damaged { return }
  lock = record_file.lock() catch _ { return }
  @reread_and_set_aside_damage(lock) catch _ {}
}

// Catches up with other games, and with any damage that they found and the player hasn't seen. It
// takes no lock and moves nothing.
pub fn Progress.catch_up_and_warn(edit self) {
  claim Progress.read_and_warn called

  @read_and_warn() catch _ {}
  if @file.has_unseen_damage() catch _ { false } { @damage_warning = :unseen }
}

// Returns the bookmark that's saved now, or else the one that was read last.
pub fn Progress.read_bookmark(edit self) -> PageNumber {
  @read_and_warn() catch _ {}
  @saved.bookmark
}

// Another game may have replaced the record before this one had the lock, so it's read again.
fn Progress.reread_and_set_aside_damage(edit self, _held: io.Lock) {
  claim before RecordFile.set_aside(_) { last RecordFile.read returned none }

  @read_and_warn()
  if @last_read == :damaged { @file.set_aside() }
}

// Every read of the record is made here. A damaged record counts as a new one.
fn Progress.read_and_warn(edit self) {
  claim if RecordFile.read returned none { @damage_warning == :unseen }
  claim (@last_read == :unreadable) == not (RecordFile.read returned _)

  found = @file.read() catch e {
    @last_read = :unreadable
    fail e
  }

  @last_read = if found is none { :damaged } else { :sound }
  @saved = Frozen.of(found else Record.new())
  if @last_read == :damaged { @damage_warning = :unseen }
}

// If the file can't be renamed, the warning is just given again.
pub fn Progress.mark_damage_seen(edit self) {
  @damage_warning = :seen
  @file.mark_damage_seen() catch _ {}
}

pub fn Progress.dismiss_damage(edit self) {
  if @damage_warning == :seen { @damage_warning = :absent }
}

// Returns the record with all of this sitting's finishes in it, saved or not.
pub fn Progress.record(self) -> Record {
  claim is_fastest_of(result, @saved.value, @unsaved)

  var record = copy @saved.value
  for index, finish in @unsaved {
    invariant is_fastest_of(record, @saved.value, @unsaved[..index])

    record.add(finish)
  }

  record
}

pub fn Progress.best(self, page: PageNumber) -> Size? { @record().bests.get(page) }

// Judges a finish against the record as it is now, and saves it if it can.
pub fn Progress.add(edit self, finish: Finish) {
  // A finish is either saved, with all of those that were waiting, or left waiting behind them.
  claim if Progress.save(_, finish) returned _ {
    @failure is none
  } else {
    @unsaved == old @unsaved + [finish]
  }

  // A signal that comes meanwhile mustn't cut the save short.
  as_cleanup(() => {
    // The save may fail before it has read the record.
    @catch_up_and_warn()
    @best_before = @best(finish.page)
    @save(finish) catch e {
      @unsaved.push(finish)
      @failure = "{e}"
    }
  })
}

fn Progress.save(edit self, finish: Finish) {
  // The record is read once the lock is had, and what's written is built on that.
  claim before RecordFile.read(file) { file == old @file and record_file.lock returned _ }
  claim before RecordFile.write(file, written) {
    file == old @file
      and last RecordFile.read returned found
      and if found is some(was) {
        is_fastest_of(written, was, old @unsaved + [finish])
      } else {
        RecordFile.set_aside returned _
          and is_fastest_of(written, Record.new(), old @unsaved + [finish])
      }
  }

  claim succeeds == (RecordFile.write returned _)
  claim @unsaved == if succeeds { [] } else { old @unsaved }

  lock = record_file.lock()
  @reread_and_set_aside_damage(lock)
  var record = @record()
  @best_before = record.bests.get(finish.page)
  record.add(finish)
  @file.write(record)
  (@saved, @unsaved, @failure, @has_saved) = (Frozen.of(record), [], none, true)
}
