// What this sitting knows of its text's record, which other games may be changing too.
import error
import ./game { PageNumber }
import ./record { Finish, Record }
import ./record_file { RecordFile }

// `saved` is the record as it was last read or written, and `unsaved` has the finishes that are
// still to go in it. `failure` says why. `best_before` is the speed that the latest finish had to
// beat.
pub type Progress {
  file: RecordFile,
  pub readonly saved: Frozen<Record>,
  unsaved: List<Finish> = [],
  pub readonly failure: Text? = none,
  pub readonly has_saved: Bool = false,
  pub readonly best_before: Size? = none,
}
  claim (@failure is none) == @unsaved.is_empty()

pub fn Progress.new(take file: RecordFile) -> Progress {
  Progress { file, saved: Frozen.of(Record.new()) }
}

// Returns the record with all of this sitting's finishes in it, saved or not.
pub fn Progress.record(self) -> Record {
  var record = copy @saved.value
  for finish in @unsaved { record.add(finish) }
  record
}

pub fn Progress.best(self, page: PageNumber) -> Size? { @record().bests.get(page) }

// Catches up with other games. If the record can't be read, the next save finds that out too.
pub fn Progress.refresh(edit self) {
  found = @file.read() catch _ { return }
  if found is some(record) { @saved = Frozen.of(record) }
}

// Judges a finish against the record as it is now, and saves it if it can.
pub fn Progress.add(edit self, finish: Finish) {
  // A signal that comes meanwhile mustn't cut the save short.
  as_cleanup(() => {
    // The save may fail before it has read the record.
    @refresh()
    @best_before = @best(finish.page)
    @save(finish) catch e {
      @unsaved.push(finish)
      @failure = "{e}"
    }
  })
}

fn Progress.save(edit self, finish: Finish) {
  _lock = record_file.lock()
  @saved = Frozen.of(@file.read() else fail error.other("the record is damaged"))
  var record = @record()
  @best_before = record.bests.get(finish.page)
  record.add(finish)
  @file.write(record)
  (@saved, @unsaved, @failure, @has_saved) = (Frozen.of(record), [], none, true)
}
