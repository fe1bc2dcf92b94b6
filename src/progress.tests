import sim
import tasks
import ./record { finish_of }
import ./testing/records { started_progress }

with record_file

const book = "a text of six pages"

fn open() -> Progress { started_progress(book) }

fn Progress.finish(edit self, page: PageNumber, speed: Size) { @add(finish_of(page, speed)) }

test "a finish is judged against what other games have saved, and keeps it" {
  var first = open(), second = open()
  first.finish(2, 375)
  expect first.best_before is none
  second.finish(2, 11)
  expect second.best_before == 375
  first.finish(1, 214)
  expect open().record().bests == Map.of_pairs([(1, 214), (2, 375)])
}

test "a finish that can't be saved counts in its sitting, and the next save includes it" {
  var progress = open(), other = open()
  other.finish(1, 100)
  Fs.free_bytes = 0
  progress.finish(1, 120)
  expect progress.best_before == 100 and progress.failure is not none and not progress.has_saved
  progress.finish(1, 110)
  expect progress.best_before == 120 and open().best(1) == 100

  Fs.free_bytes = 1 << 20
  other.finish(5, 50)
  progress.finish(2, 90)
  expect progress.failure is none and progress.has_saved
  expect open().record().bests == Map.of_pairs([(1, 120), (2, 90), (5, 50)])
}

test "a record that can't be opened is left alone" {
  var progress = open()
  progress.finish(1, 100)
  before = copy Fs.files
  Fs.denied = Fs.files.keys()
  var later = open()
  later.finish(1, 50)
  progress.finish(1, 50)
  expect later.failure is not none and later.best_before is none
  expect progress.failure is not none and progress.best_before == 100
  expect Fs.files == before
}

test "a game that's stuck in its save doesn't hold another up for good" {
  var progress = open()
  lock = record_file.lock()
  progress.finish(1, 100)
  expect progress.failure is not none

  _ = take lock
  progress.finish(2, 100)
  expect open().record().bests.size == 2
}

test "games that finish at the same time lose nothing that was saved, whatever fails" {
  var earlier = open()
  earlier.finish(1, 100)
  were_saved = simulate(() => tasks.map_index(3, game => {
    var progress = open()
    progress.finish(1, 50 + 100 * game)
    progress.finish(2 + game, 200)
    progress.failure is none
  }))

  Disk.restart(Sim.below(9))
  record = open().record()
  best = record.bests.get(1) else panic("page 1 was saved")
  expect best is 100 | 150 | 250
  for game, was_saved in were_saved {
    if was_saved {
      expect best >= 50 + 100 * game and record.bests.get(2 + game) == 200
    }
  }
}

test "a power cut during a save leaves the old best or the new one" {
  var progress = open()
  progress.finish(1, 100)
  Disk.power_loss_after = each(0..10)
  progress.finish(1, 200)
  Disk.restart(each(0..10))
  expect open().best(1) == 200 or (progress.failure is not none and open().best(1) == 100)
}
