// A terminal and a disk with a book on it. A test or a file of tests gets them by `with main`.
import sockets { FakeSignals }
import system { FakeDisk, FakeEnv, FakeLog, FakeStdin, FakeStdout }
import unix { FakeTerminal }

// It's in book.txt, which the command line names.
pub const book = "Ishmael"

fn disk_with_book() -> FakeDisk {
  var disk = FakeDisk.new()
  disk.files["book.txt"] = copy book.bytes
  disk
}

with Env = FakeEnv { vars: Map.of_pairs([("XDG_STATE_HOME", "state")]), arguments: ["book.txt"] },
  Fs, Disk, FileInfo, FileControl = disk_with_book(),
  Log = FakeLog.new(),
  Signals = FakeSignals.new(),
  Stdin = FakeStdin { input: [], stays_open: true },
  Stdout, Console = FakeStdout.new(),
  Terminal = FakeTerminal.new()
