// An empty disk to keep records on. A test or a file of tests gets it by `with record_file`.
import system { FakeDisk, FakeEnv, FakeLog }

with Env = FakeEnv { vars: Map.of_pairs([("XDG_STATE_HOME", "state")]), arguments: [] },
  Fs, Disk, FileInfo, FileControl = FakeDisk.new(),
  Log = FakeLog.new()
