import system { FakeDisk, FakeEnv }
import ./record { Finish }

with Env = FakeEnv { vars: Map.of_pairs([("HOME", "/home/me")]), arguments: [] },
  Fs, Disk, FileInfo, FileControl = FakeDisk.new()

fn sample() -> Record {
  var record = Record.new()
  record.add(Finish { page: 1, speed: 214, is_last_page: false })
  record.add(Finish { page: 300, speed: 0, is_last_page: false })
  record
}

fn save(file: RecordFile, record: Record) {
  _lock = lock()
  file.write(record)
}

// This is the SHA-256 of "abc".
const name = "ba7816bf8f01cfea414140de5dae2223b00361a396177a9cb410ff61f20015ad"

test "a record goes under XDG_STATE_HOME, or under the home folder if that's unset or empty" {
  state = each("unset", "", "/state")
  if state != "unset" { Env.vars["XDG_STATE_HOME"] = state }
  save(RecordFile.of("abc", :prose), sample())
  above = if state == "/state" { state } else { "/home/me/.local/state" }
  expect Fs.files.keys() == ["{above}/speck/{name}"]
}

test "each text has its own record, and reading one that's missing makes nothing" {
  expect RecordFile.of("abc", :prose).read() == Record.new() and Fs.changes_tried == 0
  save(RecordFile.of("abc", :prose), sample())
  expect RecordFile.of("abc", :prose).read() == sample()
  expect RecordFile.of("abc ", :prose).read() == Record.new()
}

test "verse has a record of its own, beside the text's other one" {
  (prose, verse) = (RecordFile.of("abc", :prose), RecordFile.of("abc", :verse))
  save(prose, sample())
  expect verse.read() == Record.new()
  save(verse, Record.new())
  expect prose.read() == sample() and verse.decode(prose.encode(sample())) is none

  verse.set_aside()
  verse.mark_damage_seen()
  expect Fs.files.keys().sorted()
    == ["/home/me/.local/state/speck/{name}", "/home/me/.local/state/speck/{name}.verse.damaged-1"]
}

test "any record reads back" (record: Record) {
  file = RecordFile.of("abc", :prose)
  expect file.decode(file.encode(record)) == record
}

test "a record is damaged if it's cut, extended, changed in any bit, or another text's" {
  file = RecordFile.of("abc", :prose)
  whole = file.encode(sample())
  expect file.decode(concat([whole, "\n"])) is none
    and RecordFile.of("abd", :prose).decode(whole) is none
  for at in 0..whole.size {
    expect file.decode(whole[..at]) is none
    for bit in 0..8 {
      var changed = copy whole
      changed[at] ^= u8(1 << bit)
      expect file.decode(changed) is none
    }
  }
}
