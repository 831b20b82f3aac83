// Keeps a timetable in a file, without overwriting what someone else has put there.
import io
import ./file_format
import ./timetable { Timetable }

// The screen stands still while a save waits for another program's.
const longest_wait = 2s

// What this program knows about the file. A save that fails may still have reached the disk, so the
// file could hold any of these versions without anyone else having touched it.
pub type Storage { may_hold: List<Frozen<Timetable>> }
  claim not @may_hold.is_empty()

pub data ChangedElsewhere {}
pub data HoldsTimetable {}

// Returns none if there's no such file yet.
pub fn load(path: Path) -> Timetable? {
  file_format.decode(io.read(path) catch io.Error { reason: :missing, .. } { return none })
}

pub fn Storage.new(loaded: Timetable) -> Storage { Storage { may_hold: [Frozen.of(loaded)] } }

pub fn Storage.holds(self, timetable: Timetable) -> Bool {
  @may_hold.all(version => version.value == timetable)
}

pub fn Storage.save(edit self, path: Path, timetable: Timetable) {
  claim never uses files except [io.update]
  claim if succeeds { io.update returned _ and @holds(timetable) }

  // A save that fails isn't taken for one that succeeded, or for one that changed nothing.
  claim if fails {
    @holds(timetable) == old @holds(timetable) and @knows(timetable)
  }

  if not @knows(timetable) { @may_hold.push(Frozen.of(timetable)) }
  io.update(path, wait: longest_wait, contents => {
    if contents is some(bytes) and not @knows(file_format.decode(bytes)) {
      fail ChangedElsewhere {}
    }

    file_format.encode(timetable).into_bytes()
  })

  self = Storage.new(timetable)
}

fn Storage.knows(self, timetable: Timetable) -> Bool {
  @may_hold.any(version => version.value == timetable)
}

// Fails if someone else has put another timetable in the file, or if it can't be read to see. A
// file that's missing or damaged holds none.
pub fn Storage.check_not_replaced(self, path: Path) {
  if io.stat(path)?.kind != :file { return }

  found = load(path) catch file_format.Unreadable(_) { return }
  if found is some(timetable) and not @knows(timetable) { fail ChangedElsewhere {} }
}

// Writes any other text, unless that would replace a timetable. `check` runs once it's this
// program's turn to write the file, and can fail to leave that as it is.
pub fn write_unless_timetable<E>(path: Path, text: Str, check: readonly fn() fails E) {
  // A device, such as a printer, holds no timetable, and reading one might never end.
  if io.stat(path) is some(stat) and stat.kind is not :file { return io.save(path, text) }

  // This takes turns with saves, so that none can come between the look and the write.
  io.update(path, wait: longest_wait, contents => {
    if contents is some(bytes) and is_timetable(bytes) { fail HoldsTimetable {} }
    check()
    copy text.bytes
  })
}

fn is_timetable(bytes: [u8]) -> Bool {
  _ = file_format.decode(bytes) catch _ { return false }
  true
}
