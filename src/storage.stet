// Keeps a timetable in a file.
import io
import ./file_format
import ./timetable { Timetable }

// Returns none if there's no such file yet.
pub fn load(path: Path) -> Timetable? {
  file_format.decode(io.read(path) catch io.Error { reason: :missing, .. } { return none })
}
