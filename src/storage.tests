import sim
import system { FakeDisk }
import ./procession

fn titled(title: procession.Name) -> Timetable {
  var timetable = Timetable.new()
  timetable.title = title
  timetable
}

fn disk_with_monday() -> FakeDisk {
  var disk = FakeDisk.new()
  disk.files["day.json"] = file_format.encode(titled("Monday")).into_bytes()
  disk
}

with Fs, Disk, FileInfo, FileControl = disk_with_monday()

test "whatever the disk does, the file stays whole and a save that succeeded lasts" {
  var storage = Storage.new(titled("Monday")), possible: List<Text> = ["Monday"]
  simulate(
    () => for title in ["Tuesday", "Wednesday", "Thursday"] {
      possible.push(title)

      // Any other failure would mean that it took its own failed save for someone else's.
      storage.save("day.json", titled(title)) catch io.Error(_) { continue }
      possible = [title]
    }
  )

  Disk.restart(Sim.below(9))
  expect load("day.json")?.title is some(title) and possible.has(title)
}
