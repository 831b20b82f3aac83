// What this copy last found out about the timetable's file, and what follows from that.
//
// Each save that has something to write sets the state afresh, and so does a load that succeeds.
// Between those, only `p` looks at the file.

pub type FileState =
  | no_trouble
  // Someone else has put another timetable there. If it was `p` that found it, and not a save, we
  // have no work to lose.
  | changed_elsewhere(has_refused_save: Bool)
  // The last save failed for any other reason.
  | unwritable(reason: Text)

// It's worded to follow "NOT SAVED: ".
pub const changed_message = "someone else changed the file. Press L to load their version"

// Whether `L` works.
pub fn FileState.allows_loading(self) -> Bool { self is not :no_trouble }

// Why the last save failed, if it did.
pub fn FileState.save_failure(self) -> Text? {
  match self {
    :no_trouble | :changed_elsewhere(false) => none
    :changed_elsewhere(true) => Text(changed_message)
    :unwritable(reason) => reason
  }
}

// Notes whether `p` found another timetable in the file. A failed save stands either way.
pub fn FileState.note_look(edit self, is_replaced: Bool) {
  if @save_failure() is not none { return }
  self = if is_replaced { :changed_elsewhere(has_refused_save: false) } else { :no_trouble }
}
