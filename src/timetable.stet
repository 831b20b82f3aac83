// All that the coordinator has entered for one day.
import text_search
import unicode
import ./procession { Name, Procession }

pub type Timetable { pub title: Name? = none, pub readonly processions: List<Procession> = [] }

pub data NameTaken { name: Text }

pub fn NameTaken.message(self) -> Text { "There's already a brotherhood called {@name}." }

// Two names are the same if they differ only in case, accents, spacing or invisible characters.
fn name_key(name: Str) -> Text {
  visible = unicode.split_where(name, unicode.is_default_ignorable).join("")
  unicode.words(text_search.fold(visible)).join("")
}

// Landmarks are the same if they differ in punctuation too. A conflict would be missed if
// "Encarnacion" and "Encarnación", or "Sta Cruz" and "Sta. Cruz", were different places.
pub fn landmark_key(landmark: Str) -> Text {
  unicode.split_where(name_key(landmark), is_punctuation).join("")
}

// Unicode counts ´ and ` as symbols, but people type them for an apostrophe.
fn is_punctuation(char: Char) -> Bool {
  char is '´' | '`' or unicode.category(char).label.starts_with("P")
}

pub fn is_cathedral(landmark: Str) -> Bool {
  key = landmark_key(landmark)
  key.contains("catedral") or key.contains("cathedral")
}

pub fn Timetable.new() -> Timetable { Timetable {} }

// Replaces the procession at this index, or adds one if the index is just past the end.
pub fn Timetable.put(edit self, index: Size, take procession: Procession) {
  require index <= @processions.size
  claim @title == old @title
  claim @processions
    == if fails {
      old @processions
    } else if index == old @processions.size {
      old @processions + [old procession]
    } else {
      (old @processions).with_item_at(index, old procession)
    }

  key = name_key(procession.brotherhood.name)
  for i, other in @processions {
    if i != index and name_key(other.brotherhood.name) == key {
      fail NameTaken { name: other.brotherhood.name }
    }
  }

  if index == @processions.size {
    @processions.push(procession)
  } else {
    @processions[index] = procession
  }
}

pub fn Timetable.remove(edit self, index: Size) {
  require index < @processions.size

  @processions.remove(index)
}
