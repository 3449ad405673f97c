// A list written back as lines, for the editor or for a link.
//
// A survey can have a name that no line can hold, such as "Room 4, 12". The editor has only lines,
// so there the name is changed until it fits. A link has to keep it exactly, so there the names go
// beside the lines.
import ./guest_line
import ./guest_list { Guest, GuestList }
import ./numbers
import ./typed_list { TypedList }

// This reads back with fewer decimals if a what-if has left every number ending in a zero.
pub fn as_typed(list: GuestList) -> TypedList {
  lines = list.guests.map(guest => "{guest.name}, {numbers.write_plain(guest.value, list.places)}")
  TypedList { title: list.title, unit: list.unit, lines: lines.join("\n") }
}

// Only a survey's names are made to fit. A list that came through a link is no longer a survey, so
// its names are copied as they are, and the editor may refuse or shorten one.
pub fn for_editor(list: GuestList, is_from_survey: Bool) -> TypedList {
  if is_from_survey { as_typed(with_typable_names(list)) } else { as_typed(list) }
}

fn with_typable_names(list: GuestList) -> GuestList {
  GuestList {
    ..list,
    guests: list.guests.map(guest => Guest { ..guest, name: typable(guest.name) }),
  }
}

// The name is put in quotation marks, and if that isn't enough, its marks become spaces.
fn typable(name: Str) -> Text {
  if reads_back(name) { return name }
  if reads_back("“{name}”") { return "“{name}”" }
  "“{guest_line.with_spaces_for_marks(name)}”"
}

fn reads_back(name: Str) -> Bool {
  (as_read, _) = guest_line.read("{name}, 0", :typed) catch _ { return false }
  as_read == name
}

// If the lines wouldn't give this list back, they have only its numbers, and the names come apart.
pub fn for_link(list: GuestList) -> (TypedList, List<Text>?) {
  typed = as_typed(list)
  if from_link(typed, none)?.in_places(list.places) == list { return (typed, none) }
  lines = list.values().map(value => numbers.write_plain(value, list.places)).join("\n")
  (TypedList { ..typed, lines }, list.guests.map(guest => guest.name))
}

pub fn from_link(typed: TypedList, names: List<Text>?) -> GuestList? {
  var list = try typed_list.try_read(typed, origin: :link)
  if names is some(apart) {
    if apart.size != list.guests.size { return none }
    for guest, name in apart { list.guests[guest].name = name }
  }

  list
}
