// A list and its door policies, packed into the end of a link. That part of an address isn't sent
// to the server, so a class's names go only to those who are given the link.
import codec
import json { Json }
import ./guest_list { GuestList, Sheet }
import ./numbers { Places }
import ./ropes { Reach, Rule }

pub data Invitation { list: GuestList, reaches: List<Reach> }

// A sheet alone would lose any decimal place that a what-if has left unused. The first links had no
// `places`. A survey can have names that no line can hold, such as "Room 4, 12". Then the lines
// have only numbers, and the names come separately.
data Packed {
  sheet: Sheet,
  reaches: List<Reach>,
  places: Places? = none,
  names: List<Text>? = none,
}

Packed is Json

pub fn Invitation.pack(self) -> Text {
  var packed = Packed { sheet: @list.sheet(), reaches: @reaches, places: @list.places }
  if packed.list() != @list {
    packed.names = @list.guests.map(guest => guest.name)
    packed.sheet.lines = @list.values().map(it => numbers.write_plain(it, @list.places)).join("\n")
  }

  codec.base64_url(json.encode(packed))
}

pub fn unpack(code: Str) -> Invitation? {
  bytes = try codec.from_base64(code)
  packed = try json.try_decode<Packed>(try bytes.utf8())
  if packed.reaches.size != Rule.all.size { return none }
  Invitation { list: try packed.list(), reaches: packed.reaches }
}

fn Packed.list(self) -> GuestList? {
  var list = try guest_list.try_read(@sheet, origin: :link)
  if @names is some(names) {
    if names.size != list.guests.size { return none }
    for guest, name in names { list.guests[guest].name = name }
  }

  list.in_places(@places else list.places)
}
