// A list and its door policies, packed into the end of a link. That part of an address isn't sent
// to the server, so a class's names go only to those who are given the link.
import codec
import json { Json }
import ./guest_list { GuestList, Sheet }
import ./numbers { Places }
import ./ropes { Reach, Rule }

pub data Invitation { list: GuestList, reaches: List<Reach> }

// A sheet alone would lose any decimal place that a what-if has left unused. The first links had no
// `places`.
data Packed { sheet: Sheet, reaches: List<Reach>, places: Places? = none }
Packed is Json

pub fn Invitation.pack(self) -> Text {
  codec.base64_url(json.encode(Packed {
    sheet: @list.sheet(),
    reaches: @reaches,
    places: @list.places,
  }))
}

pub fn unpack(code: Str) -> Invitation? {
  bytes = try codec.from_base64(code)
  packed = try json.try_decode<Packed>(try bytes.utf8())
  if packed.reaches.size != Rule.all.size { return none }
  list = try guest_list.try_read(packed.sheet, origin: :link)
  Invitation { list: try list.in_places(packed.places else list.places), reaches: packed.reaches }
}
