// A list and its door policies, packed into the end of a link. That part of an address isn't sent
// to the server, so a class's names go only to those who are given the link.
import codec
import json { Json }
import ./guest_list { GuestList, Sheet }
import ./ropes { Reach, Rule }

pub data Invitation { list: GuestList, reaches: List<Reach> }

data Packed { sheet: Sheet, reaches: List<Reach> }
Packed is Json

pub fn Invitation.pack(self) -> Text {
  codec.base64_url(json.encode(Packed { sheet: @list.sheet(), reaches: @reaches }))
}

pub fn unpack(code: Str) -> Invitation? {
  bytes = try codec.from_base64(code)
  packed = try json.try_decode<Packed>(try bytes.utf8())
  if packed.reaches.size != Rule.all.size { return none }
  Invitation { list: try guest_list.try_read(packed.sheet), reaches: packed.reaches }
}
