// A list and its door policies, packed into the end of a link. That part of an address isn't sent
// to the server, so a class's names go only to those who are given the link.
import codec
import json { Json }
import ./guest_list { GuestList }
import ./numbers { Places }
import ./ropes { Reach, Rule }
import ./typed_list { TypedList }
import ./write_back

pub data Invitation { list: GuestList, reaches: List<Reach> }

// The lines alone would lose any decimal place that a what-if has left unused. The first links had
// no `places`. `write_back.for_link` says when there are `names`.
data Packed {
  typed: TypedList,
  reaches: List<Reach>,
  places: Places? = none,
  names: List<Text>? = none,
}

// This is the name that links have always had for it.
Packed is Json { typed as "sheet" }

pub fn Invitation.pack(self) -> Text {
  (typed, names) = write_back.for_link(@list)
  codec.base64_url(json.encode(Packed { typed, reaches: @reaches, places: @list.places, names }))
}

pub fn unpack(code: Str) -> Invitation? {
  bytes = try codec.from_base64(code)
  packed = try json.try_decode<Packed>(try bytes.utf8())
  if packed.reaches.size != Rule.all.size { return none }
  list = try write_back.from_link(packed.typed, packed.names)
  Invitation { list: try list.in_places(packed.places else list.places), reaches: packed.reaches }
}
