// Name tags, and which of them there's room to show.
import ./guest_list { GuestList }
import ./widths

pub data Area { left: F64, top: F64, right: F64, bottom: F64 }

pub fn Area.overlaps(self, other: Area) -> Bool {
  @left < other.right and other.left < @right and @top < other.bottom and other.top < @bottom
}

// `x` is the middle of the text, and `y` is its baseline.
pub data Tag { guest: Int, text: Text, x: F64, y: F64 }

const longest_name = 14

// A tag that's centered on `x`, unless that would run off a drawing of this width.
pub fn Tag.new(guest: Int, text: Str, x: F64, y: F64, width: F64) -> Tag {
  half = min(widths.half_with_margin(text), width / 2.0)
  Tag { guest, text, x: x.clamp(half, width - half), y }
}

pub fn Tag.area(self) -> Area {
  half = widths.half_with_margin(@text)
  Area { left: @x - half, top: @y - 11.0, right: @x + half, bottom: @y + 2.0 }
}

// Leaves out each tag that would cover an earlier one.
pub fn thin_out(tags: [Tag]) -> List<Tag> {
  var kept = List<Tag>(), taken = List<Area>()
  for tag in tags {
    area = tag.area()
    if taken.any(other => other.overlaps(area)) { continue }
    kept.push(tag)
    taken.push(area)
  }

  kept
}

// Where a guest's tag would go.
pub data Spot { guest: Int, x: F64, y: F64 }

pub fn names(list: GuestList, spots: [Spot], width: F64) -> List<Tag> {
  spots.map(
    spot => Tag(spot.guest, short_name(list.guests[spot.guest].name), spot.x, spot.y, width)
  )
}

// Names and values if there's room for them all, or else as many names as will fit.
pub fn fullest(list: GuestList, spots: [Spot], width: F64) -> List<Tag> {
  full = spots.map(spot => Tag(spot.guest, name_and_value(list, spot.guest), spot.x, spot.y, width))
  if thin_out(full).size == full.size { full } else { thin_out(names(list, spots, width)) }
}

fn name_and_value(list: GuestList, guest: Int) -> Text {
  "{short_name(list.guests[guest].name)} · {list.number(list.guests[guest].value)}"
}

fn short_name(name: Str) -> Text {
  if name.char_count() <= longest_name { return name }
  var short = ""
  for letter in name.chars {
    if short.char_count() < longest_name - 1 { short.push_char(letter) }
  }

  "{short}…"
}
