// The names over one round's leavers. They go on lines above everyone's head, so none covers a
// guest, and the terrace is made tall enough to hold them.
import unicode
import ./guest_list { GuestList }
import ./tags { Spot }
import ./widths

const most_named = 6
const gap = 6.0

// A label is drawn at exactly this width, whatever the font. Its lines are counted upward from 0,
// and a stem joins it to its spot.
pub data Label { spot: Spot, text: Text, left: F64, width: F64, line: Int = 0 }

pub data Names { labels: List<Label>, unnamed: Int }

// Labels have to stay from `left` to `right`. `middle` is that of the round's slab.
pub data Space { left: F64, middle: F64, right: F64 }

pub fn Names.new(list: GuestList, leavers: [Spot], space: Space) -> Names {
  claim if leavers.size <= most_named {
    result.unnamed == 0
      and is_permutation(result.labels.map(it => it.spot.guest), leavers.map(it => it.guest))
  }

  if leavers.size > most_named { return on_one_line(list, leavers, space) }
  centered = nearest_first(leavers, space.middle).map(spot => name_over(list, spot, space))
  Names { labels: in_steps(centered, space), unnamed: 0 }
}

fn nearest_first(take spots: List<Spot>, middle: F64) -> List<Spot> {
  claim is_permutation(result.map(it => it.guest), old spots.map(it => it.guest))

  spots.sort_with((a, b) => (a.x - middle).abs() < (b.x - middle).abs())
  spots
}

// Labels that would crowd each other become flags that fly toward the slab. Each is above those
// that come before it, which are nearer, so the stems pass beside the names.
fn in_steps(centered: [Label], space: Space) -> List<Label> {
  claim result.map(it => it.spot.guest) == centered.map(it => it.spot.guest)

  var placed = List<Label>()
  for label in centered {
    is_crowded = centered.count(other => other.touches(label)) > 1
    flag = if label.spot.x > space.middle {
      label.spot.x - 3.0 - label.width
    } else {
      label.spot.x + 3.0
    }

    moved = Label {
      ..label,
      left: if is_crowded { space.fit(flag, label.width) } else { label.left },
    }

    below = placed.filter(other => other.touches(moved)).map(other => other.line).max()
    placed.push(Label { ..moved, line: (below else -1) + 1 })
  }

  placed
}

// In a large round, those who share a value share a label, and a label that has no room is left
// out.
fn on_one_line(list: GuestList, leavers: [Spot], space: Space) -> Names {
  var piles = Map<Int, List<Spot>>()
  for spot in leavers {
    piles.get_or_insert(list.guests[spot.guest].value, []).push(spot)
  }

  var labels = List<Label>(), unnamed = leavers.size
  for _, pile in piles {
    label = if pile.size == 1 {
      name_over(list, pile[0], space)
    } else {
      text_over(
        "{pile.size} guests · {list.number(list.guests[pile[0].guest].value)}",
        pile[0],
        space,
      )
    }

    if labels.any(other => other.touches(label)) { continue }
    labels.push(label)
    if pile.size == 1 { unnamed -= 1 }
  }

  Names { labels, unnamed }
}

fn Label.touches(self, other: Label) -> Bool {
  @left < other.left + other.width + gap and other.left < @left + @width + gap
}

fn Space.fit(self, left: F64, width: F64) -> F64 { max(min(left, @right - width), @left) }

fn name_over(list: GuestList, spot: Spot, space: Space) -> Label {
  guest = list.guests[spot.guest]
  value = " · {list.number(guest.value)}"
  text_over(
    cut_to(guest.name, space.right - space.left - widths.by_letter(value)) + value,
    spot,
    space,
  )
}

fn text_over(text: Str, spot: Spot, space: Space) -> Label {
  width = widths.by_letter(text)
  Label { spot, text, left: space.fit(spot.x - width / 2.0, width), width }
}

fn cut_to(name: Str, width: F64) -> Text {
  if widths.by_letter(name) <= width { return name }
  var kept = "", used = widths.of_letter("…")
  for letter in unicode.graphemes(name) {
    used += widths.of_letter(letter)
    if used > width { break }
    kept.add(letter)
  }

  "{kept}…"
}
