import ./guest_list { GuestList }
import ./ropes { Policy, Reach, Rule }
import ./samples { Sample }
import ./tags { Area }

test "each slab lies on the last, with its leavers beside it" (
  sample: Sample,
  rule: Rule,
  reach: Reach,
) {
  played = Night(sample.list(), Policy { rule, reach })
  expect_a_true_hill(played, Scale([played], 0.0, 800.0), 0.0)
}

// Beside a very long number, a guest can be nearer to a rope than floating point can tell.
test "any list's leavers stand beside their slabs in all three rooms, to a twentieth of a pixel" (
  list: GuestList,
  mean: Reach,
  median: Reach,
  quartiles: Reach,
) {
  nights = night.in_every_room(list, [mean, median, quartiles])
  for played in nights { expect_a_true_hill(played, Scale(nights, 0.0, 800.0), 0.05) }
}

fn expect_a_true_hill(played: Night, scale: Scale, blur: F64) {
  plan = Plan(played, scale, 800.0)
  var level = plan.ground
  for terrace in plan.terraces {
    expect terrace.y == level
    for climber in terrace.climbers {
      expect climber.x < terrace.left + blur or climber.x > terrace.right - blur
      expect level - 20.0 < climber.y <= level
    }

    for climber in plan.survivors {
      expect terrace.left - 1e-6 - blur <= climber.x <= terrace.right + 1e-6 + blur
    }

    level -= terrace.height
  }

  expect plan.roof == level
  climbers = plan.survivors + plan.terraces.flat_map(terrace => terrace.climbers)
  expect climbers.all(climber => 0.0 < climber.x < 800.0)
  expect climbers.map(climber => climber.guest).sorted() == played.list.everyone()
}

test "every leaver is named or counted, and no name covers a guest or another name" (
  list: GuestList,
  reach: Reach,
  is_phone: Bool,
) {
  width = if is_phone { 420.0 } else { 880.0 }
  nights = night.in_every_room(list, [reach, reach, reach])
  for played in nights {
    plan = Plan(played, Scale(nights, 66.0, width - 6.0), width)
    var taken = (plan.survivors + plan.terraces.flat_map(it => it.climbers)).map(it => Area {
      left: it.x - 12.0,
      top: it.y - 28.0,
      right: it.x + 12.0,
      bottom: it.y + 6.0,
    })

    for terrace in plan.terraces {
      values = terrace.climbers.map(climber => list.guests[climber.guest].value)
      piles = values.map(value => "{values.count(it => it == value)} guests · {list.number(value)}")
      named = terrace.labels.count(label => not piles.has(label.text))
      expect named + terrace.unnamed == terrace.climbers.size
      expect terrace.unnamed == 0 or terrace.climbers.size > 6
      for label in terrace.labels {
        area = Area {
          left: label.left,
          top: label.y - 12.0,
          right: label.left + label.width,
          bottom: label.y + 4.0,
        }

        expect 66.0 < area.left and area.right < width and not taken.any(it => it.overlaps(area))
        taken.push(area)
      }
    }
  }
}

test "a slab runs on just where it's drawn up to the edge" (list: GuestList, reach: Reach) {
  nights = night.in_every_room(list, [reach, reach, reach])
  for played in nights {
    for terrace in Plan(played, Scale(nights, 66.0, 414.0), 420.0).terraces {
      expect terrace.runs_off_left == (terrace.left < 66.0 + 1e-9)
      expect terrace.runs_off_right == (terrace.right > 414.0 - 1e-9)
    }
  }
}
