import ./guest_list { GuestList }
import ./ropes { Policy, Reach, Rule }
import ./samples { Sample }

test "each slab lies on the last, with its leavers beside it" (
  sample: Sample,
  rule: Rule,
  reach: Reach,
) {
  played = Night(sample.list(), Policy { rule, reach })
  expect_a_true_hill(played, Scale([played], 0.0, 800.0), 0.0)
}

// Beside a very long number, a guest can be nearer to a rope than floating point can tell.
test "that holds for any list in all three rooms, to a twentieth of a pixel" (
  list: GuestList,
  mean: Reach,
  median: Reach,
  quartiles: Reach,
) {
  nights = night.in_every_room(list, [mean, median, quartiles])
  for played in nights { expect_a_true_hill(played, Scale(nights, 0.0, 800.0), 0.05) }
}

fn expect_a_true_hill(played: Night, scale: Scale, blur: F64) {
  plan = Plan(played, scale, 800.0)
  var level = plan.ground
  for terrace in plan.terraces {
    expect terrace.y == level
    for climber in terrace.climbers {
      expect climber.x < terrace.left + blur or climber.x > terrace.right - blur
      expect level - slab_height / 2.0 < climber.y <= level
    }

    for climber in plan.survivors {
      expect terrace.left - 1e-6 - blur <= climber.x <= terrace.right + 1e-6 + blur
    }

    level -= slab_height
  }

  expect plan.roof == level
  climbers = plan.survivors + plan.terraces.flat_map(terrace => terrace.climbers)
  expect climbers.all(climber => 0.0 < climber.x < 800.0)
  expect climbers.map(climber => climber.guest).sorted() == played.list.everyone()
}
