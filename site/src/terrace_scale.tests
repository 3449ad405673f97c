import ./rooms
import ./ropes { Policy, Rule }
import ./samples { Sample }

fn scale_of(sample: Sample) -> Scale {
  nights =
    Rule.all.map(rule => Night(sample.list(), Policy { rule, reach: rooms.usual_reach(rule) }))
  Scale(nights, 0.0, 1000.0)
}

test "only an end that has far guests is squeezed" {
  expect scale_of(:commutes).margins().is_empty()
  expect scale_of(:heights).margins() == [(0.0, 200.0)]
  expect scale_of(:savings).margins() == [(800.0, 1000.0)]
}

test "guests keep their order and stay in the picture" (sample: Sample) {
  scale = scale_of(sample)
  values = sample.list().values().sorted().map(value => F64(value))
  for i, value in values {
    expect 0.0 < scale.x(value) < 1000.0
    if i > 0 and values[i - 1] < value { expect scale.x(values[i - 1]) < scale.x(value) }
  }
}
