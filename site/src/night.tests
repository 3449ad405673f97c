import ./typed_list { TypedList }

test "a night goes beat by beat, and names its leavers by value and then by name" {
  lines = "Zed 70\nAnn 9\nBo 10\nCy 10\nAl 70\nDi 11\nEd 12\nFlo -50\nGil 16"
  played = Night(typed_list.read(TypedList { lines }), Policy { rule: :median, reach: 30 })

  // The ropes go from 11 ± 6 to 10.5 ± 3, and then to 10 ± 3.
  beats = List.filled_by(6, step => played.beat(step))
  expect beats.map(beat => beat.round) == [0, 0, 1, 1, 2, 2]
  expect beats.map(beat => beat.phase) == [:spotlight, :door, :spotlight, :door, :closed, :closed]
  expect beats.map(beat => played.roll_call(beat).outside.size) == [0, 3, 3, 4, 4, 4]
  expect List.filled_by(3, round => played.leavers(round)) == [[7, 4, 0], [8], []]
}
