import ./ropes { Policy }
import ./samples { Sample }

test "four guests are all named, and of five or more the rest are counted" {
  played = Night(Sample.commutes.list(), Policy { rule: :mean, reach: 20 })
  expect List.filled_by(7, count => names(played, played.list.everyone()[..count])) == [
    "Nobody",
    "Ada",
    "Ada and Ben",
    "Ada, Ben and Cleo",
    "Ada, Ben, Cleo and Dev",
    "Ada, Ben, Cleo and 2 others",
    "Ada, Ben, Cleo and 3 others",
  ]
}
