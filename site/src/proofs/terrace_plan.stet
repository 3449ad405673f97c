// Why the terraces and the roof hold everyone, once each.
part of terrace_plan

spec fn left_before(night: Night, round: Int) -> [Int] {
  range_list(0, night.list.guests.size)
    .filter(guest => night.exit_round(guest) is some(exit) and exit < round)
}

spec fn hold_their_leavers(night: Night, terraces: [Terrace]) -> Bool {
  every round, level in terraces {
    is_permutation(
      guests_of(level.climbers),
      range_list(0, night.list.guests.size).filter(guest => night.exit_round(guest) == round),
    )
  }
}

proof fn everyone_is_placed(night: Night, terraces: [Terrace], survivors: [Climber]) {
  require terraces.size == night.evening.rounds.size, hold_their_leavers(night, terraces)
  require is_permutation(
    guests_of(survivors),
    range_list(0, night.list.guests.size).filter(guest => night.exit_round(guest) is none),
  )
  claim is_permutation(
    terraces.flat_map(level => guests_of(level.climbers)) + guests_of(survivors),
    range_list(0, night.list.guests.size),
  )

  lower_terraces(night, terraces, terraces.size)
  permutation_partition(
    range_list(0, night.list.guests.size),
    guest => night.exit_round(guest) is some(exit) and exit < terraces.size,
    guest => night.exit_round(guest) is none,
  )
}

proof fn lower_terraces(night: Night, terraces: [Terrace], count: Int) {
  require 0 <= count <= terraces.size, hold_their_leavers(night, terraces)
  claim is_permutation(
    terraces[..count].flat_map(level => guests_of(level.climbers)),
    left_before(night, count),
  )

  if count > 0 {
    lower_terraces(night, terraces, count - 1)
    spec leavers =
      range_list(0, night.list.guests.size).filter(guest => night.exit_round(guest) == count - 1)
    prove is_permutation(left_before(night, count - 1) + leavers, left_before(night, count))
    prove is_permutation(guests_of(terraces[count - 1].climbers), leavers)
    prove terraces[..count].flat_map(level => guests_of(level.climbers))
      == terraces[..count - 1].flat_map(level => guests_of(level.climbers))
        + guests_of(terraces[count - 1].climbers)
  }
}
