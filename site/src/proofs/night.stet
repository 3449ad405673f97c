// From the evening's crowds of values to the night's guests.
part of night

proof fn nobody_leaves_at_closing(night: Night, guest: Int) {
  require 0 <= guest < night.list.guests.size
  claim night.exits[guest] != night.last_round()

  spec (own, last) = (night.list.guests[guest].value, night.last_round())
  evening.the_floor_shows_the_crowd(night.evening, last)
  prove night.list.values()[guest] == own
}

proof fn somebody_leaves(night: Night, round: Int) {
  require 0 <= round < night.last_round()
  claim any guest in 0..night.list.guests.size { night.exits[guest] == round }

  spec this = night.evening.rounds[round]
  evening.the_floor_shows_the_crowd(night.evening, round)
  if this.crowd.first_where(value => not this.ropes.admits(value)) is some(value) {
    prove night.evening.rounds[0].crowd.has(value) and night.evening.is_inside_after(round, value)
    prove night.list.values().has(value)
  }
}

proof fn inside_values(night: Night, done: Int, count: Int) {
  require 0 <= count <= night.list.guests.size

  spec values = night.list.values()
  claim range_list(0, count)
      .filter(guest => night.evening.is_inside_after(done, values[guest]))
      .map(guest => night.list.guests[guest].value)
    == values[..count].filter(value => night.evening.is_inside_after(done, value))

  if count > 0 { inside_values(night, done, count - 1) }
}
