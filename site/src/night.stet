// One room's evening as it's played: whom it's about, and how far it has got.
import ./evening { Evening, RollCall }
import ./guest_list { GuestList }
import ./ropes { Policy, Reach, Ropes, Rule }
import ./textbook

part proofs/night

// The drawings ask for each guest's exit once for every round, so it's worked out ahead.
pub type Night { pub readonly list: GuestList, pub readonly evening: Evening, exits: List<Int?> }
  claim is_permutation(@evening.rounds[0].crowd, @list.values())
  claim @exits.size == @list.guests.size
  claim every i, guest in @list.guests { @exits[i] == @evening.exit_round(guest.value) }

pub fn Night.new(list: GuestList, policy: Policy) -> Night {
  claim identical(result.list, list) and result.evening.policy == policy
  claim never panics
  claim terminates

  evening = Evening(list.values(), policy)
  Night { list, evening, exits: list.guests.map(guest => evening.exit_round(guest.value)) }
}

// One night for each room, all with the same list. Both lists are in the order of Rule.all.
pub fn in_every_room(list: GuestList, reaches: [Reach]) -> List<Night> {
  require reaches.size == Rule.all.size
  claim result.size == Rule.all.size
  claim every rule: Rule { identical(result[Int(rule)].list, list) }
  claim every rule: Rule {
    result[Int(rule)].evening.policy == Policy { rule, reach: reaches[Int(rule)] }
  }

  Rule.all.map(rule => Night(list, Policy { rule, reach: reaches[Int(rule)] }))
}

pub fn Night.rule(self) -> Rule { @evening.policy.rule }

pub fn Night.last_round(self) -> Int { @evening.rounds.size - 1 }

// A round that removes someone takes two beats: they're picked out, and then they leave. The round
// that removes nobody takes one.
pub type Phase = spotlight | door | closed
pub data Beat { round: Int, phase: Phase }

pub fn Night.last_step(self) -> Int { 2 * @last_round() }

pub fn Night.beat(self, step: Int) -> Beat {
  require step >= 0

  // Closing time comes at the round that removes nobody, and at no other.
  claim 0 <= result.round < @evening.rounds.size
  claim (result.phase == :closed) == @evening.rounds[result.round].removes_nobody()
  claim (result.phase == :closed) == (step >= @last_step())

  // Until then, each round in turn has its spotlight and then its door.
  claim if result.phase == :spotlight { step == 2 * result.round }
  claim if result.phase == :door { step == 2 * result.round + 1 }

  if step >= @last_step() { return Beat { round: @last_round(), phase: :closed } }
  Beat { round: step / 2, phase: if step % 2 == 0 { :spotlight } else { :door } }
}

pub fn Beat.rounds_done(self) -> Int {
  if @phase == :door { @round + 1 } else { @round }
}

pub fn Night.ropes(self, round: Int) -> Ropes { @evening.rounds[round].ropes }

pub fn Night.roll_call(self, beat: Beat) -> RollCall {
  claim is_permutation(result.inside + result.outside, range_list(0, @list.guests.size))

  // A guest is outside once their round's door has come, and not before.
  claim every guest in result.outside { has_left(@exit_round(guest), beat) }
  claim every guest in result.inside { not has_left(@exit_round(guest), beat) }

  @evening.roll_call(@list.values(), beat.rounds_done())
}

pub spec fn has_left(exit: Int?, beat: Beat) -> Bool {
  exit is some(round) and (round < beat.round or (round == beat.round and beat.phase == :door))
}

// The first round whose ropes shut this guest out, if any does.
pub fn Night.exit_round(self, guest: Int) -> Int? {
  require 0 <= guest < @list.guests.size

  spec own = @list.guests[guest].value
  spec rounds = @evening.rounds
  claim every round in 0..(result else rounds.size) { rounds[round].ropes.admits(own) }
  claim if result is some(round) {
    0 <= round < @last_round() and not rounds[round].ropes.admits(own)
  }

  // Nobody is shown the door from on a rope.
  claim every round in 0..rounds.size {
    if rounds[round].ropes.touches(own) { result != round }
  }

  proof nobody_leaves_at_closing(self, guest)
  @exits[guest]
}

pub type Standing = dancing | on_rope | spotted | outside

pub fn Night.standing(self, guest: Int, beat: Beat) -> Standing {
  spec own = @list.guests[guest].value

  // The street has just those whom the roll call counts as outside.
  claim (result == :outside) == not @evening.is_inside_after(beat.rounds_done(), own)

  // The spotlight is on just those who leave in this round.
  claim (result == :spotted) == (beat.phase != :door and @exit_round(guest) == beat.round)

  // Whoever is shown on a rope doesn't leave in this round.
  claim if result == :on_rope { @exit_round(guest) != beat.round }

  value = @list.guests[guest].value
  ropes = @ropes(beat.round)
  if not @evening.is_inside_after(beat.rounds_done(), value) { return :outside }
  if not ropes.admits(value) { return :spotted }
  if ropes.touches(value) { :on_rope } else { :dancing }
}

// Every guest, from the lowest value to the highest. Ties go by name, so that nothing that's shown
// depends on the order of the list.
pub fn by_value(list: GuestList) -> List<Int> {
  claim is_permutation(result, range_list(0, list.guests.size))
  claim every i in 1..result.size {
    list.guests[result[i - 1]].value <= list.guests[result[i]].value
  }

  in_order(list, list.everyone())
}

fn in_order(list: GuestList, guests: [Int]) -> List<Int> {
  guests.sorted_by(guest => (list.guests[guest].value, list.guests[guest].name[..]))
}

// Those who are shown the door in this round.
pub fn Night.leavers(self, round: Int) -> List<Int> {
  claim is_permutation(
    result,
    range_list(0, @list.guests.size).filter(guest => @exit_round(guest) == round),
  )

  in_order(@list, @list.everyone().filter(guest => @exits[guest] == round))
}

// Those whom the page counts as inside are the crowd that sets the ropes.
pub proof fn the_roll_call_is_the_crowd(night: Night, beat: Beat) {
  require 0 <= beat.rounds_done() <= night.last_round()
  claim is_permutation(
    night.roll_call(beat).inside.map(guest => night.list.guests[guest].value),
    night.evening.rounds[beat.rounds_done()].crowd,
  )

  spec (done, values) = (beat.rounds_done(), night.list.values())
  evening.the_floor_shows_the_crowd(night.evening, done)
  inside_values(night, done, values.size)
  prove night.roll_call(beat).inside == range_list(0, values.size)
    .filter(guest => night.evening.is_inside_after(done, values[guest]))
}

// Between a round's spotlight and its door, the street gains just the leavers who are named.
pub proof fn the_named_are_those_who_leave(night: Night, round: Int) {
  require 0 <= round <= night.last_round()

  spec before = night.roll_call(Beat { round, phase: :spotlight })
  spec after = night.roll_call(Beat { round, phase: :door })
  claim is_permutation(after.outside, before.outside + night.leavers(round))
  claim night.leavers(round).is_empty() == (round == night.last_round())

  if round < night.last_round() { somebody_leaves(night, round) }
}

// The whole rule, in the page's own terms. Take the guests whom the roll call has inside as a round
// begins. Just those whom the textbook puts beyond that crowd's ropes leave in that round, and just
// those whom it puts on one are shown on a rope.
pub proof fn the_night_follows_the_textbook(night: Night, beat: Beat, guest: Int) {
  require 0 <= beat.round <= night.last_round(), beat.phase != :door
  require night.roll_call(beat).inside.has(guest)

  spec crowd = night.roll_call(beat).inside.map(other => night.list.guests[other].value)
  spec side = textbook.side(night.list.guests[guest].value, crowd, night.evening.policy)
  claim (night.exit_round(guest) == beat.round) == (side == :beyond)
  claim (night.standing(guest, beat) == :spotted) == (side == :beyond)
  claim (night.standing(guest, beat) == :on_rope) == (side == :on_rope)

  spec (own, ascending) = (night.list.guests[guest].value, night.evening.rounds[beat.round].crowd)
  the_roll_call_is_the_crowd(night, beat)
  prove night.ropes(beat.round).side(own) == textbook.side(own, ascending, night.evening.policy)
  prove crowd.sorted() == ascending.sorted()
  prove side == textbook.side(own, ascending, night.evening.policy)
}
