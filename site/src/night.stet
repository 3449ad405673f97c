// One room's evening as it's played: whom it's about, and how far it has got.
import ./evening { Evening, RollCall }
import ./guest_list { GuestList }
import ./ropes { Policy, Ropes, Rule }

// The drawings ask for each guest's exit once for every round, so it's worked out ahead.
pub type Night { pub readonly list: GuestList, pub readonly evening: Evening, exits: List<Int?> }
  claim is_permutation(@evening.rounds[0].crowd, @list.values())
  claim @exits.size == @list.guests.size
  claim every i, guest in @list.guests { @exits[i] == @evening.exit_round(guest.value) }

pub fn Night.new(list: GuestList, policy: Policy) -> Night {
  evening = Evening(list.values(), policy)
  Night { list, evening, exits: list.guests.map(guest => evening.exit_round(guest.value)) }
}

pub fn Night.rule(self) -> Rule { @evening.policy.rule }

pub fn Night.last_round(self) -> Int { @evening.rounds.size - 1 }

// A round that removes someone takes two beats: they're picked out, and then they leave. The round
// that removes nobody takes one.
pub type Phase = spotlight | door | closed
pub data Beat { round: Int, phase: Phase }

pub fn Night.last_step(self) -> Int { 2 * @last_round() }

pub fn Night.beat(self, step: Int) -> Beat {
  if step >= @last_step() { return Beat { round: @last_round(), phase: :closed } }
  Beat { round: step / 2, phase: if step % 2 == 0 { :spotlight } else { :door } }
}

pub fn Beat.rounds_done(self) -> Int {
  if @phase == :door { @round + 1 } else { @round }
}

pub fn Night.ropes(self, round: Int) -> Ropes { @evening.rounds[round].ropes }

pub fn Night.roll_call(self, beat: Beat) -> RollCall {
  @evening.roll_call(@list.values(), beat.rounds_done())
}

pub fn Night.exit_round(self, guest: Int) -> Int? { @exits[guest] }

pub type Standing = dancing | on_rope | spotted | outside

pub fn Night.standing(self, guest: Int, beat: Beat) -> Standing {
  spec own = @list.guests[guest].value

  // The street has just those whom the roll call counts as outside.
  claim (result == :outside) == not @evening.is_inside_after(beat.rounds_done(), own)

  // The spotlight is on just those who leave in this round.
  claim if beat.phase == :spotlight { (result == :spotted) == (@exit_round(guest) == beat.round) }

  // Nobody is shown the door from on a rope.
  claim if @ropes(beat.round).touches(own) { @exit_round(guest) != beat.round }

  value = @list.guests[guest].value
  ropes = @ropes(beat.round)
  if not @evening.is_inside_after(beat.rounds_done(), value) { return :outside }
  if not ropes.admits(value) { return :spotted }
  if ropes.touches(value) { :on_rope } else { :dancing }
}

// Every guest, from the lowest value to the highest. Ties go by name, so that nothing that's shown
// depends on the order of the list.
pub fn by_value(list: GuestList) -> List<Int> { in_order(list, list.everyone()) }

fn in_order(list: GuestList, guests: [Int]) -> List<Int> {
  guests.sorted_by(guest => (list.guests[guest].value, list.guests[guest].name[..]))
}

// Those who are shown the door in this round.
pub fn Night.leavers(self, round: Int) -> List<Int> {
  in_order(@list, @list.everyone().filter(guest => @exits[guest] == round))
}
