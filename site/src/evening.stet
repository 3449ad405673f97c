// A whole evening in one room: round after round, until one removes nobody.
import ./ropes { Policy, Ropes, Value, follow_the_textbook, is_ascending, max_guests }

// The values on the floor as a round begins, in ascending order, and the ropes that they set.
pub data Round { crowd: List<Value>, ropes: Ropes }

// Everyone is judged by the same ropes, so those who are outside leave together.
pub fn Round.stayers(self) -> List<Value> { @crowd.filter(value => @ropes.admits(value)) }

pub fn Round.removes_nobody(self) -> Bool { @crowd.all(value => @ropes.admits(value)) }

pub type Evening { pub readonly policy: Policy, pub readonly rounds: List<Round> }
  claim @rounds.size >= 1
  // Each round's ropes are set by those who are still there, and somebody always is.
  claim every round in @rounds { is_fair(round, @policy) }
  // The next round has exactly those whom the ropes admitted.
  claim every i in 1..@rounds.size { @rounds[i].crowd == @rounds[i - 1].stayers() }
  // The evening ends at the first round that removes nobody.
  claim every i, round in @rounds { round.removes_nobody() == (i == @rounds.size - 1) }

spec fn is_fair(round: Round, policy: Policy) -> Bool {
  1 <= round.crowd.size <= max_guests
    and is_ascending(round.crowd)
    and round.ropes == Ropes.around(round.crowd, policy)
    and follow_the_textbook(round.ropes, round.crowd, policy)
}

pub fn Evening.new(values: [Value], policy: Policy) -> Evening {
  require 1 <= values.size <= max_guests
  claim result.policy == policy and is_permutation(result.rounds[0].crowd, values)
  claim terminates
  claim never panics

  Evening.of_sorted(values.sorted(), policy)
}

fn Evening.of_sorted(everyone: [Value], policy: Policy) -> Evening {
  proved require 1 <= everyone.size <= max_guests, is_ascending(everyone)
  claim result.policy == policy and result.rounds[0].crowd == everyone

  var rounds = List<Round>(), crowd: List<Value> = everyone
  loop {
    // The rounds so far keep an Evening's claims, except that none has been the last.
    invariant 1 <= crowd.size <= max_guests and is_ascending(crowd)
    invariant every round in rounds { is_fair(round, policy) and not round.removes_nobody() }
    invariant every i in 1..rounds.size { rounds[i].crowd == rounds[i - 1].stayers() }
    invariant if rounds.is_empty() {
      crowd == everyone
    } else {
      rounds[0].crowd == everyone and crowd == rounds[rounds.size - 1].stayers()
    }

    decreases crowd.size

    round = Round { crowd, ropes: Ropes.around(crowd, policy) }
    rounds.push(round)
    if round.removes_nobody() { return Evening { policy, rounds } }
    crowd = round.stayers()
  }
}

// However the list is ordered, every round has the same crowd and the same ropes.
pub proof fn order_never_matters(values: [Value], reordered: [Value], policy: Policy) {
  require 1 <= values.size <= max_guests, is_permutation(values, reordered)
  claim Evening(values, policy) == Evening(reordered, policy)

  spec (first, second) = (Evening(values, policy), Evening(reordered, policy))
  permutation_sorted(first.rounds[0].crowd, second.rounds[0].crowd, (a, b) => a < b)
  rounds_agree(first, second, min(first.rounds.size, second.rounds.size) - 1)

  // The same crowd sets the same ropes, which leave the same crowd for the next round.
  prove every i in 0..first.rounds.size { first.rounds[i] == second.rounds[i] } by {
    rounds_agree(first, second, i)
  }
}

proof fn rounds_agree(first: Evening, second: Evening, index: Int) {
  require first.policy == second.policy, first.rounds[0].crowd == second.rounds[0].crowd
  require 0 <= index < first.rounds.size, index < second.rounds.size
  claim first.rounds[index] == second.rounds[index]

  if index > 0 { rounds_agree(first, second, index - 1) }
}

// The index of the round in which a guest with this value is shown the door, if they are.
pub fn Evening.exit_round(self, value: Value) -> Int? {
  @rounds.find_where(round => not round.ropes.admits(value))
}

pub fn Evening.is_inside_after(self, rounds_done: Int, value: Value) -> Bool {
  exit = @exit_round(value) else return true
  exit >= rounds_done
}

// The page places each guest by `is_inside_after`. Those it leaves inside are exactly the crowd
// that sets the next ropes.
pub proof fn the_floor_shows_the_crowd(evening: Evening, index: Size) {
  require 0 <= index < evening.rounds.size
  claim evening.rounds[index].crowd
    == evening.rounds[0].crowd.filter(value => evening.is_inside_after(index, value))

  spec everyone = evening.rounds[0].crowd
  if index == 0 {
    // Nobody has left before the first round.
    filter_all(everyone, value => evening.is_inside_after(0, value))
  } else {
    the_floor_shows_the_crowd(evening, index - 1)
    one_more_round(evening, index, everyone)
  }
}

proof fn one_more_round(evening: Evening, index: Size, values: [Value]) {
  require 1 <= index < evening.rounds.size

  spec before = values.filter(value => evening.is_inside_after(index - 1, value))
  claim before.filter(value => evening.rounds[index - 1].ropes.admits(value))
    == values.filter(value => evening.is_inside_after(index, value))
}

// Who is where, as positions in the guest list.
pub data RollCall { inside: List<Int>, outside: List<Int> }

pub fn Evening.roll_call(self, values: [Value], rounds_done: Int) -> RollCall {
  // Inside and outside add up to the original list, with nobody lost or counted twice.
  claim is_permutation(result.inside + result.outside, range_list(0, values.size))
  claim result.inside
    == range_list(0, values.size).filter(guest => @is_inside_after(rounds_done, values[guest]))
  claim every guest in result.outside { not @is_inside_after(rounds_done, values[guest]) }

  everyone = List.filled_by(values.size, guest => guest)

  // Without this, the claims need a much longer search.
  prove everyone == range_list(0, values.size)
  RollCall {
    inside: everyone.filter(guest => @is_inside_after(rounds_done, values[guest])),
    outside: everyone.filter(guest => not @is_inside_after(rounds_done, values[guest])),
  }
}
