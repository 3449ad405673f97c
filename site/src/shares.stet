// Head counts as whole percentages.
import ./night { Beat, Night, the_roll_call_is_the_crowd }
import ./question { Question }
import ./ropes { max_guests }

// The percentage is less than one point from the exact share.
spec fn is_close(share: Int, count: Int, total: Int) -> Bool {
  (share - 1) * total < 100 * count < (share + 1) * total
}

// The nearest percentage, with a half going up. But 199 of 200 mustn't look like everyone.
fn percent(count: Int, total: Int) -> Int {
  nearest = (200 * count + total) / (2 * total)
  if nearest == 100 and count < total { 99 } else { nearest }
}

// Rounding each by itself would make 7 and 1 into 88% + 13% = 100%.
pub fn of_two(first: Size, second: Size) -> (Int, Int) {
  require first + second >= 1
  claim is_close(result.0, first, first + second) and is_close(result.1, second, first + second)
  claim result.0 + result.1 == 100

  // Nobody is rounded out of sight.
  claim if first + second <= max_guests {
    (result.0 == 0) == (first == 0) and (result.1 == 0) == (second == 0)
  }

  share = percent(first, first + second)
  (share, 100 - share)
}

// The first group is often just one room's survivors, and the last another room's leavers. Rounding
// the running totals gives them the percentages that they have in those rooms.
pub fn of_three(first: Size, second: Size, third: Size) -> (Int, Int, Int) {
  require first + second + third >= 1

  spec whole = first + second + third
  claim is_close(result.0, first, whole)
  claim is_close(result.1, second, whole)
  claim is_close(result.2, third, whole)
  claim result.0 + result.1 + result.2 == 100

  total = first + second + third
  share = percent(first, total)

  // When 199 of 200 is rounded down, the difference alone can be a whole point short.
  middle = max(percent(first + second, total) - share, 100 * second / total)
  (share, middle, 100 - share - middle)
}

// The shares of the guests who are inside and outside.
pub fn head_count(night: Night, beat: Beat) -> (Int, Int) {
  claim is_close(result.0, night.roll_call(beat).inside.size, night.list.guests.size)
  claim is_close(result.1, night.roll_call(beat).outside.size, night.list.guests.size)
  claim result.0 + result.1 == 100
  claim (result.0 == 0) == night.roll_call(beat).inside.is_empty()
  claim (result.1 == 0) == night.roll_call(beat).outside.is_empty()

  roll_call = night.roll_call(beat)
  of_two(roll_call.inside.size, roll_call.outside.size)
}

// The share of the guests who stayed all night.
pub fn stayed(night: Night) -> Int {
  spec at_closing = night.roll_call(Beat { round: night.last_round(), phase: :closed })
  claim is_close(result, at_closing.inside.size, night.list.guests.size)

  proof the_roll_call_is_the_crowd(night, Beat { round: night.last_round(), phase: :closed })
  percent(night.evening.rounds[night.last_round()].crowd.size, night.list.guests.size)
}

// At closing time, a room's share inside is the same under the floor as on its terraces.
pub proof fn the_floor_agrees_with_the_terraces(night: Night, step: Size) {
  require night.beat(step).phase == :closed
  claim head_count(night, night.beat(step)).0 == stayed(night)

  the_roll_call_is_the_crowd(night, night.beat(step))
}

// The shares of a survey's rows that came in and that didn't.
pub fn turnout(question: Question) -> (Int, Int) {
  claim is_close(result.0, question.came_in.size, question.replies.size)
  claim is_close(result.1, question.absent().size, question.replies.size)
  claim result.0 + result.1 == 100
  claim if question.replies.size <= max_guests {
    result.0 > 0 and (result.1 == 0) == question.absent().is_empty()
  }

  of_two(question.came_in.size, question.absent().size)
}
