// Head counts as whole percentages.
import ./night { Beat, Night }
import ./question { Question }

// The percentage is less than one point from the exact share.
spec fn is_close(share: Int, count: Int, total: Int) -> Bool {
  (share - 1) * total < 100 * count < (share + 1) * total
}

// The nearest percentage, with a half going up. But 199 of 200 mustn't look like everyone.
fn percent(count: Int, total: Int) -> Int {
  nearest = (200 * count + total) / (2 * total)
  if nearest == 100 and count < total { 99 } else { nearest }
}

// Rounding each by itself would make 7 and 1 into 88% + 13% = 100%.
pub fn of_two(first: Size, second: Size) -> (Int, Int) {
  require first + second >= 1
  claim is_close(result.0, first, first + second) and is_close(result.1, second, first + second)
  claim result.0 + result.1 == 100

  share = percent(first, first + second)
  (share, 100 - share)
}

// The first group is often just one room's survivors, and the last another room's leavers. Rounding
// the running totals gives them the percentages that they have in those rooms.
pub fn of_three(first: Size, second: Size, third: Size) -> (Int, Int, Int) {
  require first + second + third >= 1

  total = first + second + third
  share = percent(first, total)

  // When 199 of 200 is rounded down, the difference alone can be a whole point short.
  middle = max(percent(first + second, total) - share, 100 * second / total)
  (share, middle, 100 - share - middle)
}

// The shares of the guests who are inside and outside.
pub fn head_count(night: Night, beat: Beat) -> (Int, Int) {
  roll_call = night.roll_call(beat)
  of_two(roll_call.inside.size, roll_call.outside.size)
}

// The share of the guests who stayed all night.
pub fn stayed(night: Night) -> Int {
  percent(night.evening.rounds[night.last_round()].crowd.size, night.list.guests.size)
}

// The shares of a survey's rows that came in and that didn't.
pub fn turnout(question: Question) -> (Int, Int) {
  of_two(question.came_in.size, question.absent().size)
}
