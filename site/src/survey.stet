// Which of a sheet's columns has the names, and which are offered as questions.
import json { Json }
import unicode
import ./grid { Grid }
import ./question { Heading, Question, Reply }

// What was picked in the editor, and under which headings. Columns are counted from 0.
pub data Picks {
  headings: List<Text> = [],
  names: Int? = none,
  unticked: List<Int> = [],
  // A pick of no names turns down the column that's suggested at the time. Under later headings
  // another may come first, so `under` notes here which it was.
  turned_down: Int? = none,
}

pub Picks is Json

// A pick follows its heading, wherever that column now stands. So columns can be mended, moved or
// taken out without losing the other picks, and another sheet starts afresh.
fn Picks.under(self, headings: [Text]) -> Picks {
  claim result.headings == headings

  // A column is unticked just if it was before, and the names stay in their column.
  claim every now in 0..headings.size {
    result.unticked.has(now)
      == any was in @unticked { is_same_column(@headings, was, headings, now) }
  }

  claim every now in 0..headings.size {
    if @names is some(was) and is_same_column(@headings, was, headings, now) { result.names == now }
  }

  // A pick of no names lasts as long as the column that it turned down.
  claim every now in 0..headings.size {
    if @names is none
        and (@turned_down else suggested(@headings)) is some(was)
        and is_same_column(@headings, was, headings, now) {
      result.names is none and result.turned_down == now
    }
  }

  // However the columns are shuffled, a heading that was hidden isn't shown, unless it has a twin.
  claim every was in @unticked {
    every now, heading in headings {
      if @headings.get(was) == heading and is_only(@headings, was) and is_only(headings, now) {
        result.unticked.has(now)
      }
    }
  }

  var picks = Picks { headings, unticked: @unticked.filter_map(was => @follow(was, headings)) }

  if @names is some(was) {
    picks.names = @follow(was, headings)
  } else if (@turned_down else suggested(@headings)) is some(was) {
    picks.turned_down = @follow(was, headings)
  }

  if picks.names is none and picks.turned_down is none { picks.names = suggested(headings) }
  picks
}

fn suggested(headings: [Text]) -> Int? {
  headings.find_where(heading => unicode.lower(heading).contains("name"))
}

// Where a column stands under these headings, or none if it's gone.
fn Picks.follow(self, was: Int, headings: [Text]) -> Int? {
  claim every now: Int {
    (result == now) == is_same_column(@headings, was, headings, now)
  }

  heading = try @headings.get(was)
  var twins_before = @headings[..was].count(it => it == heading)
  for now, other in headings {
    if other != heading { continue }
    if twins_before == 0 { return now }
    twins_before -= 1
  }

  none
}

// Columns that share a heading are matched in order, from the left.
spec fn is_same_column(before: [Text], was: Int, after: [Text], now: Int) -> Bool {
  0 <= was < before.size
    and 0 <= now < after.size
    and before[was] == after[now]
    and before[..was].count(it => it == before[was]) == after[..now].count(it => it == before[was])
}

spec fn is_only(headings: [Text], column: Int) -> Bool {
  every other, heading in headings { other == column or headings.get(column) != heading }
}

pub fn Picks.with_tick(self, column: Int, is_ticked: Bool) -> Picks {
  others = @unticked.filter(other => other != column)
  Picks { ..self, unticked: if is_ticked { others } else { others + [column] } }
}

// A column that has an answer. It has no question if its answers don't fit together.
pub data Offer { key column: Int, heading: Heading, answers: Int, question: Question? }

pub data Survey { picks: Picks, rows: Int, offers: List<Offer> }

pub fn Survey.new(grid: Grid, picked: Picks) -> Survey {
  claim every offer in result.offers { is_faithful(offer, grid, result.picks.names) }

  picks = picked.under(grid.headings)
  var offers = List<Offer>()
  for column in 0..grid.headings.size {
    if column == picks.names { continue }
    offer = offer_of(grid, column, picks.names)
    if offer.answers > 0 { offers.push(offer) }
  }

  Survey { picks, rows: grid.rows.size, offers }
}

// A question has a reply for every row, from its own column and under that row's name.
spec fn is_faithful(offer: Offer, grid: Grid, names: Int?) -> Bool {
  0 <= offer.column < grid.headings.size
    and offer.column != names
    and if offer.question is some(asked) {
      asked.replies.size == grid.rows.size and every row, reply in asked.replies {
        reply.name == name_in(grid, row, names)
          and reply.wrote == grid.rows[row][offer.column]
          and reply.answer == offer.heading.answer(reply.wrote)
      }
    }
}

fn offer_of(grid: Grid, column: Int, names: Int?) -> Offer {
  require 0 <= column < grid.headings.size, column != names
  claim is_faithful(result, grid, names)

  heading = Heading(grid.headings[column], column)
  replies = List.filled_by(grid.rows.size, row => {
    wrote = grid.rows[row][column]
    Reply { name: name_in(grid, row, names), wrote, answer: heading.answer(wrote) }
  })

  answers = replies.count(reply => reply.answer is not none)
  Offer { column, heading, answers, question: question.ask(heading, replies) }
}

fn name_in(grid: Grid, row: Int, names: Int?) -> Text {
  if names is some(column) and not grid.rows[row][column].is_empty() {
    return grid.rows[row][column]
  }

  "Guest {row + 1}"
}

pub fn Survey.is_ticked(self, offer: Offer) -> Bool {
  offer.question is not none and not @picks.unticked.has(offer.column)
}

// The ticked questions, in the sheet's order.
pub fn Survey.questions(self) -> List<Question> {
  @offers.filter(offer => @is_ticked(offer)).filter_map(offer => offer.question)
}
