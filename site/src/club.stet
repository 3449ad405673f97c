// What the page knows: the list, each room's policy, and which room and guest are being watched.
import ./admission { Party }
import ./night
import ./numbers { Written }
import ./question { Question }
import ./rooms
import ./ropes { Reach, Rule, Value }
import ./samples { Sample }
import ./scene

// `list` is what's on the floor. It's the list as it was entered, until someone tries a what-if.
pub var entered = Sample.commutes.list()
pub var list = Sample.commutes.list()
pub var followed: Int? = none
pub var room = Rule.mean

// A survey's ticked questions, and which of them is on the floor. An ordinary list has none.
pub var questions: List<Question> = []
pub var asked = 0
pub live question: Question? = @questions.get(@asked)

// The reaches and the nights are in the order of Rule.all.
pub var reaches: List<Reach> = Rule.all.map(rule => rooms.usual_reach(rule))

pub live nights = night.in_every_room(@list, @reaches)
pub live watched = @nights[Int(@room)]
pub live depths = scene.depths(night.by_value(@entered))

pub live moved =
  @list.everyone().filter(guest => @list.billionths(guest) != @entered.billionths(guest))

pub fn admit(party: Party) {
  (@entered, @list, @followed) = (party.list, party.list, none)
  (@questions, @asked) = (party.questions, 0)
}

// The followed guest is the same row of the sheet, who may have another place in this list.
pub fn ask(index: Int) {
  next = @questions[index]
  if @followed is some(guest) {
    @followed = next.guest_from(@questions[@asked].came_in[guest])
  }

  (@asked, @entered, @list) = (index, next.list, next.list)
}

pub fn follow(guest: Int?) { @followed = guest }

// The value is counted in the last decimal place that the list has now.
pub fn move(guest: Int, value: Value) { @list.guests[guest].value = value }

// Returns false, and changes nothing, if the list would need too many digits.
pub fn try_number(guest: Int, number: Written) -> Bool {
  @list = @list.with_number(guest, number, @entered.places) else return false
  true
}

// Drops any decimals that only this guest's earlier number needed.
pub fn settle(guest: Int) {
  number = Written { digits: @list.guests[guest].value, places: @list.places }
  if not try_number(guest, number) { panic("the list already holds that number") }
}

pub fn put_back() { @list = @entered }

pub fn watch(rule: Rule) { @room = rule }

pub fn set_reach(rule: Rule, reach: Reach) { @reaches[Int(rule)] = reach }
