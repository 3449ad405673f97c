// What the page knows: the list, each room's policy, and which room and guest are being watched.
import ./guest_list { GuestList }
import ./night
import ./rooms
import ./ropes { Reach, Rule, Value }
import ./samples { Sample }
import ./scene

// `list` is what's on the floor. It's the list as it was entered, until someone tries a what-if.
pub var entered = Sample.commutes.list()
pub var list = Sample.commutes.list()
pub var followed: Int? = none
pub var room = Rule.mean

// The reaches and the nights are in the order of Rule.all.
pub var reaches: List<Reach> = Rule.all.map(rule => rooms.usual_reach(rule))

pub live nights = night.in_every_room(@list, @reaches)
pub live watched = @nights[Int(@room)]
pub live depths = scene.depths(night.by_value(@entered))

pub live moved_count =
  @list.everyone().count(guest => @list.guests[guest] != @entered.guests[guest])

pub fn admit(list: GuestList) { (@entered, @list, @followed) = (list, list, none) }

pub fn follow(guest: Int?) { @followed = guest }

pub fn move(guest: Int, value: Value) { @list.guests[guest].value = value }

pub fn put_back() { @list = @entered }

pub fn watch(rule: Rule) { @room = rule }

pub fn set_reach(rule: Rule, reach: Reach) { @reaches[Int(rule)] = reach }
