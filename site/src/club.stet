// What the page knows: the list, the room that's being watched and how far the night has got.
import ./guest_list { GuestList }
import ./night { Night }
import ./rooms
import ./ropes { Policy, Reach, Rule, Value }
import ./samples { Sample }
import ./scene

// `list` is what's on the floor. It's the list as it was entered, until someone tries a what-if.
pub var entered = Sample.commutes.list()
pub var list = Sample.commutes.list()
pub var followed: Int? = none
pub var room = Rule.mean

// The reaches and the nights are in the order of Rule.all.
pub var reaches: List<Reach> = Rule.all.map(rule => rooms.usual_reach(rule))

pub live nights = Rule.all.map(rule => Night(@list, Policy { rule, reach: @reaches[Int(rule)] }))
pub live watched = @nights[Int(@room)]
pub live depths = scene.depths(night.by_value(@entered))

pub live moved_count = List
  .filled_by(@list.guests.size, guest => guest)
  .count(guest => @list.guests[guest] != @entered.guests[guest])

pub fn admit(list: GuestList) { (@entered, @list, @followed) = (list, list, none) }

pub fn follow(guest: Int?) { @followed = guest }

pub fn move(guest: Int, value: Value) { @list.guests[guest].value = value }

pub fn put_back() { @list = @entered }

pub fn watch(rule: Rule) { @room = rule }

pub fn set_reach(rule: Rule, reach: Reach) { @reaches[Int(rule)] = reach }

// A phone gets narrower drawings, so that their text isn't shrunk.
var window_width = Window.size().0
pub live is_narrow = @window_width < 1000
pub live drawing_width = if @window_width < 700 { 420.0 } else { 880.0 }

task follow_window {
  loop {
    await Window.wait_for(["resize"])
    @window_width = Window.size().0
  }
}
