// What the page knows: the list, the room that's being watched and how far the night has got.
import ./night { Night }
import ./rooms
import ./ropes { Policy, Rule }
import ./samples { Sample }
import ./scene

pub var list = Sample.commutes.list()
pub var room = Rule.mean

pub live watched = Night(@list, Policy { rule: @room, reach: rooms.usual_reach(@room) })
pub live depths = scene.depths(night.by_value(@list))

// A phone gets narrower drawings, so that their text isn't shrunk.
var window_width = Window.size().0
pub live drawing_width = if @window_width < 700 { 420.0 } else { 880.0 }

task follow_window {
  loop {
    await Window.wait_for(["resize"])
    @window_width = Window.size().0
  }
}
