// Dragging a guest along the floor, to see what would happen if their number were different.
import ./axis { Axis }
import ./clock
import ./club
import ./ropes { Value, max_value }
import ./screen

// The axis holds still during a drag. Otherwise it would follow the guest, who'd run off with it.
data Grip {
  guest: Int,
  pointer: Int,
  start_x: F64,
  start_value: Value,
  axis: Axis,
  is_moving: Bool = false,
}

// A press that wanders less than this many pixels is only a click.
const slop = 4.0

var grip: Grip? = none

// It's held from the press onward, or a view that was about to close in would do so and jump back.
pub live held_axis: Axis? = @grip?.axis
pub live is_dragging = @grip?.is_moving == true

pub fn grab(guest: Int, event: PointerEvent, axis: Axis) {
  if event.button != 0 or @grip is not none { return }
  club.follow(guest)
  if club.watched.standing(guest, clock.beat) == :outside { return }
  clock.pause()
  start_value = club.list.guests[guest].value
  @grip = Grip { guest, pointer: event.id, start_x: event.client_x, start_value, axis }
}

// The event has to be the whole drawing's, since its width gives the scale.
pub fn pull(event: PointerEvent) {
  held = @grip else return
  distance = event.client_x - held.start_x
  if event.id != held.pointer or (distance.abs() < slop and not held.is_moving) { return }

  shift = distance * screen.drawing_width / event.width * held.axis.units_per_pixel()
  in_view = (F64(held.start_value) + shift).clamp(held.axis.low, held.axis.high)
  club.move(held.guest, in_view.round().to_int_clamped(-max_value, max_value))
  @grip = Grip { ..held, is_moving: true }
}

pub fn release(event: PointerEvent) {
  held = @grip else return
  if event.id != held.pointer { return }
  @grip = none
  club.settle(held.guest)
}

pub fn cancel() {
  held = @grip else return
  club.move(held.guest, held.start_value)
  @grip = none
}

// A second finger could choose another list, which the held guest isn't on. And the grip is
// counted in the list's last decimal place, which a typed what-if can change.
task drop_with_the_list {
  restart on club.entered, club.asked, club.list.places

  @grip = none
}
