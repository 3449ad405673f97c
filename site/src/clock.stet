// How far the night has got. All the rooms share this clock.
import ./club
import ./night { Beat, Night }

const beat_length = 2s

// This matches the glide of `.closing-in` in floor.css.
const rope_glide = 600ms

// Closing time is more than the last step: it stays the end when another room or another policy
// makes the night longer.
type Time = step(Int) | closing

var time = Time.step(0)
var was_over = false

pub live step = if @time is :step(number) {
  min(number, club.watched.last_step())
} else {
  club.watched.last_step()
}

pub live is_over = @step == club.watched.last_step()
pub live beat = club.watched.beat(@step)

pub live is_playing = play.running and not @is_over

// The results give the ending away, so they wait for it. Then they stay, even for a replay.
pub live shows_results = @was_over or @is_over

task remember_the_ending {
  restart on @is_over, @was_over

  if @is_over { @was_over = true }
}

// When the room that's being watched has closed, its neighbors are shown as they end too.
pub fn beat_in(night: Night) -> Beat {
  night.beat(if @is_over { night.last_step() } else { @step })
}

// After one step forward, the view waits while the ropes move from their old places.
pub live is_view_waiting = wait_for_ropes.running

action wait_for_ropes() {
  restart if running

  await sleep(rope_glide)
}

fn move_to(step: Int) {
  if step == @step + 1 { wait_for_ropes() } else { wait_for_ropes.stop() }
  @time = if step >= club.watched.last_step() { :closing } else { :step(max(step, 0)) }
}

// Moving by hand takes over from the playback.
pub fn go_to(step: Int) {
  play.stop()
  move_to(step)
}

pub fn start_over() {
  play.stop()
  (@time, @was_over) = (:step(0), false)
}

pub fn skip_to_closing() { go_to(club.watched.last_step()) }

pub fn pause() { play.stop() }

pub fn play_or_pause() {
  if @is_playing { play.stop() } else { play() }
}

action play() {
  restart if running

  move_to(if @is_over { 0 } else { @step + 1 })
  while not @is_over {
    await sleep(beat_length)
    move_to(@step + 1)
  }
}
