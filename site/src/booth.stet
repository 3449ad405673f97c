// The narration under the floor, and the buttons that play the night.
import icons { Icon }
import ./clock
import ./club
import ./shares
import ./sum { Sum }
import ./words

pub view Booth() {
  live roll_call = club.watched.roll_call(clock.beat)

  <div class="booth">
    <div class="story" role="status">
      <h2>{words.heading(clock.beat)}</h2>
      <p class="narration">{words.narration(club.watched, clock.beat)}</p>
    </div>
    <div class="deck">
      <Transport/>
      <Sum
        class="head-count"
        counts={(@roll_call.inside.size, @roll_call.outside.size)}
        words={("inside", "outside")}
        shares={shares.head_count(club.watched, clock.beat)}
      />
    </div>
  </div>
}

view Transport() {
  live play_label = if clock.is_playing {
    "Pause"
  } else if clock.is_over {
    "Replay"
  } else if clock.step == 0 {
    "Start the night"
  } else {
    "Go on"
  }

  <div class="transport">
    <button
      class="icon"
      aria-label="Step back"
      data-tip="Step back"
      disabled={clock.step == 0}
      on.click={clock.go_to(clock.step - 1)}
    >
      <Icon name={icons.chevron_left}/>
    </button>
    <button
      class="primary play"
      disabled={club.watched.last_step() == 0}
      on.click={clock.play_or_pause()}
    >
      <Icon name={if clock.is_playing { icons.pause } else { icons.play }}/>
      {@play_label}
    </button>
    <button
      class="icon"
      aria-label="Step forward"
      data-tip="Step forward"
      disabled={clock.is_over}
      on.click={clock.go_to(clock.step + 1)}
    >
      <Icon name={icons.chevron_right}/>
    </button>
    <button
      class="icon"
      aria-label="Skip to closing time"
      data-tip="Skip to closing time"
      disabled={clock.is_over}
      on.click={clock.skip_to_closing()}
    >
      <Icon name={icons.skip_forward}/>
    </button>
  </div>
}
