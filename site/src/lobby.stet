// The doors to the three rooms, and the policy of the one that's being watched.
import widgets/tabs
import ./clock
import ./club
import ./night { Night }
import ./readings
import ./rooms
import ./ropes { Reach, Rule }
import ./screen
import ./terrace_scale { Scale }
import ./words

pub view Doors() {
  <tabs.Tabs
    id="rooms"
    class="doors"
    aria-label="Rooms"
    items={Rule.all}
    selected={club.room}
    is_vertical={not screen.is_narrow}
    on.select={club.watch(value)}
  >
    view label(rule) { <Door night={club.nights[Int(rule)]}/> }
  </tabs.Tabs>
}

// Each door has a window, through which its room can be seen at the same hour.
view Door(night: Night) {
  live beat = clock.beat_in(night)
  live reading = readings.of(night.ropes(@beat.round))
  live scale = Scale(club.nights, 0.0, 260.0)
  live left = @scale.x(@reading.low)
  live right = @scale.x(@reading.high)

  <span class="door" data-room={night.rule().name}>
    <span class="door-name">{rooms.name(night.rule())}</span>
    <span class="door-count">"{night.roll_call(@beat).inside.size} inside"</span>
    <span class="door-rule">{rooms.formula(night.evening.policy)}</span>
    <svg viewBox="0 0 260 26" aria-hidden="true">
      <rect
        class="lit"
        width="1"
        height="26"
        style.translate="{@left}px 0"
        style.scale="{max(@right - @left, 1.0)} 1"
      />
      for index, guest in night.list.guests key index {
        <circle
          cx={@scale.x(F64(guest.value))}
          cy={22.0 - 18.0 * club.depths[index]}
          r="2.4"
          data-standing={night.standing(index, @beat).name}
        />
      }
    </svg>
  </span>
}

pub view DoorPolicy() {
  <aside class="policy" aria-label="Door policy">
    <ReachSlider rule={club.room} label="Distance to the ropes"/>
    <dl class="working">
      for (name, figure) in words.working(club.watched, clock.beat.round) key name {
        <div><dt>{name}</dt><dd>{figure}</dd></div>
      }
    </dl>
    <p>{rooms.explanation(club.room)}</p>
  </aside>
}

pub view ReachSlider(rule: Rule, label: Str) {
  live reach = club.reaches[Int(rule)]
  live distance = "{rooms.reach_text(@reach)} {rooms.spread_name(rule)}"

  <label class="reach">
    <span>"Ropes at " <b>{@distance}</b></span>
    <input
      type="range"
      min="10"
      max="50"
      aria-label={label}
      aria-valuetext={@distance}
      value={@reach}
      on.input={club.set_reach(rule, value)}
    />
  </label>
}
