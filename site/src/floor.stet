// The dance floor, the ropes and the street outside.
import ./axis { Axis }
import ./clock
import ./club
import ./drag
import ./figures { Bouncer, Figure }
import ./guest_list { GuestList }
import ./numbers
import ./readings
import ./rooms
import ./scene { Person, Scene, floor_back, floor_front, pavement, slant }

const depth = floor_front - floor_back
const lean = slant * depth

pub view Floor() {
  live width = club.drawing_width
  live axis = drag.held_axis else scene.camera(club.watched, clock.beat, @width)
  live shown = Scene(club.watched, clock.beat, @axis, club.depths, @width)
  live rope_labels = readings.write_ropes(club.watched.ropes(clock.beat.round), club.list.places)

  <svg
    class="floor"
    viewBox="0 0 {@width} {scene.height}"
    role="img"
    aria-label="The dance floor"
    class.dragging={drag.held_axis is not none}
    on.pointermove={drag.pull(event)}
    on.pointerup={drag.release(event)}
    on.pointercancel={drag.cancel()}
  >
    <Walls width={@width}/>
    <Carpet shown={@shown}/>
    <NumberLine axis={@axis} list={club.list}/>
    <Middle shown={@shown}/>
    <Street width={@width}/>
    <Rope x={@axis.x(@shown.ropes.low)} label={@rope_labels.0} side={-1.0}/>
    <Rope x={@axis.x(@shown.ropes.high)} label={@rope_labels.1} side={1.0}/>
    <g class="walker" style.translate="{@shown.bouncer.0}px {@shown.bouncer.1}px"><Bouncer/></g>
    for person in @shown.people {
      <Guest
        person={person}
        size={@shown.person_size}
        on.grab={drag.grab(person.guest, value, @axis)}
      />
    }
    <g key={clock.step}>
      for tag in @shown.tags key tag.guest {
        <text
          class="tag"
          x={tag.x}
          y={tag.y}
          data-standing={club.watched.standing(tag.guest, clock.beat).name}
        >
          {tag.text}
        </text>
      }
    </g>
  </svg>
}

view Walls(width: F64) {
  <defs>
    <linearGradient id="wall" x2="0" y2="1">
      <stop class="wall-top" offset="0"/>
      <stop class="wall-bottom" offset="1"/>
    </linearGradient>
    <linearGradient id="beam" x2="0" y2="1">
      <stop offset="0" stop-color="#ffe27a" stop-opacity="0"/>
      <stop offset="1" stop-color="#ffe27a" stop-opacity="0.4"/>
    </linearGradient>
    <pattern id="curtain" width="30" height="10" patternUnits="userSpaceOnUse">
      <rect width="13" height="10" fill="#000" opacity="0.16"/>
    </pattern>
  </defs>
  <rect width={width} height={floor_back} fill="url(#wall)"/>
  <rect width={width} height={floor_back} fill="url(#curtain)"/>
  <text class="list-title" x="16" y="26">{club.list.heading()}</text>
  <text class="sign" x={width - 16.0} y={if width < 500.0 { 60 } else { 34 }}>
    {rooms.name(club.room)}
  </text>
  <rect class="boards" y={floor_back} width={width} height={depth}/>
}

const tiles_across = 10
const tiles_deep = 5

// The lit tiles between the ropes, which are a unit square that's stretched to fit.
view Carpet(shown: Scene) {
  live left = shown.axis.x(shown.ropes.low)
  live span = shown.axis.x(shown.ropes.high) - @left

  <g transform="matrix(1 0 {-slant} 1 {lean} {floor_back})">
    <g
      class="carpet"
      style.translate="{@left}px 0"
      style.scale="{@span / F64(tiles_across)} {depth / F64(tiles_deep)}"
    >
      for tile in 0..tiles_across * tiles_deep {
        <rect
          class="tile shade-{tile * 7 % 13 % 4}"
          x={tile % tiles_across}
          y={tile / tiles_across}
          width="0.96"
          height="0.94"
        />
      }
    </g>
  </g>
}

view NumberLine(axis: Axis, list: GuestList) {
  <rect class="step" y={floor_front} width="100%" height="28"/>
  for tick in axis.ticks(70.0) {
    <g class="tick" style.translate="{axis.x(F64(tick))}px {floor_front}px">
      <path d="M0 6V0L{lean} {-depth}"/>
      <text y="20">{numbers.write(tick, list.places)}</text>
    </g>
  }
}

// The mirror ball hangs over the middle of the ropes.
view Middle(shown: Scene) {
  <g class="middle" style.translate="{shown.axis.x(shown.ropes.middle()) + lean}px 0">
    <path class="center-line" d="M0 {floor_back}L{-lean} {floor_front}"/>
    <path
      class="rays"
      d="M0 52L-150 130H-105ZM0 52L-50 130H-18ZM0 52L22 130H56ZM0 52L108 130H156Z"
    />
    <path class="chain" d="M0 0V34"/>
    <circle class="ball" cy="52" r="18"/>
    <path
      class="facets"
      d="M-18 52H18M-15.5 43H15.5M-15.5 61H15.5M0 34V70M0 34Q-20 52 0 70M0 34Q20 52 0 70"
    />
  </g>
}

// Each plaque hangs toward its own side where it can, so that two close ropes can both be read.
view Rope(x: F64, label: Str, side: F64) {
  live half = F64(label.char_count()) * 3.7 + 8.0
  live plaque_x = max(side * @half, @half - x + 2.0)

  <g class="rope" style.translate="{x}px {floor_front}px">
    <path class="chalk" d="M0 0L{lean} {-depth}"/>
    <rect class="brass" x={@plaque_x - @half} y="6" width={2.0 * @half} height="19" rx="4"/>
    <text class="plaque" x={@plaque_x} y="20">{label}</text>
    for post in reverse 0..=3 {
      <g transform="translate({lean * F64(post) / 3.0} {-depth * F64(post) / 3.0})">
        if post < 3 {
          <path
            class="velvet"
            d="M0 -27Q{lean / 3.0 + 6.0} -26 {lean / 3.0} {-27.0 - depth / 3.0}"
          />
        }
        <ellipse class="brass" rx="7" ry="2.6"/>
        <rect class="brass" x="-1.6" y="-30" width="3.2" height="30"/>
        <circle class="brass" cy="-32" r="4"/>
      </g>
    }
  </g>
}

view Street(width: F64) {
  <pattern id="bricks" width="44" height="28" patternUnits="userSpaceOnUse">
    <path class="brick" d="M1 1h42v12H1zM-21 15h42v12h-42zM23 15h42v12H23z"/>
  </pattern>
  <rect y="348" width={width} height={pavement - 348.0} fill="url(#bricks)"/>
  <rect class="pavement" y={pavement - 4.0} width={width} height="50"/>
  <path class="doorway" d="M14 {pavement - 4.0}V374H52V{pavement - 4.0}"/>
  <text class="exit" x="33" y="368">"EXIT"</text>
}

view Guest(person: Person, size: F64, on.grab: PointerEvent) {
  live guest = club.list.guests[person.guest]

  <g
    class="guest walker"
    data-guest={person.guest}
    on.pointerdown={on.grab(event)}
    on.pointermove={}
    data-standing={person.standing.name}
    data-tip="{@guest.name}, {club.list.amount(@guest.value)}"
    style.translate="{person.x}px {person.y}px"
  >
    if person.standing == :spotted {
      <g class="spotlight">
        <path d="M-3 {-person.y}H3L{24.0 * size} 0H{-24.0 * size}Z" fill="url(#beam)"/>
        <ellipse rx={24.0 * size} ry={7.0 * size}/>
      </g>
    }
    <g transform="scale({size})">
      <rect class="handle" x="-12" y="-42" width="24" height="44"/>
      <Figure
        look={person.guest}
        is_followed={club.followed == person.guest}
        is_dancing={person.standing is :dancing | :on_rope}
      />
    </g>
  </g>
}
