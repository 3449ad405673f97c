// The dance floor, with its ropes and its guests.
import ./axis { Tick }
import ./cast { Bouncer, Dancer }
import ./clock
import ./club
import ./drag
import ./scene { Person, Rope, Scene, floor_back, floor_depth, floor_front, lean, slant }
import ./scenery { MirrorBall, Street, Walls }
import ./screen

pub view Floor() {
  live width = screen.drawing_width
  live wide = scene.wide_view(club.watched, clock.beat, @width)
  live settled = scene.camera(club.watched, clock.beat, @width)
  live axis = drag.held_axis else if clock.is_view_waiting { @wide } else { @settled }
  live shown = Scene(club.watched, clock.beat, @axis, club.depths, @width)

  <svg
    class="floor"
    viewBox="0 0 {@width} {scene.height}"
    role="img"
    aria-label="The dance floor"
    class.closing-in={@settled != @wide}
    class.dragging={drag.is_dragging}
    on.pointermove={drag.pull(event)}
    on.pointerup={drag.release(event)}
    on.pointercancel={drag.cancel()}
  >
    <Walls width={@width}/>
    <Carpet left={@shown.low.x} right={@shown.high.x}/>
    <NumberLine ticks={@shown.ticks}/>
    <g class="middle" style.translate="{(@shown.low.x + @shown.high.x) / 2.0 + lean}px 0">
      <MirrorBall/>
    </g>
    <Street width={@width}/>
    <VelvetRope class="rope low" rope={@shown.low}/>
    <VelvetRope class="rope high" rope={@shown.high}/>
    <g class="walker" style.translate="{@shown.bouncer.0}px {@shown.bouncer.1}px"><Bouncer/></g>
    for person in @shown.people {
      <Guest
        person={person}
        size={@shown.person_size}
        on.grab={drag.grab(person.guest, value, @axis)}
      />
    }
    <g key={clock.step}>
      for tag in @shown.tags key tag.guest {
        <text
          class="tag"
          x={tag.x}
          y={tag.y}
          data-standing={club.watched.standing(tag.guest, clock.beat).name}
        >
          {tag.text}
        </text>
      }
    </g>
  </svg>
}

const tiles_across = 10
const tiles_deep = 5

// The lit tiles between the ropes, which are a unit square that's stretched to fit.
view Carpet(left: F64, right: F64) {
  <g transform="matrix(1 0 {-slant} 1 {lean} {floor_back})">
    <g
      class="carpet"
      style.translate="{left}px 0"
      style.scale="{(right - left) / F64(tiles_across)} {floor_depth / F64(tiles_deep)}"
    >
      for tile in 0..tiles_across * tiles_deep {
        <rect
          class="tile shade-{tile * 7 % 13 % 4}"
          x={tile % tiles_across}
          y={tile / tiles_across}
          width="0.96"
          height="0.94"
        />
      }
    </g>
  </g>
}

view NumberLine(ticks: [Tick]) {
  <rect class="step" y={floor_front} width="100%" height="28"/>
  for tick in ticks {
    <g class="tick" data-value={tick.value} style.translate="{tick.x}px {floor_front}px">
      <path d="M0 6V0L{lean} {-floor_depth}"/>
      if tick.label is some(label) { <text y="20">{label}</text> }
    </g>
  }
}

view VelvetRope(rope: Rope, ...g) {
  live offset = rope.plaque_x - rope.x

  <g ... style.translate="{rope.x}px {floor_front}px">
    <path class="chalk" d="M0 0L{lean} {-floor_depth}"/>
    <rect
      class="brass"
      x={@offset - rope.plaque_width / 2.0}
      y="6"
      width={rope.plaque_width}
      height="19"
      rx="4"
    />
    <text class="plaque" x={@offset} y="20">{rope.label}</text>
    for post in reverse 0..=3 {
      <g transform="translate({lean * F64(post) / 3.0} {-floor_depth * F64(post) / 3.0})">
        if post < 3 {
          <path
            class="velvet"
            d="M0 -27Q{lean / 3.0 + 6.0} -26 {lean / 3.0} {-27.0 - floor_depth / 3.0}"
          />
        }
        <ellipse class="brass" rx="7" ry="2.6"/>
        <rect class="brass" x="-1.6" y="-30" width="3.2" height="30"/>
        <circle class="brass" cy="-32" r="4"/>
      </g>
    }
  </g>
}

view Guest(person: Person, size: F64, on.grab: PointerEvent) {
  live guest = club.list.guests[person.guest]

  // An element that hears both presses and moves keeps the pointer until it's let go. So the empty
  // handler lets a drag go on outside the floor, and its moves bubble up to the floor's own
  // handler.
  <g
    class="guest walker"
    data-guest={person.guest}
    on.pointerdown={on.grab(event)}
    on.pointermove={}
    data-standing={person.standing.name}
    data-tip="{@guest.name}, {club.list.amount(@guest.value)}"
    style.translate="{person.x}px {person.y}px"
  >
    if person.standing == :spotted {
      <g class="spotlight">
        <path d="M-3 {-person.y}H3L{24.0 * size} 0H{-24.0 * size}Z" fill="url(#beam)"/>
        <ellipse rx={24.0 * size} ry={7.0 * size}/>
      </g>
    }
    <g transform="scale({size})">
      <rect class="handle" x="-12" y="-42" width="24" height="44"/>
      <Dancer
        look={person.guest}
        is_followed={club.followed == person.guest}
        is_dancing={person.standing is :dancing | :on_rope}
      />
    </g>
  </g>
}
