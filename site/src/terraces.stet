// The three finished evenings, one above another on the same number line.
import ./cast { Dancer }
import ./club
import ./lobby { ReachSlider }
import ./night { Night }
import ./readings
import ./rooms
import ./screen
import ./shares
import ./terrace_plan { Climber, Plan, Terrace, climber_size }
import ./terrace_scale { Scale }
import ./widths

// The rounds' names go to the left of the hill.
const gutter = 66.0

pub view Terraces() {
  live scale = Scale(club.nights, gutter, screen.drawing_width - 6.0)

  <p class="lead">
    "Each slab spans one round's ropes. Guests stand beside the slab that had no room for them, and the survivors dance on the roof."
    if not @scale.margins().is_empty() {
      " The striped end of the number line is squeezed, to fit the farthest guests."
    }
    if club.nights.any(night => @scale.cuts_off_a_slab(night)) {
      " Arrows mark a slab that runs on past the edge."
    }
  </p>
  for night in club.nights key night.rule().name {
    <article class="evening" data-room={night.rule().name}>
      <Summary night={night}/>
      <Hill night={night} scale={@scale}/>
    </article>
  }
}

view Summary(night: Night) {
  live name = rooms.name(night.rule())
  live survivors = night.evening.rounds[night.last_round()].crowd
  live before = readings.write(readings.average(night.list.values()), night.list.places)
  live after = readings.write(readings.average(@survivors), night.list.places)

  <div class="summary">
    <h3>{@name}</h3>
    <p class="survivors">
      <b>{@survivors.size}</b>" of {night.list.guests.size} stayed ({shares.stayed(night)}%)"
    </p>
    <p class="average">"Average {@before} before, {@after} after"</p>
    <ReachSlider rule={night.rule()} label="Ropes in the {@name}"/>
  </div>
}

view Hill(night: Night, scale: Scale) {
  live plan = Plan(night, scale, screen.drawing_width)

  <svg
    class="hill"
    viewBox="0 0 {screen.drawing_width} {@plan.ground + 26.0}"
    role="img"
    aria-label="The terraces of the {rooms.name(night.rule())}"
  >
    <Ground scale={scale} y={@plan.ground}/>
    for terrace in @plan.terraces { <Level terrace={terrace}/> }
    <g class="level roof" style.animation-delay="{delay(@plan.terraces.size)}ms">
      <text class="round" y={@plan.roof - 8.0}>"Roof"</text>
      <Climbers climbers={@plan.survivors} is_dancing={true}/>
    </g>
  </svg>
}

// The levels unfold from the ground up, but a very long night doesn't keep anyone waiting.
fn delay(level: Int) -> Int { min(level, 8) * 130 }

view Ground(scale: Scale, y: F64) {
  for i, (from, to) in scale.margins() key i {
    for stripe in 0..12 {
      <rect
        class="squeezed"
        x={from + (to - from) * (F64(stripe) / 12.0)}
        width={(to - from) / 24.0}
        height={y}
      />
    }
  }
  for tick in scale.axis.number_line(club.list.places, screen.drawing_width) {
    <path class="grid" d="M{tick.x} 0V{y + 5.0}"/>
    if tick.label is some(label) {
      <text class="tick" x={tick.x} y={y + 19.0}>{label}</text>
    }
  }
}

view Level(terrace: Terrace) {
  live width = max(terrace.right - terrace.left, 5.0)
  live left = (terrace.left + terrace.right - @width) / 2.0
  live top = terrace.y - terrace.height
  live arrows_room = if terrace.runs_off_left or terrace.runs_off_right { 36.0 } else { 0.0 }

  <g class="level" data-round={terrace.round + 1} style.animation-delay="{delay(terrace.round)}ms">
    <path class="grid" d="M0 {terrace.y}H{screen.drawing_width}"/>
    <Caption terrace={terrace}/>
    <rect
      class="slab"
      x={@left}
      y={@top}
      width={@width}
      height={terrace.height}
      data-tip="Ropes: {terrace.ropes}"
    />
    <rect class="edge" x={@left} y={@top} width={@width} height="2.5"/>
    if terrace.runs_off_left {
      <Arrows class="runs-on low" transform="translate({terrace.left} {terrace.y})"/>
    }
    if terrace.runs_off_right {
      <Arrows class="runs-on high" transform="translate({terrace.right} {terrace.y}) scale(-1 1)"/>
    }
    if widths.by_count(terrace.ropes) + @arrows_room < @width {
      <text class="span" x={@left + @width / 2.0} y={terrace.y - 14.0}>{terrace.ropes}</text>
    }
    for i, label in terrace.labels key i {
      <path class="stem" d="M{label.head.0} {label.head.1}V{label.stem_top}"/>
    }
    <Climbers climbers={terrace.climbers} is_dancing={false}/>
    for i, label in terrace.labels key i {
      <text
        class="tag"
        x={label.left}
        y={label.y}
        textLength={label.width}
        lengthAdjust="spacingAndGlyphs"
      >
        {label.text}
      </text>
    }
  </g>
}

// They point off the left end of a slab.
view Arrows(...path) {<path ... d="M9 -24L3 -18L9 -12M16 -24L10 -18L16 -12"/>}

view Caption(terrace: Terrace) {
  live count_y = terrace.y - if terrace.unnamed > 0 { 22.0 } else { 7.0 }

  <text class="round" y={@count_y - 15.0}>"Round {terrace.round + 1}"</text>
  <text class="count" y={@count_y}>"{terrace.climbers.size} out"</text>
  if terrace.unnamed > 0 {
    text = "{terrace.unnamed} unnamed"
    <text
      class="unnamed"
      y={terrace.y - 7.0}
      textLength={min(widths.by_letter(text), gutter - 3.0)}
      lengthAdjust="spacingAndGlyphs"
    >
      {text}
    </text>
  }
}

view Climbers(climbers: [Climber], is_dancing: Bool) {
  for climber in climbers {
    guest = club.list.guests[climber.guest]
    <g
      class="climber"
      role="presentation"
      data-guest={climber.guest}
      on.click={club.follow(climber.guest)}
      data-tip="{guest.name}, {club.list.amount(guest.value)}"
      transform="translate({climber.x} {climber.y}) scale({climber_size})"
    >
      <Dancer
        look={climber.guest}
        is_dancing={is_dancing}
        is_followed={club.followed == climber.guest}
      />
    </g>
  }
}
