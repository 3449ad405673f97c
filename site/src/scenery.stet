// The walls, the mirror ball and the street.
import unicode
import ./club
import ./rooms
import ./scene { floor_back, floor_depth, floor_front, lean, pavement }

// A survey's heading can be longer than the wall has room for.
pub fn wall_title(width: F64) -> Text {
  unicode.truncate(club.list.heading(), if width < 500.0 { 56 } else { 96 })
}

pub view Walls(width: F64) {
  <defs>
    <linearGradient id="wall" x2="0" y2="1">
      <stop class="wall-top" offset="0"/>
      <stop class="wall-bottom" offset="1"/>
    </linearGradient>
    <linearGradient id="beam" x2="0" y2="1">
      <stop offset="0" stop-color="#ffe27a" stop-opacity="0"/>
      <stop offset="1" stop-color="#ffe27a" stop-opacity="0.4"/>
    </linearGradient>
    <pattern id="curtain" width="30" height="10" patternUnits="userSpaceOnUse">
      <rect width="13" height="10" fill="#000" opacity="0.16"/>
    </pattern>
  </defs>
  <rect width={width} height={floor_back} fill="url(#wall)"/>
  <rect width={width} height={floor_back} fill="url(#curtain)"/>
  <text class="list-title" x="16" y="26">{wall_title(width)}</text>
  <text class="sign" x={width - 16.0} y={if width < 500.0 { 60 } else { 34 }}>
    {rooms.name(club.room)}
  </text>
  <rect class="boards" y={floor_back} width={width} height={floor_depth}/>
}

// It hangs halfway between the ropes.
pub view MirrorBall() {
  <path class="center-line" d="M0 {floor_back}L{-lean} {floor_front}"/>
  <path class="rays" d="M0 52L-150 130H-105ZM0 52L-50 130H-18ZM0 52L22 130H56ZM0 52L108 130H156Z"/>
  <path class="chain" d="M0 0V34"/>
  <circle class="ball" cy="52" r="18"/>
  <path
    class="facets"
    d="M-18 52H18M-15.5 43H15.5M-15.5 61H15.5M0 34V70M0 34Q-20 52 0 70M0 34Q20 52 0 70"
  />
}

pub view Street(width: F64) {
  <pattern id="bricks" width="44" height="28" patternUnits="userSpaceOnUse">
    <path class="brick" d="M1 1h42v12H1zM-21 15h42v12h-42zM23 15h42v12H23z"/>
  </pattern>
  <rect y="348" width={width} height={pavement - 348.0} fill="url(#bricks)"/>
  <rect class="pavement" y={pavement - 4.0} width={width} height="50"/>
  <path class="doorway" d="M14 {pavement - 4.0}V374H52V{pavement - 4.0}"/>
  <text class="exit" x="33" y="368">"EXIT"</text>
}
