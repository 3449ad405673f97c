// The cast. Each is drawn with their feet at the origin.

// A guest is 40 pixels tall. `look` picks their outfit and their timing.
pub view Dancer(look: Int, is_dancing: Bool, is_followed: Bool) {
  if is_followed { <ellipse class="halo" cy="-19" rx="19" ry="28"/> }
  <g
    class="dancer outfit-{look % 6}"
    class.dancing={is_dancing}
    style.animation-delay="{-(look * 137 % 900)}ms"
  >
    <path class="limb" d="M-3 -13V-1.5M3 -13V-1.5"/>
    <path class="limb arm left" d="M-5 -24L-10 -14"/>
    <path class="limb arm right" d="M5 -24L10 -14"/>
    if look % 5 < 2 {
      <path class="body" d="M-4 -27H4Q6 -27 6.5 -24L9 -10H-9L-6.5 -24Q-6 -27 -4 -27Z"/>
    } else {
      <rect class="body" x="-6.5" y="-27" width="13" height="17" rx="4"/>
    }
    <circle class="head" cy="-34" r="6"/>
  </g>
}

pub view Bouncer() {
  <g class="bouncer">
    <path class="suit" d="M-11 0V-20H11V0H2V-12H-2V0Z"/>
    <path class="suit" d="M-20 -38Q-20 -47 -10 -47H10Q20 -47 20 -38L14 -17H-14Z"/>
    <path class="shirt" d="M-6 -47H6L0 -34Z"/>
    <path class="tie" d="M-2 -46H2L1 -43L2 -38L0 -34L-2 -38L-1 -43Z"/>
    <rect class="suit" x="-19" y="-35" width="38" height="9" rx="4.5"/>
    <circle class="face" cy="-55" r="9"/>
    <path class="shades" d="M-9 -58H9V-56.5H7.5Q7 -52 4 -52T1 -56H-1Q-1 -52 -4 -52T-7.5 -56.5H-9Z"/>
  </g>
}
