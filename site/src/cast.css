.outfit-0 { --outfit: #7fdcff }
.outfit-1 { --outfit: #c3a6ff }
.outfit-2 { --outfit: #8ff0c8 }
.outfit-3 { --outfit: #ffb3dc }
.outfit-4 { --outfit: #9db8ff }
.outfit-5 { --outfit: #f3ecff }

/* Whatever holds a dancer can set --mood to overrule the outfit. */
.dancer { color: var(--mood, var(--outfit)); transition: color 0.5s }
.halo { fill: #ffffff2e; stroke: #fff; stroke-width: 2 }
.body, .head { fill: currentColor; stroke: #140b26; stroke-width: 1 }
.limb { fill: none; stroke: currentColor; stroke-width: 3.4; stroke-linecap: round }
.arm { transition: rotate 0.4s }
.arm.left { transform-origin: -5px -24px }
.arm.right { transform-origin: 5px -24px }

.dancing { animation: sway 0.9s ease-in-out infinite alternate }
.dancing .arm.left { rotate: 115deg }
.dancing .arm.right { rotate: -115deg }
.dancing:is(.outfit-1, .outfit-4) .arm.left { rotate: 20deg }
.dancing.outfit-2 .arm.right { rotate: -20deg }

@keyframes sway {
  from { transform: rotate(-6deg) }
  50% { transform: translateY(-2.5px) }
  to { transform: rotate(6deg) }
}

.suit { fill: #3b3558; stroke: #08050f; stroke-width: 1.2; stroke-linejoin: round }
.shirt { fill: #e6ddf7 }
.tie { fill: #e3204c }
.face { fill: #a99fc9; stroke: #08050f }
.shades { fill: #08050f }
