@import "stet/look";

@palette { color: #ff5fb0 }

:root {
  --font-heading: "Iowan Old Style", Georgia, "Liberation Serif", serif;
  --radius: 10px;
  --gold: #e9c46a;
  --spotlight: #ffe27a;
}

/* It's always night here, so index.html puts this class on the whole page. */
:root.dark {
  --background: #0e0719;
  --card: #1a1030;
  --popover: #1a1030;
  --muted: #241542;
  --secondary: #2b1b4d;
  --accent: #35255a;
  --input: #8574b0;
  --border: #35255a;
  --foreground: #f3ecff;
  --muted-foreground: #b6a8d6;
}

[data-room="mean"] { --room: #ff5fb0 }
[data-room="median"] { --room: #3fd8f2 }
[data-room="quartiles"] { --room: #a4e85c }

body { background: radial-gradient(70rem 22rem at 50% -4rem, #3a1257, transparent) no-repeat var(--background) }

.club { display: grid; grid-template-columns: minmax(0, 1fr); gap: 1rem; max-width: 78rem; margin: 0 auto; padding: 1.25rem 1.25rem 4rem }

.marquee { display: flex; flex-wrap: wrap; gap: 0.75rem 2rem; align-items: end; justify-content: space-between }
.marquee h1 {
  margin: 0;
  letter-spacing: 0;
  font: italic 400 clamp(1.7rem, 4.2vw, 2.7rem) / 1.1 var(--font-heading);
  color: #fff;
  text-shadow: 0 0 3px #ff9ccd, 0 0 14px #ff5fb0, 0 0 38px #ff2d95;
}
.marquee p { margin: 0.3rem 0 0; color: var(--muted-foreground) }

.hall { display: grid; grid-template: auto 1fr / minmax(0, 1fr) 19rem; gap: 0.5rem 1rem }
.stage { grid-area: 1 / 1 / 3; margin: 0; padding: 0; overflow: hidden; border: 1px solid var(--border); border-radius: 14px; background: var(--card) }

.results { display: grid; grid-template-columns: minmax(0, 1fr); gap: 0.75rem }
.results h2 { margin: 1.5rem 0 0; font: italic 1.7rem var(--font-heading) }
.teaser { display: grid; gap: 0.75rem; justify-items: center; padding: 2rem 1rem; border: 1px dashed var(--border); border-radius: 14px; text-align: center }
.teaser p { margin: 0; color: var(--muted-foreground) }

@media (width < 1000px) {
  .club { padding-inline: 0.6rem }
  .hall { grid-template: none / minmax(0, 1fr) }
  .stage { grid-area: auto }
}

@media (prefers-reduced-motion: reduce) {
  *, *::before { animation: none !important; transition: none !important }
}
