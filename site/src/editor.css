.editor { width: min(39rem, 100vw - 1rem) }
h2 { margin: 0; font: italic 1.5rem var(--font-heading) }
.about { display: grid; grid-template-columns: minmax(0, 2fr) minmax(0, 1fr); gap: 0.75rem }
textarea { height: min(16rem, 32vh); max-height: none; field-sizing: fixed; font-family: ui-monospace, monospace }
.check { min-height: 2.6rem }
.check.refused p { color: #ff9d9d }
.check p { margin: 0; color: var(--muted-foreground); overflow-wrap: anywhere }
.check p + p { margin-top: 0.4rem }
.segmented { justify-self: start }
textarea.rows { height: min(11rem, 24vh); white-space: pre }
