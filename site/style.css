@import "stet/look";

@palette { color: #0f6b63; gray: warm }

:root {
  --font-heading: "Iowan Old Style", "Palatino Linotype", Palatino, Charter, Georgia, serif;
  --font-size: 14px;
  --paper: light-dark(#f7f3ea, #151816);
  --good: light-dark(#1a7a48, #5fcf94);
  --late: light-dark(#ad5c00, #f5b04c);
  --bad: light-dark(#c22f26, #ff8a7d);
  --water: light-dark(#4c9fb5, #3f8fa8);
  --sand: light-dark(#e3b95c, #b98f3c);
  --striped-sand: repeating-linear-gradient(120deg, var(--sand) 0 4px, #75530a 4px 6px);
  --vote: light-dark(#123f3b, #b9e6df);
  --night: light-dark(#2b356b14, #00000055);
}

html, body { background: var(--paper); }

[data-fate="in-time"] { --fate: var(--good); }
[data-fate="late"] { --fate: var(--late); }
[data-fate="missing"] { --fate: var(--bad); }

/* src/boat_colors.stet chooses among these, and has their count. */
[data-boat="0"] { --boat: light-dark(#4b5d73, #a9bbd1); }
[data-boat="1"] { --boat: light-dark(#2853c4, #8fb0ff); }
[data-boat="2"] { --boat: light-dark(#a82a80, #f591d2); }
[data-boat="3"] { --boat: light-dark(#08778c, #5fd3e8); }
[data-boat="4"] { --boat: light-dark(#6b3fc4, #bda1ff); }
[data-boat="5"] { --boat: light-dark(#7a5230, #d9b08a); }

/* A form's fields, side by side where there's room. */
.fields {
  display: grid;
  grid-template-columns: repeat(auto-fit, minmax(12rem, 1fr));
  gap: 0.9rem;
  align-items: start;
}

dialog:has(.fields) { width: min(36rem, 100vw - 1.5rem); max-width: none; }

.app { max-width: 110rem; margin: 0 auto; padding: 0 1.5rem 3rem; }
.app > main { display: grid; grid-template-columns: minmax(0, 1fr); gap: 0.9rem; }

/* Play and the time take 19rem of the map's width, and its slider needs 200px more. */
.overview {
  display: grid;
  grid-template-columns: minmax(calc(19rem + 200px), 1fr) minmax(0, 27rem);
  grid-auto-rows: 22rem;
  gap: 1.5rem;
}

@media (max-width: 60rem) {
  .app { padding-inline: 0.75rem; }
  .overview { grid-template-columns: minmax(0, 1fr); grid-auto-rows: 17rem auto; gap: 1rem; }
}

/* The slider's own line, in map/panel.css, takes no room from the map. */
@media (max-width: 34rem) {
  .overview { grid-auto-rows: 19rem auto; }
}

/* A tooltip mustn't keep the pointer from a handle that's under it. */
.floating-panel:has([role="tooltip"]), [role="tooltip"] { pointer-events: none; }
