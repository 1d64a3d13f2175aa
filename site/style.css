@import "stet/look";

@palette { color: #0f6b63; gray: warm }

:root {
  --font-heading: "Iowan Old Style", "Palatino Linotype", Palatino, Charter, Georgia, serif;
  --font-size: 14px;
  --paper: light-dark(#f7f3ea, #151816);
  --good: light-dark(#1a7a48, #5fcf94);
  --late: light-dark(#ad5c00, #f5b04c);
  --bad: light-dark(#c22f26, #ff8a7d);
  --water: light-dark(#4c9fb5, #3f8fa8);
  --sand: light-dark(#e3b95c, #b98f3c);
  --night: light-dark(#2b356b14, #00000055);
}

body { background: var(--paper); }

[data-fate="in-time"] { --fate: var(--good); }
[data-fate="late"] { --fate: var(--late); }
[data-fate="missing"] { --fate: var(--bad); }

.app { max-width: 110rem; margin: 0 auto; padding: 0 1.5rem 3rem; }
.app > main { display: grid; grid-template-columns: minmax(0, 1fr); gap: 0.9rem; }

.masthead { display: flex; gap: 0.7rem; align-items: center; padding: 0.7rem 0; }
.masthead > svg { flex: none; width: 1.6rem; height: 1.6rem; color: var(--primary-text); }
.masthead h1 { font-size: 1.35rem; }
.masthead p { margin-left: 0.4rem; color: var(--muted-foreground); }

.overview { display: grid; grid-template-columns: minmax(0, 1fr) 26rem; gap: 1.5rem; }

@media (max-width: 60rem) {
  .app { padding-inline: 0.75rem; }
  .overview { grid-template-columns: minmax(0, 1fr); gap: 1rem; }
}
