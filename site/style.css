@import "stet/look";

@palette { color: #a3302c; gray: warm }

:root {
  --font-heading: "Iowan Old Style", "Palatino Linotype", Palatino, Georgia, serif;
  --paper: light-dark(#faf6ee, #1a1816);
  --offer: #8fe0d6;
}

body { background: var(--paper); }

.app { display: flex; flex-direction: column; height: 100dvh; outline: none; }
.app > main { flex: 1; min-height: 0; overflow-y: auto; }
.app [role="tabpanel"] { height: 100%; margin: 0; padding: 0; }

.workspace {
  display: grid;
  grid-template:
    "table sizes" auto
    "table inspector" minmax(0, 1fr)
    "tray inspector" auto / minmax(0, 1fr) 21rem;
  height: 100%;
}

.eyebrow {
  margin: 0;
  font: 600 0.72rem/1.4 var(--font-sans);
  letter-spacing: 0.07em;
  text-transform: uppercase;
  color: var(--muted-foreground);
}

@media screen and (width < 52rem) {
  .app { height: auto; }

  .workspace {
    grid-template: "table" min(85vw, 70dvh) "tray" auto "inspector" auto "sizes" auto / minmax(0, 1fr);
  }
}

@media print {
  html, body { background: white; }
  .app, .app > main { display: block; height: auto; overflow: visible; }
}
