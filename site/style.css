@import "stet/look";

@palette { color: #17656b; gray: warm }

:root {
  --font-sans: "Iowan Old Style", "Palatino Linotype", Palatino, Georgia, serif;
  --font-heading: var(--font-sans);
  --font-size: 17px;
  --radius: 8px;
  --paper: #fbf3e2;
  --paper-light: #fffaf0;
  --paper-dark: #efe3c9;
  --rule: #d8c8a6;
  --ink: #2a2433;
  --faint-ink: #665c56;
  --wax: #a5322a;
  --gold: #ffcf5c;
  --sea: #17656b;
}

body { background: var(--paper); color: var(--ink) }

/* The turtle stays in view while the words scroll beside her. */
.game {
  display: grid;
  grid-template-columns: minmax(0, 1fr) clamp(26rem, 42vw, 38rem);
  min-height: 100dvh;
  color: var(--ink);
  background: var(--paper);
}

.stage { position: sticky; top: 0; height: 100dvh; background: #0d1636; color: var(--paper) }
.stage > canvas { display: block; width: 100%; height: 100% }
.stage h1 { position: absolute; top: 1rem; left: 1.5rem; font-size: 1.9rem; color: inherit }
