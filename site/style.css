@import "stet/look";

@palette { color: #23677d; gray: warm }

:root {
  --font-heading: "Iowan Old Style", "Palatino Linotype", Palatino, Georgia, "Liberation Serif", serif;
  --paper: #f8f1e1;
  --ink: #2f2a24;
}

main {
  background: var(--paper);
  color: var(--ink);
  display: grid;
  grid-template: auto minmax(20rem, 1fr) auto / minmax(0, 1fr);
  min-height: 100dvh;
}

main > header {
  display: flex;
  flex-wrap: wrap;
  align-items: center;
  justify-content: space-between;
  gap: 0.5rem 1rem;
  padding: 0.5rem 1.5rem;
}

h1, h2 { font-family: var(--font-heading) }
h1 { margin: 0; font-size: 1.6rem }
h1 i { font-weight: 400 }

/* The picture */

.stage { position: relative }

.stage canvas {
  position: absolute;
  inset: 0;
  width: 100%;
  height: 100%;
  touch-action: none;
  user-select: none;
}

.stage hgroup {
  position: absolute;
  z-index: 1;
  max-width: 31rem;
  padding: 1.1rem 1.5rem;
  pointer-events: none;
}

.stage h2 { font-size: 1.9rem; color: #1d3b47 }
.stage hgroup p { font-size: 1rem; color: #274754 }
