@import "stet/look";

/* The page is always dark, like the sky that it shows. Each view's own rules are beside its file. */
@palette { color: #f2b04e; gray: cool }

:root {
  --font-size: 14px;
  --night: #090c14;
  --panel: #111623;
  --line: #252d42;
  --amber: #f2b04e;
  --teal: #6fe0cf;
  --telescope: #c43bd9;

  /* The opening and the star image shrink on a short screen, to keep their controls in sight. */
  --round-width: max(25rem, 100dvh - 31.5rem);

  /* The mask's shades run from cardboard to open sky. */
  --blocked: #4b3a2a;
  --dark: #6f6a68;
  --half: #949aa3;
  --pale: #b9c8d9;
  --clear: #e4f0ff;
}

.app {
  --background: #0b0f1a;
  --card: #0b0f1a;
  --popover: #182033;
  --muted: #1b2236;
  --secondary: #1f273d;
  --accent: #27314b;
  --border: var(--line);
}

/* Nothing is printed in a margin, so the sides leave room for a sheet's dashed lines. */
@page { margin: 10mm 9mm }

/* Nothing may show behind the template's sheets, or widen them and so make the browser shrink them. */
@media print {
  .app:has(dialog) > :is(header, main) { display: none }
}

@media screen {
  html, body { background: var(--night) }
  .app { max-width: 96rem; margin-inline: auto; padding: 0.75rem 1.25rem 3rem; background: none }
}

/* Only the keyboard gets a ring round a drawing. Chromium outlines an SVG however it got the focus,
   and :focus-visible stays on when a pointer takes over from the keyboard. */
svg:focus:not(:focus-visible), .pointing svg:focus { outline: none }

.shade-blocked { fill: var(--blocked); background: var(--blocked) }
.shade-dark { fill: var(--dark); background: var(--dark) }
.shade-half { fill: var(--half); background: var(--half) }
.shade-pale { fill: var(--pale); background: var(--pale) }
.shade-clear { fill: var(--clear); background: var(--clear) }

.hint { margin: 0; font-size: 0.9rem }
.caveat { margin: 0; text-align: center }
.app > main { display: grid; grid-template-columns: minmax(0, 1fr); gap: 0.75rem }

.masthead {
  display: flex;
  flex-wrap: wrap;
  align-items: center;
  gap: 0.5rem;
  margin-bottom: 0.5rem;
}

.masthead hgroup {
  display: flex;
  flex-wrap: wrap;
  align-items: baseline;
  gap: 0 1rem;
  margin-inline-end: auto;
}

.masthead h1 { font: 500 1.6rem/1.3 Georgia, "Times New Roman", serif }

.masthead h1 svg {
  display: inline;
  margin-inline-end: 0.5rem;
  color: var(--amber);
  fill: currentColor;
}

.masthead p { margin: 0 }

.bench {
  display: grid;
  grid-template-columns: repeat(3, minmax(0, 1fr));
  gap: 0.75rem;
  counter-reset: step;
}

.panel {
  position: relative;
  display: flex;
  flex-direction: column;
  gap: 0.75rem;
  padding: 0.75rem 1rem 1rem;
  border: 1px solid var(--line);
  border-radius: 14px;
  background: var(--panel);
}

.panel > header {
  display: flex;
  flex-wrap: wrap;
  align-items: center;
  gap: 0.25rem;
  min-height: 2rem;
}

.panel h2 { margin: 0 auto 0 0; font-size: 1.05rem }

.bench h2::before {
  counter-increment: step;
  content: counter(step);
  margin-inline-end: 0.6rem;
  color: var(--amber);
}

/* A slider between its name and its value. */
.slider {
  display: grid;
  grid-template-columns: 4.5rem minmax(0, 1fr) 4.25rem;
  align-items: center;
  gap: 0.5rem;
  margin: 0;
  font-weight: normal;
}

.slider > * { grid-column: auto }
.slider > span { color: var(--muted-foreground) }
.slider input { width: 100% }
.slider output { text-align: end; font-variant-numeric: tabular-nums }

@media (max-width: 1100px) {
  .bench { grid-template-columns: repeat(2, minmax(0, 1fr)) }
  .bench > :last-child { grid-column: 1 / -1 }
}

@media screen and (max-width: 720px) {
  .app { padding-inline: 0.6rem }
  .masthead > button { flex: 1 }
  .panel { padding-inline: 0.7rem }
  .bench { grid-template-columns: minmax(0, 1fr) }
}
