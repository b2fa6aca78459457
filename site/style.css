@import "stet/look";

@palette { color: #8c2f39; gray: warm }

:root {
  --font-paper: "Iowan Old Style", Charter, "Palatino Linotype", Georgia, "Liberation Serif", serif;
  --font-size: 0.9375rem;
  --font-heading: var(--font-paper);
  --desk: light-dark(#f3efe7, #171513);
  --paper: light-dark(#fffefb, #24211e);
  --paper-shadow: 0 0 0 1px light-dark(#3b2a1014, #ffffff14), 0 8px 24px -12px #3b2a1040;
}

html,
body { background: var(--desk) }

main {
  max-width: 84rem;
  margin: 0 auto;
  padding: 1.5rem clamp(0.75rem, 3vw, 2rem) 3rem;
}

/* The bar along the top */

.masthead {
  display: grid;
  grid-template: "wordmark steps tools" / 1fr auto 1fr;
  align-items: center;
  min-height: 3.5rem;
  padding: 0 clamp(0.75rem, 3vw, 2rem);
  border-bottom: 1px solid var(--border);
  background: var(--paper);
}

.wordmark {
  display: flex;
  grid-area: wordmark;
  align-items: center;
  gap: 0.5rem;
  font: 600 1.35rem var(--font-paper);
}

.wordmark svg { color: var(--primary-text) }

.steps {
  grid-area: steps;
  align-self: stretch;
  gap: clamp(0rem, 3vw - 0.7rem, 1.75rem);
  justify-content: space-around;
  border: 0;
  box-shadow: none;
}

.steps [role="tab"] {
  height: auto;
  min-height: 2.75rem;
}

.step-number {
  display: grid;
  place-content: center;
  width: 1.35rem;
  height: 1.35rem;
  border-radius: 50%;
  background: var(--accent);
  font-size: 0.75rem;
}

[aria-selected="true"] > .step-number {
  background: var(--primary);
  color: var(--primary-foreground);
}

.masthead-tools {
  display: flex;
  grid-area: tools;
  justify-content: end;
}

/* Each step has a sheet of paper, with panels beside it. */

.workbench {
  display: grid;
  grid-template-columns: minmax(0, 1fr) 24rem;
  align-items: start;
  gap: 1.5rem;
}

.workbench > aside,
.workbench > .pile {
  display: grid;
  grid-template-columns: minmax(0, 1fr);
  gap: 1rem;
}

.settled {
  display: flex;
  gap: 0.5rem;
  color: var(--muted-foreground);
}

.settled svg {
  flex: none;
  margin-top: 0.2em;
  color: var(--success);
}

.paper,
.panel {
  background: var(--paper);
  box-shadow: var(--paper-shadow);
}

.paper { border-radius: 3px }

.panel > button { min-height: 2.4rem }

:is(.paper, .panel) p { margin: 0 }

.panel {
  display: grid;
  grid-template-columns: minmax(0, 1fr);
  gap: 0.7rem;
  padding: 1rem 1.1rem;
  border-radius: 0.6rem;
}

:is(.paper, .panel) > header {
  display: flex;
  flex-wrap: wrap;
  align-items: center;
  gap: 0.5rem;
}

:is(.paper, .panel) > header h2 {
  margin: 0 auto 0 0;
  font: 600 1.3rem var(--font-paper);
  letter-spacing: 0;
}

.paper > header {
  padding: 0.75rem clamp(1rem, 2.5vw, 2rem);
  border-bottom: 1px solid var(--border);
}

.paper textarea,
.prose {
  padding: 1.25rem clamp(1rem, 2.5vw, 2rem);
  font: 1.1rem / 1.7 var(--font-paper);
  overflow-wrap: anywhere;
  white-space: pre-wrap;
}

.paper textarea {
  display: block;
  width: 100%;
  min-height: 22rem;
  max-height: 75vh;
  border: 0;
  border-radius: 0;
  background: none;
  box-shadow: none;
  resize: none;
}

/* Real words are underlined in their owner's ink, and stand-ins are tinted with it. */

.ink-0 { --hue: 255 }
.ink-1 { --hue: 155 }
.ink-2 { --hue: 310 }
.ink-3 { --hue: 55 }
.ink-4 { --hue: 205 }
.ink-5 { --hue: 115 }

.real,
.stand-in {
  --ink: light-dark(oklch(0.42 var(--chroma, 0.13) var(--hue, 70)), oklch(0.85 var(--chroma, 0.1) var(--hue, 70)));
  --tint: color-mix(in oklab, var(--ink) 13%, var(--paper));
  color: var(--ink);
  -webkit-box-decoration-break: clone;
  box-decoration-break: clone;
}

.date,
.detail { --chroma: 0.015 }

.real {
  text-decoration: underline 2px color-mix(in oklab, var(--ink) 45%, transparent);
  text-underline-offset: 0.2em;
}

.stand-in {
  padding: 0.1em 0.25em;
  border-radius: 0.25em;
  background: var(--tint);
  font: 500 0.84em var(--font-sans);
}

.real.open,
.stand-in.open {
  --ink: light-dark(#5c3b00, #ffe9b0);
  --tint: light-dark(#ffd970, #6b4c00);
  background: var(--tint);
  text-decoration: none;
}

.leftover {
  padding: 0;
  background: light-dark(#ffe4e1, #4d2426);
  color: inherit;
  text-decoration: underline wavy 1px var(--destructive);
  text-underline-offset: 0.22em;
}

.real.left {
  --ink: var(--foreground);
  text-decoration-style: dotted;
}

@media (width >= 60rem) {
  /* The padding leaves room for the panels' shadows. */
  .follows {
    position: sticky;
    top: 0;
    max-height: 100vh;
    margin: -1rem -0.5rem;
    padding: 1rem 0.5rem;
    overflow-y: auto;
  }
}

@media (width < 60rem) {
  .aside-first > aside > :first-child { order: -1 }
  .aside-first > aside { display: contents }
  .first-on-phone { order: -1 }
  .masthead { grid-template: "wordmark tools" 3rem "steps steps" auto / 1fr auto }
  .workbench { grid-template-columns: minmax(0, 1fr) }
}
