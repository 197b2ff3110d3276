@import "stet/look";

/* The build works out the page's colors from this one, which is the red of a sealing wax. */
@palette { color: #9b1c2e; gray: warm }

:root {
  --font-heading: "Iowan Old Style", "Palatino Linotype", Palatino, Georgia, "Liberation Serif", serif;
  --font-size: 15px;
  --radius: 6px;
  --paper: light-dark(#f8f4ec, #171412);
}

html, body { background: var(--paper) }
h1 { font-size: 2.1rem; line-height: 1.15; overflow-wrap: anywhere }
h2, h3 { font-family: var(--font-heading); letter-spacing: 0 }
h2 { font-size: 1.45rem }
h3 { font-size: 1.2rem }
.card form { max-width: none }
dialog.confirm, .toast { overflow-wrap: anywhere }

.top-bar {
  display: flex;
  align-items: center;
  justify-content: space-between;
  min-height: 3.5rem;
  padding-inline: 1.25rem;
  border-bottom: 1px solid var(--border);
}

.top-bar > a:first-child {
  display: flex;
  align-items: center;
  gap: .5rem;
  color: var(--foreground);
  font: 600 1.2rem var(--font-heading);
  text-decoration: none;
}

.top-bar > a:first-child svg { color: var(--primary-text) }

.sign-in { width: 100%; max-width: 24rem; margin-inline: auto }
.signed-out { visibility: hidden }
.sign-in-again { width: 26rem; border: 0; background: none; box-shadow: none }
.sign-in-again[open] { display: grid; gap: 1rem }
.sign-in-again > .row { order: -1 }
.sign-in-again::backdrop { background: var(--paper) }
fieldset[name=code] { display: contents }

.two-columns {
  display: grid;
  grid-template-columns: repeat(auto-fit, minmax(min(24rem, 100%), 1fr));
  align-items: start;
  gap: 1.5rem;
}

.two-columns > .stack { gap: 1.5rem }
.field-pair { display: grid; grid-template-columns: repeat(auto-fit, minmax(11rem, 1fr)); gap: 1rem }
.field-and-button { display: grid; grid-template-columns: 1fr auto; align-items: start; gap: .5rem }
.field-and-button > button { margin-top: 1.72rem }
.field-and-button > .form-error { grid-column: 1 / -1 }
.card > .list:empty { display: none }
.card > .list > li { align-items: center }
.card.stack > :is(h2, hgroup) { margin-bottom: 0 }

/* A label that's a tile to press. Its own box or radio button covers it, unseen. */
.choice {
  position: relative;
  display: flex;
  flex-direction: column;
  align-items: start;
  gap: .1rem;
  padding: .7rem .9rem;
  border: 1px solid var(--input);
  border-radius: var(--radius);
  background: var(--card);
  cursor: pointer;
}

.choice > input { position: absolute; inset: 0; width: 100%; height: 100%; margin: 0; opacity: 0; cursor: inherit }
.choice small { margin: 0 }
.choice:hover { border-color: var(--primary-text) }
.choice:has(:focus-visible) { outline: 2px solid var(--ring); outline-offset: 2px }
.choice:has(:checked) { border-color: var(--primary); background: var(--primary); color: var(--primary-foreground) }
.choice:has(:checked) * { color: inherit }

@media (forced-colors: active) {
  .choice:has(:checked) {
    border-color: Highlight;
    outline-color: CanvasText;
    background: Highlight;
    color: HighlightText;
    forced-color-adjust: none;
  }
}

.reader-code {
  padding: .7rem;
  border-radius: var(--radius);
  background: var(--paper);
  font: 600 clamp(1.1rem, 5vw, 1.6rem) var(--font-mono, monospace);
  letter-spacing: .06em;
  text-align: center;
  user-select: all;
}

@media print {
  html, body { background: none }
  .top-bar { display: none }
}

q { display: block; font: italic 1.02rem/1.35 var(--font-heading); overflow-wrap: anywhere; white-space: pre-line }

/* The suspects' colors, which findings/legend.stet gives out. legend.tests keeps them apart. */
.tone-0 { --tone: light-dark(#d3ccc0, #56504a) }
.tone-1 { --tone: light-dark(#b3202f, #e0434f) }
.tone-2 { --tone: #e2ac45 }
.tone-3 { --tone: light-dark(#38648c, #5788b5) }
.tone-4 { --tone: #8fb070 }
.tone-5 { --tone: #9b7fb8 }
.tone-6 { --tone: #4ba5a3 }
.tone-7 { --tone: #96704d }
.tone-8 { --tone: #a3c4e3 }
.tone-9 { --tone: light-dark(#3f6b4a, #538a61) }
.tone-10 { --tone: #f5ab8c }
.tone-11 { --tone: light-dark(#4d4570, #766ba8) }
.tone-12 { --tone: #e4780c }
.tone-13 { --tone: #d854a8 }
.tone-14 { --tone: #00d89c }
.tone-15 { --tone: light-dark(#603000, #904820) }
.tone-16 { --tone: #fce484 }
.tone-17 { --tone: light-dark(#00309c, #2858c8) }
.tone-18 { --tone: #e490fc }
.tone-19 { --tone: #3c9c0c }
.tone-20 { --tone: #00d8fc }
.tone-21 { --tone: #9c3ca8 }
.tone-22 { --tone: #b4cc00 }
.tone-23 { --tone: #f0849c }
.tone-24 { --tone: light-dark(#304800, #506828) }
.tone-25 { --tone: #84fcf0 }
.tone-26 { --tone: light-dark(#600084, #7008b0) }
.tone-27 { --tone: #909018 }
.tone-28 { --tone: #fcccfc }
.tone-29 { --tone: #840054 }
.tone-30 { --tone: #a8fc84 }
.tone-31 { --tone: #84546c }
