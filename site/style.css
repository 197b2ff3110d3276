@import "stet/look";

/* The build works out the page's colors from this one, which is the red of a sealing wax. */
@palette { color: #9b1c2e; gray: warm }

:root {
  --font-heading: "Iowan Old Style", "Palatino Linotype", Palatino, Georgia, "Liberation Serif", serif;
  --font-size: 15px;
  --radius: 6px;
  --paper: light-dark(#f8f4ec, #171412);
}

body { background: var(--paper) }
h1 { font-size: 2.1rem; line-height: 1.15; overflow-wrap: anywhere }
h2 { font-size: 1.4rem }
h3 { font-size: 1.15rem }

.top-bar {
  display: flex;
  align-items: center;
  justify-content: space-between;
  min-height: 3.5rem;
  padding-inline: 1.25rem;
  border-bottom: 1px solid var(--border);
}

.top-bar > a:first-child {
  display: flex;
  align-items: center;
  gap: .5rem;
  color: var(--foreground);
  font: 600 1.2rem var(--font-heading);
  text-decoration: none;
}

.top-bar > a:first-child svg { color: var(--primary-text) }

.sign-in { width: 100%; max-width: 24rem; margin-inline: auto }
.signed-out { visibility: hidden }
.sign-in-again { width: 26rem; border: 0; background: none; box-shadow: none }
.sign-in-again[open] { display: grid; gap: 1rem }
.sign-in-again > .row { order: -1 }
.sign-in-again::backdrop { background: var(--paper) }
fieldset[name=code] { display: contents }
