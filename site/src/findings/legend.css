.legend { display: flex; flex-wrap: wrap; gap: .3rem 1.25rem; margin: 0; padding: 0; list-style: none; font-size: .9rem }
.legend li { margin: 0; overflow-wrap: anywhere }
.swatch::before { content: ""; display: inline-block; width: .85em; height: .85em; margin-right: .4em; border-radius: 50%; background: var(--tone) }

/* The dot says something by its color alone, so it keeps that in a contrast theme. */
.swatch::before { forced-color-adjust: none }
