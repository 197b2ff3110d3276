.false-trails { margin-top: 2.25rem }
.trail-cards { display: grid; grid-template-columns: repeat(auto-fill, minmax(min(19rem, 100%), 1fr)); gap: 1rem }
.trail-cards > :global(article) { display: flex; flex-direction: column; overflow-wrap: anywhere }
.trail-cards :global(:is(h3, p)) { margin: 0 }
.score { font: 1.2rem var(--font-heading) }
.score strong { font-size: 2rem }
