.report { gap: 1.5rem; max-width: none }
.report hgroup h2 { font-size: 1.7rem; overflow-wrap: anywhere }
.report legend { font-size: 1.05rem; font-weight: 600 }

.suspects { display: grid; grid-template-columns: repeat(auto-fill, minmax(13rem, 1fr)); gap: .6rem }
.suspects .choice { overflow-wrap: anywhere }
.suspects strong { font: 600 1.1rem var(--font-heading) }
.suspects em { color: var(--primary-text); font-size: .8rem; font-style: normal }

.levels { display: grid; grid-template-columns: repeat(5, 1fr); gap: .6rem }
.levels .choice { align-items: center; gap: .4rem; padding-inline: .25rem; text-align: center }

@media (width < 36rem) {
  .suspects { grid-template-columns: 1fr; gap: .4rem }
  .levels { gap: .3rem; font-size: .8rem }
  .levels .choice { font-size: inherit }
  .levels :global(.dots) { gap: 1px }
}
