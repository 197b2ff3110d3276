.welcome { display: grid; grid-template-columns: minmax(0, 1fr) 22rem; align-items: center; gap: 3rem; min-height: calc(100dvh - 8rem) }
.welcome h1 { font-size: clamp(2rem, 4.5vw, 3rem) }
.welcome hgroup p { max-width: 38rem; margin-top: .5rem; font-size: 1.15rem }
.welcome :global(.lane) { grid-template-columns: 1fr }
.welcome :global(.axis) { display: none }
.welcome :global(.plot) { height: 18rem }
.for-readers { text-align: center }

@media (width < 56rem) { .welcome { grid-template-columns: minmax(0, 1fr); gap: 1.5rem } }
