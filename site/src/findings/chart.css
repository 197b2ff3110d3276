.frame { margin-right: -.6rem; padding-right: .6rem; overflow-x: auto }
.lanes { display: grid; gap: .25rem }
.lane { display: grid; grid-template-columns: 8.5rem 1fr; gap: .6rem }

/* The flags' labels go above the plot, and the chapters' numbers below it. */
.plot-lane { padding-block: 2.4rem 2rem }
.plot { position: relative; height: 22rem; border-radius: 3px; background: var(--paper) }
.plot svg { display: block; width: 100%; height: 100% }
.plot::after { content: ""; position: absolute; inset: 50% 0 auto; border-top: 1px dotted light-dark(#0005, #fff6); pointer-events: none }

.axis {
  display: flex;
  flex-direction: column;
  justify-content: space-between;
  margin-block: -.55em;
  color: var(--muted-foreground);
  font-size: .8rem;
  text-align: end;
}

.band { fill: var(--tone); stroke: var(--card); stroke-width: 1.5px; vector-effect: non-scaling-stroke; transition: d .4s }

/* Each name has a box from labels.stet, and is never taller or wider than that. */
.band-names { position: absolute; inset: 0; z-index: 1; font: 600 .9rem/1.35rem var(--font-heading); pointer-events: none }
.band-names > div { position: absolute; display: flex; align-items: center; justify-content: center }

.band-name {
  max-height: calc(100% - 1.5px);
  overflow: hidden;
  padding: 0 .45em;
  border-radius: 1rem;
  background: color-mix(in srgb, var(--card) 88%, transparent);
  text-overflow: ellipsis;
  white-space: nowrap;
}

/* The second flag stands taller, so that their labels can't collide. */
.flag { position: absolute; inset-block: -1.2rem 0; border-left: 1.5px dashed var(--foreground); pointer-events: none }
.flag + .flag { top: -2.3rem }
.flag span { position: absolute; top: -.15rem; right: .35rem; font-size: .8rem; font-weight: 600; white-space: nowrap }

.chapters { position: absolute; inset: 0 0 -2rem; display: grid; grid-auto-columns: minmax(0, 1fr); grid-auto-flow: column }
.chapters button { display: flex; align-items: end; justify-content: center; min-width: 0; height: auto; padding: 0 0 .2rem; border: 0; border-radius: 3px; background: none }
.chapters button:hover { background: light-dark(#fff4, #fff2) }
.chapters span { flex: none; min-width: 1.45rem; border-radius: 1rem; color: var(--muted-foreground); font-size: .85rem; line-height: 1.45rem; text-align: center }
.chapters [aria-pressed=true] { background: light-dark(#fff3, #fff2) }
.very-many button span:where(:not(.fifth)) { visibility: hidden }
.chapters [aria-pressed=true] span { z-index: 1; visibility: visible; background: var(--foreground); color: var(--card); font-weight: 600 }

.lane-name { overflow: hidden; color: var(--muted-foreground); font-size: .8rem; text-align: end; text-overflow: ellipsis; white-space: nowrap }
.cells { display: grid; grid-auto-columns: minmax(0, 1fr); grid-auto-flow: column }
.trail-lane { align-items: center }
.trail-lane i { height: 1px; background: var(--border) }
.trail-lane .planted { height: .6rem; background: var(--tone) }
.solvers > div { display: flex; flex-wrap: wrap; align-content: start; justify-content: center; gap: 3px; padding: .2rem 2px }
.solvers i { flex: none; width: .7rem; height: .7rem; border: 2px solid var(--primary-text); border-radius: 50% }
.solvers .final { background: var(--primary-text) }

/* These say something by their color alone, so they keep it in a contrast theme. */
.trail-lane i, .solvers i { forced-color-adjust: none }

@media (width < 48rem) {
  .lane { grid-template-columns: 3.6rem 1fr; gap: .4rem }
  .plot { height: 16rem }
  .axis, .lane-name { font-size: .7rem }
  .many button span:where(:not(.fifth)), .very-many button span:where(:not(.tenth)) { visibility: hidden }
  .band-names { font-size: .75rem; line-height: 1.05rem }
}

@media (prefers-reduced-motion) { .band { transition: none } }
