.timeline { display: grid; grid-template-columns: fit-content(35%) 1fr; column-gap: 1rem; align-items: center; margin: 0 }
.lane-label { overflow: hidden; text-overflow: ellipsis; white-space: nowrap }
.lane { width: 100%; max-width: none; height: 2rem; overflow: visible; border-bottom: 1px solid var(--border) }

/* The outline keeps a single day visible among hundreds. */
.lane rect { fill: currentColor; stroke: currentColor; stroke-width: 1; vector-effect: non-scaling-stroke }
.lane line { stroke: var(--foreground); stroke-width: 2; vector-effect: non-scaling-stroke }
.lane-pen { color: light-dark(#b99b7e, #93785f) }
.lane-holding { color: var(--held) }
.lane-over { color: light-dark(#c9c4bc, #5d5852) }

.axis { display: flex; grid-column: 2; justify-content: space-between; max-width: none; margin: .3rem 0 0; font-size: .8em }
figcaption { display: flex; flex-wrap: wrap; grid-column: 1 / -1; gap: .25rem 1rem; margin-top: .6rem; font-size: .85em }
figcaption i { display: inline-block; width: .8em; height: .8em; margin-inline-end: .4em; background: currentColor }
figcaption .present { width: 2px; color: var(--foreground) }
