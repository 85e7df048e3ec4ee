.matching { display: grid; grid-template-columns: minmax(0, 5fr) minmax(0, 3fr) minmax(0, 5fr); gap: 0.25rem 0; margin-inline: 0 }
.column-name { color: var(--muted-foreground); font-size: 0.75rem; font-weight: 600; letter-spacing: 0.06em; text-transform: uppercase }
.column-name.last { grid-column: 3 }

/* The lines rely on every row having the same height, and on each column being centered. */
ul { display: flex; flex-direction: column; justify-content: center; margin: 0; padding: 0 }
li { display: flex; align-items: center; gap: 0.7rem; height: 3.9rem; margin: 0.35rem 0; padding-inline: 0.85rem; border: 1px solid var(--border); border-radius: 0.6rem; background: var(--card) }
li > div { min-width: 0 }
li :global(svg) { flex: none; width: 1.3rem; height: 1.3rem; color: var(--tone, var(--muted-foreground)) }
strong, small { display: block; overflow: hidden; text-overflow: ellipsis; white-space: nowrap }
small { color: var(--muted-foreground) }
.counted, .filled { --tone: var(--success); border-color: var(--success-mark) }
.filled { background: var(--success-soft) }
del { color: var(--destructive) }
.vacant, .excluded { border: 1px dashed var(--input); background: none }
.places .vacant { --tone: var(--warning); border-color: var(--warning-mark) }
.places .vacant small { color: var(--warning) }

.lines { width: 100%; height: 0; min-height: 100% }
path { fill: none; vector-effect: non-scaling-stroke }
.counts { stroke: var(--success-mark); stroke-width: 3 }
.fits { stroke: var(--input); stroke-width: 1.5; stroke-dasharray: 4 4 }

figcaption { grid-column: 1 / -1; display: flex; justify-content: center; gap: 1.5rem; color: var(--muted-foreground); font-size: 0.8rem }
figcaption span::before { content: ""; display: inline-block; width: 1.5rem; margin-inline-end: 0.4rem; border-top: 2px dashed var(--input); vertical-align: middle }
figcaption .solid::before { border-top: 3px solid var(--success-mark) }

@media (width < 40rem) {
  .matching { grid-template-columns: minmax(0, 1fr) 2.75rem minmax(0, 1fr); font-size: 0.85rem }
  li { padding-inline: 0.55rem }
  li :global(svg) { display: none }
}
