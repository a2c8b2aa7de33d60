.map { margin: 0 0 2rem; padding: 0; break-inside: avoid }
.scroller { padding: 1rem .5rem .5rem; overflow-x: auto }
.sheet { margin-inline: auto }
svg { display: block; width: 100%; font: 13px var(--font-code) }
text { fill: currentColor }

.column { color: var(--muted-foreground); font-family: var(--font-sans); text-anchor: middle }
.column line { stroke: var(--border) }
.column.stop { color: var(--foreground); font-size: 16px; font-weight: 700 }
.column.stopover { color: var(--stopover) }
.column.stopover line { stroke: currentColor; stroke-width: 24; opacity: .14 }
.role { font-size: 10px; letter-spacing: .06em; text-transform: uppercase }

.first-name, .last-name { dominant-baseline: central }
.first-name { text-anchor: end }

.written, .relied, .detour { fill: none; stroke-linecap: round }
.written { stroke: var(--primary-text); stroke-width: 3.5 }
.relied { stroke: var(--muted-foreground); stroke-width: 2; stroke-dasharray: 0 5 }
.detour { stroke: var(--undone); stroke-width: 1.5; stroke-dasharray: 5 4 }

.step { color: var(--primary-text) }
.raised { color: var(--default) }
.undone { color: var(--undone) }
.unused { color: var(--muted-foreground) }

.mark { fill: currentColor; stroke: currentColor; stroke-width: 2; font-size: 11px; text-anchor: middle }
.mark.undone { fill: var(--card) }
.mark text { stroke: none }
.cross { stroke-width: 3.5; stroke-linecap: round }

figcaption {
  display: flex;
  flex-wrap: wrap;
  gap: .25rem 1.75rem;
  justify-content: center;
  margin: 0;
  padding: .7rem 1rem;
  border-top: 1px solid var(--border);
  font-size: .9rem;
}

@media screen {
  .boxed { max-height: 80vh; padding-top: 0; border-radius: inherit }
  .boxed .versions { position: sticky; top: 0; padding-top: 1rem; background: var(--card) }
}

@media print {
  .sheet { min-width: 0 !important }
}
