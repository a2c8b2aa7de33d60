.chapter { padding: 0; overflow: clip; --tone: var(--primary-text) }
.chapter.stopover { --tone: var(--stopover) }
h2 { display: flex; gap: .7rem; align-items: center; padding: 1rem 1.35rem; color: var(--tone) }
ol { margin: 0; padding: 0; list-style: none }
.remark { color: var(--muted-foreground) }
.remark b { color: var(--undone) }
li, .remark, footer { margin: 0; padding: .8rem 1.25rem; border-top: 1px solid var(--border) }
footer { display: block }
footer button { align-self: start; justify-self: start }

li { display: grid; grid-template-columns: auto minmax(0, 1fr); gap: .9rem; break-inside: avoid }
li.review { background: color-mix(in srgb, var(--default) 5%, var(--card)) }
li.done .body { opacity: .55 }

.body { display: grid; gap: .3rem; justify-items: start; align-content: start; overflow-wrap: anywhere }
h3 { font: 600 1rem / 1.8rem var(--font-sans) }
.reason { color: var(--muted-foreground) }
.reason small { margin-left: .25rem; font-style: italic; display: inline-block }

.tick {
  display: grid;
  place-content: center;
  width: 1.8rem;
  height: 1.8rem;
  min-height: 0;
  padding: 0;
  border: 1.5px solid;
  border-radius: 50%;
  color: var(--primary-text);
  font-size: .85rem;
  font-weight: 600;
}

.review .tick { color: var(--default) }
.tick:hover { background: color-mix(in srgb, currentColor 15%, transparent) }
.done .tick { border-color: var(--primary); background: var(--primary); color: var(--primary-foreground) }

.lines { justify-self: stretch; overflow: clip; border-radius: 6px; font: .85rem / 1.7 var(--font-code) }
del, ins { display: block; padding-inline: .6rem; white-space: pre-wrap; text-decoration: none }
del { background: light-dark(#fdecea, #3a1f1d) }
ins { background: light-dark(#e4f5e9, #17301f) }
del::before { content: "− " }
ins::before { content: "+ " }

.progress { display: flex; gap: 1rem; align-items: center }
progress { flex: 1; min-width: 0 }
#steps { scroll-margin-top: 1rem }
