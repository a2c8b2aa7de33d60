@import "stet/look";

@palette { color: #0f6b66; gray: warm }

:root {
  --font-size: 15px;
  --font-heading: "Iowan Old Style", Charter, "Palatino Linotype", Georgia, "Liberation Serif", serif;
  --font-code: ui-monospace, "SF Mono", Menlo, Consolas, "DejaVu Sans Mono", monospace;
  --paper: light-dark(#f8f5ee, #151412);
  --stopover: light-dark(#96590a, #f0b354);
  --undone: light-dark(#b5482a, #f09a7e);
  --default: light-dark(#8a3fa8, #d3a1ea);
}

html, body { background: var(--paper) }
h1, h2, h3, p { margin: 0 }
h1, h2 { font-family: var(--font-heading); font-weight: 600; letter-spacing: -.015em }
h1 { font-size: clamp(1.8rem, 3.4vw, 2.5rem) }
h1:focus { outline: none }
h2 { font-size: 1.5rem }
:is(h3, p, label, td) code { background: color-mix(in srgb, currentColor 8%, transparent); white-space: pre-wrap }

/* A history's names and words can be of any length. */
.page, dialog { overflow-wrap: anywhere }
.page :is(.new-file > button, .link, .badge) { max-width: 100%; height: auto; white-space: normal }
.page { max-width: 76rem; margin-inline: auto; padding: 0 clamp(1rem, 3vw, 2rem) 4rem }
.lede { max-width: 46rem; color: var(--muted-foreground); font-size: 1.1rem; line-height: 1.55 }

.masthead {
  display: flex;
  flex-wrap: wrap;
  gap: .5rem;
  align-items: center;
  justify-content: space-between;
  margin-bottom: 2rem;
  padding-block: 1rem;
  border-bottom: 1px solid var(--border);
}

.wordmark { display: flex; flex-wrap: wrap; gap: 0 .5rem; align-items: baseline; font: 600 1.5rem var(--font-heading) }
.wordmark svg { align-self: center; color: var(--primary-text) }
.wordmark small { color: var(--muted-foreground); font: .9rem var(--font-sans) }

.stages { display: flex; gap: .25rem; margin-left: auto }
.stages button { border-radius: 2rem }
.stages button[aria-current] { background: var(--primary); color: var(--primary-foreground) }
.stages .ordinal { font-variant-numeric: tabular-nums; opacity: .75 }

.own-name { flex: none; max-width: 50%; margin-left: auto }
.alert { justify-self: stretch; padding: .5rem .75rem; break-inside: avoid }

.intro { display: grid; gap: .5rem; margin-bottom: 1.75rem }

.guide-heading { display: flex; flex-wrap: wrap; column-gap: 2rem; align-items: end; justify-content: space-between }
.guide-heading .row { --gap: .4rem; margin-bottom: 1.75rem }

/* A main column, and a settings file that stays in view beside it. */
.with-file { display: grid; grid-template-columns: minmax(0, 3fr) minmax(0, 2fr); gap: 2rem; align-items: start }
.with-file > aside { position: sticky; top: 1rem; --gap: .6rem }

@media screen {
  .new-file [role=tabpanel] { max-height: calc(100vh - 12rem); padding: 0; overflow: auto }
  .new-file:has(.alert) [role=tabpanel] { max-height: 45vh }
  .print-only { display: none }
}

@media (width < 60rem) {
  .with-file { grid-template-columns: minmax(0, 1fr) }
  .with-file > aside { position: static }
  .stages { flex: 1 0 100%; flex-wrap: wrap; gap: 0; justify-content: space-between; order: 1 }
  .stages button { padding-inline: .6rem }
}

@media print {
  html, body { background: none }
  .no-print { display: none }
  .print-only pre { margin: .5rem 0 0; white-space: pre-wrap; overflow-wrap: anywhere }
}
