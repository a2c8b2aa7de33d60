/* The least height keeps the page from jumping when a filter leaves only a few rows. */
.all-notes { min-height: 80vh; margin-top: 3rem; align-content: start }
.row { --gap: .4rem }
button[aria-pressed=true] { background: var(--primary); color: var(--primary-foreground) }

.verdict { color: var(--muted-foreground) }
.verdict:is(.step, .raised, .undone) { font-weight: 600 }
.verdict.step { color: var(--primary-text) }
.verdict.raised { color: var(--default) }
.verdict.undone { color: var(--undone) }
