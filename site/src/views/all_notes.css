.all-notes { margin-top: 3rem }
.row { --gap: .4rem }
button[aria-pressed=true] { background: var(--primary); color: var(--primary-foreground) }
.notes { max-height: 32rem; border: 1px solid var(--border); border-radius: var(--radius); background: var(--card) }

.verdict { color: var(--muted-foreground) }
.verdict:is(.step, .raised, .undone) { font-weight: 600 }
.verdict.step { color: var(--primary-text) }
.verdict.raised { color: var(--default) }
.verdict.undone { color: var(--undone) }
