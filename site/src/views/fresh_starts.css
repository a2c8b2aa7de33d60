section { --gap: .6rem }
h2 { font-size: 1.25rem }

.example {
  display: grid;
  grid-template-columns: 1fr auto;
  gap: .15rem 1rem;
  width: 100%;
  padding: .85rem 1rem;
  border: 1px solid var(--border);
  border-radius: var(--radius);
  background: var(--card);
  text-align: start;
  white-space: normal;
}

.example:hover { border-color: var(--primary-text) }
.example .muted { grid-column: 1 / -1 }
.span { color: var(--primary-text); font-weight: 600 }
