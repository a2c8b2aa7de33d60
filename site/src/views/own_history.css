.stack, .row { --gap: .6rem }
h2 { font-size: 1.25rem }

.news { color: var(--primary-text); font-weight: 600 }

.editor {
  display: grid;
  grid-template-columns: minmax(0, 3fr) minmax(0, 2fr);
  gap: 1.5rem 2rem;
  align-items: start;
  margin-bottom: 2.5rem;
  --code-min-height: 24rem;
  --code-max-height: 55vh;
}

@media (width < 60rem) {
  .editor { grid-template-columns: minmax(0, 1fr) }
}
