.questions { max-width: 54rem; margin-inline: auto }
section { --gap: .6rem; margin-bottom: 1rem }
.branches { display: grid; grid-template-columns: repeat(auto-fit, minmax(min(20rem, 100%), 1fr)); gap: .75rem }

label {
  display: flex;
  gap: .75rem;
  align-items: center;
  padding: .9rem 1rem;
  border: 1px solid var(--border);
  border-radius: var(--radius);
  cursor: pointer;
}

label:hover { border-color: var(--primary-text) }

label:has(:checked) {
  border-color: var(--primary-text);
  background: color-mix(in srgb, var(--primary) 8%, var(--card));
}
