.stack { --gap: .6rem }
.group + h2 { margin-top: 1.25rem }
.group { padding: 0 }
.group.used { border-color: var(--primary-text) }

.feature { display: flex; gap: .75rem; align-items: center; padding: .8rem 1rem; cursor: pointer }

.setting {
  display: flex;
  flex-wrap: wrap;
  gap: .4rem 1rem;
  align-items: center;
  padding: .5rem 1rem;
}

.setting:not(:first-child) { border-top: 1px solid var(--border) }
.setting span { flex: 9 1 18rem; display: flex; flex-wrap: wrap; gap: .1rem .6rem; align-items: baseline }
.setting small { color: var(--muted-foreground); font-weight: normal }
.setting input { flex: 1 1 12rem; width: 12rem }

aside { --code-min-height: 13rem; --code-max-height: 42vh }

.problem {
  display: flex;
  gap: .75rem;
  align-items: center;
  justify-content: space-between;
  padding: .5rem .75rem;
  border-radius: var(--radius);
  background: color-mix(in srgb, var(--destructive) 10%, var(--card));
  overflow-wrap: anywhere;
}

.problem .stack { display: grid; flex: none; gap: .35rem }
.problem button { width: 100%; background: var(--card) }
