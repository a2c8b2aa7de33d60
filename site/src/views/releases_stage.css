.opening {
  display: grid;
  grid-template: "pitch timetable" auto "examples timetable" 1fr / minmax(0, 4fr) minmax(0, 5fr);
  gap: 1.75rem 3.5rem;
  align-items: start;
}

.examples { grid-area: examples; --gap: 1.75rem }
.pitch { grid-area: pitch }
h1 { font-size: clamp(2.1rem, 4.2vw, 3.3rem); line-height: 1.05; margin-block: .5rem 1.1rem }
h1 em { display: block; color: var(--primary-text) }

.timetable { grid-area: timetable; padding: .5rem 0 0 }

.timetable footer {
  display: flex;
  flex-wrap: wrap;
  gap: .75rem;
  align-items: center;
  justify-content: space-between;
  margin-top: .5rem;
  padding: 1rem 1.25rem;
  border-top: 1px solid var(--border);
}

.release {
  display: grid;
  grid-template-columns: 3.25rem 3.25rem 2.25rem 1fr fit-content(25%);
  align-items: center;
  min-height: 2.5rem;
  padding-inline: .6rem 1.25rem;
  color: var(--muted-foreground);
}

.release.on-route { color: var(--foreground) }
.release label { display: flex; align-items: center; justify-content: center; height: 100% }
.release input:disabled { opacity: .2 }
.heading { font-size: .8rem; font-weight: 600 }
.heading span:nth-child(-n + 2) { text-align: center }
.about { display: flex; flex-wrap: wrap; gap: 0 .6rem; align-items: center; padding-block: .3rem }
.withdrawal { padding-block: .15rem }

/* The line through the releases, which is colored from the one she has to the one she wants. */
.rail { position: relative; display: grid; place-items: center; height: 100%; color: var(--border) }
.on-route .rail { color: var(--primary-text) }
.rail::before { content: ""; position: absolute; inset-block: 0; width: 4px; background: currentColor }
.first .rail::before, .release:nth-child(2) .rail::before { top: 50% }
.last .rail::before, .release:last-of-type .rail::before { bottom: 50% }

.rail::after {
  content: "";
  z-index: 1;
  box-sizing: border-box;
  width: 14px;
  height: 14px;
  border: 3px solid;
  border-radius: 50%;
  background: var(--card);
}

:is(.first, .last) .rail::after { scale: 1.3; background: currentColor }

@media (width < 60rem) {
  .opening { grid-template: "pitch" "timetable" "examples" / minmax(0, 1fr) }
  .release { grid-template-columns: 2.75rem 2.75rem 2rem 1fr auto; padding-inline: .25rem .5rem }
}
