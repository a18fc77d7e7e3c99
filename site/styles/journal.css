.journal {
  display: flex;
  flex-direction: column;
  gap: .7rem;
  /* The padding keeps the notes' shadows from being cut off when this scrolls. */
  margin: -.5rem -1rem -1rem;
  padding: .5rem 1rem 1rem;
  overflow-y: auto;
  scrollbar-width: thin;
}

.note {
  display: grid;
  gap: .5rem;
  padding: .9rem 1.1rem;
  border-radius: 14px;
  background: var(--washi);
  box-shadow: var(--lift);
  color: var(--sumi);
  font-size: .92rem;
  line-height: 1.4;
}

.note :is(h2, h3, p, ol, ul, dl) { margin: 0; }
.note h2 { font-size: 1.35rem; }
.note h3 { display: flex; flex-wrap: wrap; justify-content: space-between; align-items: baseline; gap: 0 .5rem; font-size: 1.08rem; }
.note small { color: var(--faded); font: 600 .82rem var(--font-sans); }

.pictured { display: grid; gap: .3rem; padding: 0; list-style: none; }
.pictured:empty { display: none; }
.pictured li { display: flex; align-items: center; gap: .6rem; margin: 0; }
.pictured .portrait { width: 1.9rem; height: 1.9rem; }

.needs small { margin-left: auto; }
.need-lacking .portrait { opacity: .45; }
.need-lacking small { visibility: hidden; }
.restless { color: var(--primary-text); }
.foreseen { outline: 2px dashed var(--gold); outline-offset: -6px; }

.eyebrow { color: var(--primary-text); font-size: .75rem; font-weight: 700; letter-spacing: .09em; text-transform: uppercase; }
.eyebrow + h2 { margin-top: -.4rem; }

.figures { display: flex; padding-top: .6rem; border-top: 1px solid var(--rule); text-align: center; }
.figures div { flex: 1; }
.figures dt { color: var(--faded); font-size: .8rem; font-weight: 400; }
.figures dd { margin: 0; font-size: 1.5rem; font-weight: 700; font-variant-numeric: tabular-nums; line-height: 1.2; }

.moons { display: flex; justify-content: space-around; padding: 0; list-style: none; }
.moons li { display: grid; place-items: center; width: 2.5rem; height: 2.5rem; margin: 0; border-radius: 50%; background: #f1e5cd; color: var(--faded); font-weight: 700; }
.moons .risen { background: #27326b; color: #fff3c9; }

.visits { display: grid; grid-auto-flow: column; grid-auto-columns: minmax(0, 1fr); padding: 0; list-style: none; }
.visits li { display: flex; flex-direction: column; align-items: center; margin: 0; }
.visits .portrait { width: 2rem; }
small.outcome { color: var(--faded); font: 600 .8rem var(--font-sans); white-space: nowrap; }
.outcome.pleased { color: #2f6b45; }
.visits .outcome { max-width: 100%; overflow: hidden; font-size: .66rem; font-weight: 400; letter-spacing: -.03em; text-overflow: ellipsis; }

.restart { display: flex; flex-wrap: wrap; justify-content: center; margin: 0 -.6rem -.3rem; }
.chronicle li { font-size: .85rem; line-height: 1.25; }
.anyway { display: block; color: var(--faded); }

/* Narrow: each note takes its own place in the page's column. */
@media (max-width: 600px), (max-width: 860px) and (height > 500px) {
  .journal { display: contents; }
}

/* Sideways. */
@media (width > 600px) and (max-height: 500px) {
  .journal { margin: 0; padding: 0; border-radius: 14px; }
  .note { padding: .6rem .8rem; font-size: .82rem; }
  .note h2 { font-size: 1.1rem; }
  /* The festival's figures come before its explanation, so that the night's banner doesn't hide them. */
  .story:has(.moons) > h2 + p { order: 1; }
}
