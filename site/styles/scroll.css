dialog.scroll { width: min(54rem, 100vw - 1.5rem); max-width: none; background: var(--washi); color: var(--sumi); }
.scroll > header { display: flex; align-items: center; justify-content: space-between; }
.scroll h2 { margin: 0; font-size: 1.6rem; }

.album { display: grid; grid-template-columns: repeat(auto-fill, minmax(8.6rem, 1fr)); gap: .6rem; padding: 0; list-style: none; }
.album li { display: grid; align-content: start; justify-items: center; margin: 0; padding: .7rem .5rem; border-radius: 12px; background: #f4ead6; line-height: 1.25; text-align: center; }
.album li.found { background: #dfebc0; }
.album .portrait { width: 5.4rem; margin-bottom: .3rem; }
.album li:not(.found) .portrait { filter: brightness(0); opacity: .16; }
.album small { color: var(--faded); font-size: .75rem; }
.album i { margin-top: .25rem; font-size: .8rem; }

.rules, .wants { display: grid; grid-template-columns: repeat(auto-fit, minmax(min(var(--least), 100%), 1fr)); gap: .9rem 1.4rem; padding: 0; list-style: none; }
.rules { --least: 20rem; --picture: 4.4rem; }
.wants { --least: 14rem; --picture: 2.8rem; font-size: .85rem; }
:is(.rules, .wants) li { display: flex; align-items: start; gap: .8rem; margin: 0; }
:is(.rules, .wants) .portrait { width: var(--picture); }
:is(.rules, .wants) p { margin: 0; line-height: 1.35; }
:is(.rules, .wants) b { display: block; }
.scroll h3 { padding-top: .7rem; border-top: 1px solid var(--rule); }

.calendar { display: grid; grid-template-columns: repeat(auto-fit, minmax(8.6rem, 1fr)); gap: .6rem; padding: 0; list-style: none; }
.calendar > li { display: grid; grid-row: span 4; grid-template-rows: subgrid; margin: 0; padding: .6rem; border-radius: 12px; background: #f4ead6; font-size: .85rem; line-height: 1.25; }
.calendar > [aria-current="true"] { box-shadow: inset 0 0 0 2px var(--gold); }
.scroll .calendar h3 { display: flex; flex-wrap: wrap; align-items: baseline; justify-content: space-between; margin: 0; padding: 0; border: 0; font-size: 1rem; }
.meeting { display: flex; justify-content: center; gap: .2rem; }
.meeting .portrait { width: 3.6rem; }
.calendar p { margin: 0; text-align: center; }
.calendar p :is(b, small) { display: block; }
.calendar p small { font-size: .75rem; font-weight: 400; }
.calendar .pictured { align-content: start; margin: 0; padding-top: .5rem; border-top: 1px solid var(--rule); }

dialog.scroll:has(.chooser) { width: min(26rem, 100vw - 1.5rem); }
.chooser { display: grid; grid-template-columns: minmax(0, 1fr) auto; gap: .5rem; }
.chooser button { align-self: end; }
.chooser p { grid-column: 1 / -1; }
.bests { display: grid; gap: .4rem; padding: .5rem 0 0; list-style: none; }
.bests li { margin: 0; }
.bests button { justify-content: space-between; width: 100%; }

/* Sideways: one that's opened from a note has a title as small as the note's. */
@media (width > 600px) and (max-height: 500px) {
  .note .scroll h2 { font-size: 1.1rem; }
}
