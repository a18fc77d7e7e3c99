.masthead {
  display: flex;
  flex-wrap: wrap;
  align-items: center;
  gap: .5rem 1.5rem;
  padding: .8rem 1.5rem;
}

.masthead h1 { margin: 0; font-size: 1.7rem; transition: color 1.2s; }

.masthead [role="tablist"] { gap: .15rem; padding: .2rem; border: 0; border-radius: 2rem; background: var(--washi); box-shadow: var(--lift); }
.masthead [role="tab"] { margin: 0; padding: .3rem 1rem; border: 0; border-radius: 2rem; box-shadow: none; color: var(--sumi); font-weight: 600; }
.masthead [role="tab"][aria-selected="true"] { background: var(--sumi); color: var(--washi); }

.tools { display: flex; gap: .4rem; margin-left: auto; }
.round { flex: none; border: 0; border-radius: 2rem; background: var(--washi); box-shadow: var(--lift); color: var(--sumi); }

/* Small: the tools lose their words. */
@media (max-width: 860px), (max-height: 500px) {
  .masthead { justify-content: space-between; }
  .masthead h1 { font-size: 1.25rem; }
  .tools { gap: .25rem; }
  .tools .round { width: 2.2rem; min-height: 2.2rem; padding: 0; }
  .tools span { display: none; }
}

/* Narrow: the tabs have a row to themselves. */
@media (max-width: 600px), (max-width: 860px) and (height > 500px) {
  .masthead { gap: .4rem; padding: .6rem .75rem; }
  .masthead [role="tablist"] { order: 1; flex: 1 0 100%; }
  .masthead [role="tab"] { flex: 1; justify-content: center; }
}

/* Sideways. */
@media (width > 600px) and (max-height: 500px) {
  .masthead { gap: .4rem .75rem; padding: .3rem .75rem; }
}
