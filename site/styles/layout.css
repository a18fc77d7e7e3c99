.page {
  isolation: isolate;
  display: grid;
  grid-template-rows: auto minmax(0, 1fr);
  height: 100dvh;
  min-height: 36rem;
  overflow: clip;
  color: var(--sumi);
}

.masthead {
  display: flex;
  flex-wrap: wrap;
  align-items: center;
  gap: .5rem 1.5rem;
  padding: .8rem 1.5rem;
}

.masthead h1 { margin: 0; font-size: 1.7rem; transition: color 1.2s; }

.game {
  display: grid;
  height: 100%;
  grid-template: "stage journal" minmax(0, 1fr) "tray journal" 8.5rem / minmax(0, 1fr) 22rem;
  gap: 0 1.25rem;
  padding: 0 1.5rem 1rem;
}

.stage { grid-area: stage; }
.tray { grid-area: tray; }

.masthead [role="tablist"] { gap: .15rem; padding: .2rem; border: 0; border-radius: 2rem; background: var(--washi); box-shadow: var(--lift); }
.masthead [role="tab"] { margin: 0; padding: .3rem 1rem; border: 0; border-radius: 2rem; box-shadow: none; color: var(--sumi); font-weight: 600; }
.masthead [role="tab"][aria-selected="true"] { background: var(--sumi); color: var(--washi); }

.round { flex: none; border: 0; border-radius: 2rem; background: var(--washi); box-shadow: var(--lift); color: var(--sumi); }
