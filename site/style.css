@import "stet/look";
@import "./styles/paint.css";
@import "./styles/backdrop.css";
@import "./styles/layout.css";
@import "./styles/masthead.css";
@import "./styles/board.css";
@import "./styles/tray.css";
@import "./styles/journal.css";
/* A tale and a banner are kinds of note, so these two come after the journal's. */
@import "./styles/tale.css";
@import "./styles/banner.css";
@import "./styles/scroll.css";
@import "./styles/night.css";
@import "./styles/motion.css";

@palette { color: #b8402a; gray: warm }

:root {
  --radius: 10px;
  --font-heading: "Iowan Old Style", "Palatino Linotype", Palatino, Georgia, "Liberation Serif", serif;
  --washi: #fffaf0;
  --sumi: #3a2a24;
  --faded: #75604f;
  --rule: #e6d5b8;
  --gold: #f2b632;
  --lift: 0 1px 2px #3a2a2426, 0 8px 24px #3a2a2426;
}

.portrait { flex: none; overflow: visible; }

h1, h2, h3 { font-family: var(--font-heading); letter-spacing: 0; }
