@import "stet/look";
@import "./styles/paint.css";
@import "./styles/backdrop.css";

@palette { color: #b8402a; gray: warm }

.page { height: 100dvh; }
.board { width: 100%; height: 100%; }
