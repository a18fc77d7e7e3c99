.backdrop {
  --mist: #fdf0da;
  position: fixed;
  inset: 0;
  z-index: -1;
  width: 100%;
  height: 100%;
  background: #f6d9b4 linear-gradient(#fff0, #fff2 45%);
  transition: background-color 1.2s;
}

.backdrop * { transition: fill 1.2s, stroke 1.2s, stop-color 1.2s, opacity 1.2s, translate 1.6s; }
.mist-stop { stop-color: var(--mist); }
.sun { fill: #ee7b55; }
.moon { fill: #fff3c9; opacity: 0; translate: 0 160px; }
.halo { opacity: .12; }
.stars { fill: #fff; opacity: 0; }
.peak { fill: #9db0c9; }
.snow { fill: #fffaf0; }
.ridge.far { fill: #9dbabb; }
.ridge.middle { fill: #7fa8a0; }
.ridge.near { fill: #5f9082; }
.cloud { fill: none; stroke: #fffaf0; stroke-width: 26; stroke-linecap: round; opacity: .7; }
