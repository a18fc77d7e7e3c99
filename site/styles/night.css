.night .board { --dusk: 60%; }
.night :is(.lit, .window, .paper) { --dusk: 0%; }
.night .traveler.disappointed { --dusk: 25%; }
.night .masthead h1 { color: #fff3c9; }

/* Only the ground fades, since fading every shape on a full map costs too many frames. */
.grass, .water { transition: fill .8s; }

.night .backdrop { --mist: #2c3570; background-color: #10153d; }
.night .sun { opacity: 0; translate: 0 160px; }
.night .moon { opacity: 1; translate: 0 0; }
.night .stars { opacity: .85; }
.night .peak { fill: #303b78; }
.night .snow { fill: #9aa6d6; }
.night .ridge.far { fill: #27326b; }
.night .ridge.middle { fill: #1c2858; }
.night .ridge.near { fill: #131d45; }
.night .cloud { stroke: #5a66a8; opacity: .35; }

.glow { fill: url(#glow); stroke: none; }
.firefly { fill: #f1ffa8; stroke: #e3ff7040; stroke-width: 7; }
.mirrored { scale: -1 1; }
