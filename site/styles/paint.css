/* Each shape names a paint, which is mixed with as much of the night as --dusk says. */
.painted {
  --ink: #3a2a24;
  stroke-width: 2;
  stroke-linecap: round;
  stroke-linejoin: round;
}

:where(.painted) :where(path, rect, circle, ellipse) {
  fill: color-mix(in srgb, var(--paint, transparent), #0d1f66 var(--dusk, 0%));
  stroke: color-mix(in srgb, var(--ink), #0d1f66 var(--dusk, 0%));
}

.plaster { --paint: #fbf1dc; }
.timber { --paint: #7d5236; }
.straw { --paint: #d9a553; }
.window { --paint: #ffe9ad; }
.iron { --paint: #3f8a8a; }
.brass { --paint: #efbf4d; }
.stone { --paint: #bdbab0; }
.slate { --paint: #5677b0; }
.spring { --paint: #74c6ee; }
.vermilion { --paint: #ec6a34; }
.crimson { --paint: #cf3640; }
.lacquer { --paint: #33282c; }
.paper { --paint: #ffdf70; }
.fur { --paint: #b07c4c; }
.dark-fur { --paint: #543626; }
.cream { --paint: #fbe9c6; }
.skin { --paint: #f8d5ae; }
.pilgrim .robe { --paint: #fffaf0; }
.peddler .robe { --paint: #4a69ad; }
.minstrel .robe { --paint: #e8719a; }
.poet .robe { --paint: #8659ab; }
.fisher .robe { --paint: #2f9590; }
.eye { --paint: #fff; }
.leaf { --paint: #6cc04a; }
.cedar { --paint: #3e7a58; --ink: #2c4d3a; }
.maple { --paint: #e98a4a; --ink: #7c3f26; }
.water { --paint: #7cc3d9; }
.falls { --paint: #5ba6c6; }
.cliff { --paint: #a58a6c; }
.cliff-shade { --paint: #866d58; }
.turf { --paint: #7fa354; }
.grass { --paint: #b3cf7a; --ink: #98b963; }
.grass.shade-1 { --paint: #bcd482; }
.grass.shade-2 { --paint: #aac974; }

.bare { stroke: none; }
.line { fill: none; }
.thin { stroke-width: 1.3; }
.faint { opacity: .4; }
.shadow { fill: #23301e; stroke: none; opacity: .17; }
.handle { stroke-width: 4.5; }
.studs { --ink: #8cc7bf; stroke-width: 3; stroke-dasharray: 0 6; }
.rail-edge { stroke-width: 7.5; }
.rail { --ink: #ec6a34; stroke-width: 3.8; }
.band { --ink: #543626; stroke-width: 3.5; }
.smiling-eyes { --ink: #fff; }
.pupils { stroke-width: 3.6; }
.aura { fill: #ffe27a; fill-opacity: .75; stroke: #fffaf0; stroke-width: 4; stroke-dasharray: 0 9.8; }
.tuft { --ink: #7fa354; }
.daisies { --ink: #fffaf0; stroke-width: 4.5; }
.crack { --ink: #6d5746; opacity: .6; }
.wave, .falling, .steam { --ink: #f2fbff; }
.steam { fill: none; stroke-width: 3; }
.falling { stroke-width: 3; stroke-dasharray: 14 18; opacity: .8; }

.painted stop { stop-color: color-mix(in srgb, var(--paint), #0d1f66 var(--dusk, 0%)); }
.left-face { fill: url(#cliff); }
.right-face { fill: url(#cliff-shade); }
.falls-face { fill: url(#falls); }
