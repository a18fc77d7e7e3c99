/* Nothing here is needed to play, so all of it is left out for anyone who asks for less motion. */
@media (prefers-reduced-motion: no-preference) {
  .entrance { animation: enter .45s cubic-bezier(.3, 1.6, .5, 1); }
  .smoke { animation: puff .6s ease-out; transform-origin: 0 -26px; }
  .ring { animation: spread 1.8s ease-out; }
  .gain { animation: rise 1.6s ease-out both; }
  .board .tail { animation: wag 1.3s ease-in-out infinite alternate; }
  .board .hybrid { animation: teeter 1.7s ease-in-out infinite alternate; }
  .board .eyes { animation: blink 5s infinite; }
  .board .steam { animation: steam 2.4s ease-out infinite; }
  .dancer { animation: dance .6s var(--beat) ease-in-out infinite alternate; }
  .fan-arm { animation: wag .3s var(--beat) ease-in-out infinite alternate; transform-origin: -14px -26px; }
  .drum-arm { animation: drum .3s var(--beat) ease-in infinite alternate; transform-origin: 18px -27px; }
  .firefly { animation: wander 4s var(--beat) ease-in-out infinite alternate; }
  .falling { animation: fall 1s linear infinite; }
  .wave { animation: bob 2.6s ease-in-out infinite alternate; }
}

@keyframes enter { from { scale: .5 .2; } }
@keyframes puff { from { opacity: 1; scale: .8; } 35% { opacity: .95; } to { opacity: 0; scale: 1.6; } }
@keyframes spread { from { opacity: .9; scale: .08; } }
@keyframes rise { 75% { opacity: 1; } to { opacity: 0; translate: 0 -26px; } }
@keyframes wag { from { rotate: -8deg; } to { rotate: 14deg; } }
@keyframes teeter { from { rotate: -3deg; } to { rotate: 3deg; } }
@keyframes blink { 95%, to { scale: 1 1; } 97.5% { scale: 1 .1; } }
@keyframes steam { from { opacity: 0; translate: 0 5px; } 40% { opacity: 1; } to { opacity: 0; translate: -2px -7px; } }
@keyframes fall { to { stroke-dashoffset: -32; } }
@keyframes bob { from { translate: -3px 0; } to { translate: 3px 2px; } }
@keyframes dance { from { rotate: -11deg; translate: -7px 0; } 50% { translate: 0 -11px; } to { rotate: 11deg; translate: 7px 0; } }
@keyframes drum { from { rotate: -70deg; } }
@keyframes wander { from { opacity: .1; } 50% { opacity: 1; translate: 14px -8px; } to { opacity: .3; translate: 6px -26px; } }
