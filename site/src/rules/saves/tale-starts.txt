tea
-     -     ^     .     .     .     ~     -
   -     ^     .     .     .     ~     l     -
-     .     H     .     H     ^     B     .
   -     .     .     .     .     ~     ^     -
-     -     .     .     ^     ~     -     -
tanuki

halves
-     -     ^     H     .     ~     ^     -
   -     .     .     .     ~     .     .     -
-     H     .     H     ~     .     H     .
   -     .     .     .     ~     .     ^     -
-     -     ^     .     .     ~     -     -
tanuki

vote
-     -     ^     .     ~     .     ^     -
   -     .     .     .     ~     .     .     -
-     ^     H     kb    H     ~     .     .
   -     W     .     .     ~     .     ^     -
-     -     .     ^     .     ~     -     -
house

real_thing
-     -     .     .     ^     ~     -     -
   -     ^     .     .     .     ~     ^     -
-     .     k     H     .     .     ~     .
   -     .     H     .     .     ~     .     -
-     -     .     .     ^     ~     -     -
kettle

relay
-     -     ^     .     .     ~     ^     -
   -     .     .     .     t     ~     .     -
-     .     t     t     t     .     ~     .
   -     .     .     .     .     ~     ^     -
-     -     ^     .     .     ~     -     -
shrine

muddle
-     -     ^     .     .     ~     ^     -
   -     .     .     .     ~     .     .     -
-     ^     .     .     ~     .     .     .
   -     .     K     .     ~     .     ^     -
-     -     ^     .     .     ~     -     -
tanuki house bridge

uproar
-     -     ^     t     .     ~     .     -
   -     t     .     t     ~     t     ^     -
-     .     t     .     t     ~     .     ^
   -     ^     .     t     ~     t     .     -
-     -     .     t     .     ~     ^     -
tanuki shrine

feast
-     -     ^     H     .     ~     ^     -
   -     H     .     .     ~     H     ^     -
-     ^     .     S     .     ~     .     ^
   -     H     .     H     ~     .     ^     -
-     -     ^     ^     ^     ~     -     -
tanuki tanuki tanuki well
