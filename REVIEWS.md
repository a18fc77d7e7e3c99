# Reviews

## 2027-01-09, of 5dee908

One small bug, in the layout. I found no wrong vote, ripple or score.

**Tried,** in Chromium, by mouse, touch and keys:

- Nine whole festivals, each carried over and built on until it was full, with Undo and reloads along the way. After each of about 400 tiles, every plot, the joy and the forecast's joy agreed with a model written for this review, and so did the festival's applause, gifts and score. The joy label covered no bubble.
- Double clicks and taps on Greet the morning, Keep building and Replace it, a held Enter, and an open dialog as night falls.
- A second tab, a frozen tab, coming back by Back, full storage, and a carried village's save cut short or garbled.
- Odd valley numbers, a free build of 500 nights, the fit of each tale at both phone sizes, and the fox in valleys 1 to 1500.

### Bug

**1. In every tale, the hand and Undo are off the screen of an upright phone.**

- Input: open the page with no save, on a touch screen of 375 by 667. Then open each of the other tales.
- Right: the whole map, the hand and Undo fit without scrolling. README.md says so under "The screen", and makes no exception for the tales. They do fit at the festival, in free build, and at 844 by 390.
- Seen: in tale 1 the hand starts 684 pixels down and Undo at 709, on a screen of 667. "Tap a plot to see what would happen, and again to place" is lower still, so a newcomer's first screen shows no tile, and doesn't say how to place one. In the other tales the hand starts at 664 to 705, and in tales 2 and 6 the map's last row is cut too. After winning tale 1 and pressing Next tale, the page stays scrolled down, with tale 2's title and story above the top.

### For the owner to decide

I saw each of these. README.md allows them, or doesn't say.

1. **One key can discard a finished festival before it's carried over.** As the fifth night falls, the focus moves from the map to Next valley. Place the last tile with Enter, and press Enter again once night has fallen: the next valley opens with no question, and Undo is disabled. Space does the same, even after a reload. The best score is kept, but the village can't be built on any more. README.md says that a finished festival goes without asking, which cost less before there was Keep building.
2. **A wrong digit in a save can cost most of a village, with no warning.** In site/src/rules/saves/carried-village.json, change `["tanuki",10]` to `["tanuki",18]`, a plot that's taken. That move is skipped, and so are most of those after it, which leaves 13 pieces of 30. The page says nothing, and keeps no `teakettle-village.unread`. A wrong letter in the same move brings the warning.
3. **The fox lets a guest pass by when her footbridge has nowhere to go.** README.md says that she seats each guest when she has one tile left. On day 5 in valley 129 she holds a house and a footbridge, and the stream is full. She places the house, and night falls with the guest waiting and 13 meadows free. She scores 493, and would score 525 by seating it first. Of the first 1500 valleys, she also misses one in 155, 207, 515, 635, 1143 and 1250.
4. **The release before Keep building drops a carried village.** Open carried-village.json in a289841, as after a rollback. The page warns of damage and shows tale 1, and its next save has no free build. The old text is kept under `teakettle-village.unread`, but the page has no way to bring it back.
5. **Two tabs can lose a move.** Two tabs that placed a tile at the same millisecond lost one in 10 tries of 10, as README.md warns. Also, Next valley replaces a village from another tab that this one hasn't heard of yet, where Another valley does nothing. I could only get that by writing the save behind the page's back, since real tabs always heard in time.

## 2027-01-09, of 352939b

A second look, where the review above didn't. Two small bugs, one in opening a damaged save and one in placing with a stylus. The findings above are still open, since the code hasn't changed.

**Tried,** in Chromium, or by calling the rules directly:

- About 2000 random clicks, taps and keys, without waiting for ripples. At each of 81 stops, the page showed the same game before and after a reload.
- Ten kinds of one-character damage at every place in three-games.json. None cost more than one part of the save.
- Every way to play tales 1 to 7, against their hints, and the maps of 20,000 valleys from 1501 to about 980000.
- Shortcuts behind each dialog, the tabs by arrow keys, and double presses on Undo, Next tale, Try again and Next valley.
- Nine screens of the game at 17 sizes from 320 by 568 up, dark mode, forced colors, blocked storage, and a processor slowed six times.

### Bugs

**1. After one kind of damage, Tales opens the wrong tale, and later drops the one being played.**

- Input: in site/src/rules/saves/three-games.json, change `"current"` to `"currenx"`, store that under `teakettle-village`, and open the page. Open tale 8, and place tanuki at C3 and C5. Press Festival, and then Tales.
- Right: the page opens on tale 7. README.md says that when the open game is dropped, "Tales is shown, with the tale that you'd left there", and it does so for `"setux"` in place of the first `"setup"`. After Festival and Tales, tale 8 has its two tanuki, since "you come back to each as you left it".
- Seen: it warns of damage, and opens tale 1. After Festival and Tales it shows tale 7, and the game of tale 8 is gone from the save, with no warning. Changing or dropping any letter of that name leaves two tales in the same way. README.md gives only a save that's edited by hand as a way to have two games for one way to play.

**2. A stylus places the tile on its first tap.**

- Input: open the page with no save, on a touch screen of 768 by 1024, and tap D3 once with a pen that doesn't hover. I used Chromium's emulated pen, not a real one.
- Right: the forecast is shown and nothing is placed, as with a finger. The page says "Tap a plot to see what would happen, and again to place", and README.md says the same of a touch screen.
- Seen: the tanuki is placed at once, and tale 1 ends in "Not quite." At the festival the first tap places too, so there's no chance to read a forecast. Undo takes the tile back.

### For the owner to decide

I saw each of these. README.md allows them, or doesn't say. The moves are those of TICKET.md's cases.

1. **Two more ways to lose a finished festival before it's carried over,** beside the first one above. Another valley asks nothing while the last tile's ripple plays, though the panel still says "Day 5 of 5" and Keep building hasn't been offered. And clicking the Festival tab puts the focus on Next valley, so a Space that's meant to scroll discards the village.
2. **In a small window, the foretold applause is off the screen.** Only the journal gives it. On day 3 of valley 12, point a tanuki at B3: "+13 joy, +10 applause" starts 578 pixels down at 1093 by 530, which is about what a small laptop has at 125%, and 1253 down at 800 by 900. Moving the mouse to the journal to scroll it ends the forecast.
3. **On a small phone on its side, the panel is a sliver.** At 667 by 375 it's 64 pixels high on night 1 of valley 12, and 71 in an empty free build. With 44 pixels lost to a browser's bar, it's 20 and 27, so the score and Call the night have to be scrolled to through a slit of one line. README.md promises a fit only at 844 by 390.
4. **A foretold disguise keeps the old one's bubble.** In the village of case 2, point a kettle at H4. G3 is drawn as a well that wishes for a lantern, though a well needs nothing. README.md hides the bubble only for a foretold hybrid.
