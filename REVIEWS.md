# Reviews

## 2027-01-09, of 5dee908

One small bug, in the layout. I found no wrong vote, ripple or score.

**Tried,** in Chromium, by mouse, touch and keys:

- Nine whole festivals, each carried over and built on until it was full, with Undo and reloads along the way. After each of about 400 tiles, every plot, the joy and the forecast's joy agreed with a model written for this review, and so did the festival's applause, gifts and score. The joy label covered no bubble.
- Double clicks and taps on Greet the morning, Keep building and Replace it, a held Enter, and an open dialog as night falls.
- A second tab, a frozen tab, coming back by Back, full storage, and a carried village's save cut short or garbled.
- Odd valley numbers, a free build of 500 nights, the fit of each tale at both phone sizes, and the fox in valleys 1 to 1500.

### Bug

**1. In every tale, the hand and Undo are off the screen of an upright phone.**

- Input: open the page with no save, on a touch screen of 375 by 667. Then open each of the other tales.
- Right: the whole map, the hand and Undo fit without scrolling. README.md says so under "The screen", and makes no exception for the tales. They do fit at the festival, in free build, and at 844 by 390.
- Seen: in tale 1 the hand starts 684 pixels down and Undo at 709, on a screen of 667. "Tap a plot to see what would happen, and again to place" is lower still, so a newcomer's first screen shows no tile, and doesn't say how to place one. In the other tales the hand starts at 664 to 705, and in tales 2 and 6 the map's last row is cut too. After winning tale 1 and pressing Next tale, the page stays scrolled down, with tale 2's title and story above the top.

### For the owner to decide

I saw each of these. README.md allows them, or doesn't say.

1. **One key can discard a finished festival before it's carried over.** As the fifth night falls, the focus moves from the map to Next valley. Place the last tile with Enter, and press Enter again once night has fallen: the next valley opens with no question, and Undo is disabled. Space does the same, even after a reload. The best score is kept, but the village can't be built on any more. README.md says that a finished festival goes without asking, which cost less before there was Keep building.
2. **A wrong digit in a save can cost most of a village, with no warning.** In site/src/rules/saves/carried-village.json, change `["tanuki",10]` to `["tanuki",18]`, a plot that's taken. That move is skipped, and so are most of those after it, which leaves 13 pieces of 30. The page says nothing, and keeps no `teakettle-village.unread`. A wrong letter in the same move brings the warning.
3. **The fox lets a guest pass by when her footbridge has nowhere to go.** README.md says that she seats each guest when she has one tile left. On day 5 in valley 129 she holds a house and a footbridge, and the stream is full. She places the house, and night falls with the guest waiting and 13 meadows free. She scores 493, and would score 525 by seating it first. Of the first 1500 valleys, she also misses one in 155, 207, 515, 635, 1143 and 1250.
4. **The release before Keep building drops a carried village.** Open carried-village.json in a289841, as after a rollback. The page warns of damage and shows tale 1, and its next save has no free build. The old text is kept under `teakettle-village.unread`, but the page has no way to bring it back.
5. **Two tabs can lose a move.** Two tabs that placed a tile at the same millisecond lost one in 10 tries of 10, as README.md warns. Also, Next valley replaces a village from another tab that this one hasn't heard of yet, where Another valley does nothing. I could only get that by writing the save behind the page's back, since real tabs always heard in time.
