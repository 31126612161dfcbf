# Reviews

## 2027-01-08, at 2c20889

**No bug was found.** Dogs go by their initials below, and "F/C" calls Fig over Coco.

### What was tried

All of it was on the built page, in Chromium. No other browser, real phone or screen reader was tried.

- **The rules, against a model written for this review,** with a different method of judging a braid. It played 98 random rounds on all four walks, some 2,500 steps of peeks, sniffs, calls, undos, drops and reloads, spread over two tabs. Both tabs always agreed with it on the views, captions, seating, number of crossings in the park, verdict, lesson and bones. Every drop that a sniff advised won. It also agreed on the count, and on how many braids fit, after each of 910 peeks on 80 tangles.
- **Doing things twice or at once:** double clicks, a held Enter, keys behind a question, two fingers, and Back after another tab had won. Also a drop, an undo, the help or another tangle in the middle of a drag.
- **Edges:** odd links and the largest number, and windows from 320 to 1,280 wide. After 1,000 calls, a call or an Undo takes about 3.5 seconds, and the verdict 6. With 3,000 saved rounds, a visit or a move takes under a second.

### For the owner to decide

These were all seen, and the likeliest to hurt come first. README.md's limits already name 2 to 6, in whole or in part.

1. **A diary that can't be read is set aside without a word.** Win a round, cut the last five characters off `diary` in the browser's storage, and reload. The page shows "0 bones" and no rounds, with no message. The next move keeps the old text under `diary.unread`, which the page never offers back. Ordinary play never spoiled a diary.
2. **Every sign can be good, and the drop still lose.** On Stroll No. 1, peek at ABD CDE ACF and call F/C A/D A/B E/C D/C B/C C/B. It says "Only one braid fits your peeks", and all three views say "Hangs straight". The hedge drops without asking, on "Still tangled!". Only the help says that seven calls are too many for the promise.
3. **Full storage warns once.** At 1280 by 800 the notice covers most of "Drop the hedge". After "Dismiss", further moves aren't saved and nothing says so. A reload then undoes a miss: the hedge is back up on a tangle that the player has seen, with three bones to be had.
4. **A tab that's running an older version rewrites rounds that it isn't showing.** These were tried with the old builds, on Stroll No. 1.
   - From before sniffs (7be805e): win with three peeks and four sniffs, for one bone, and then peek on No. 9 in the old tab. No. 1 now says "You earned 3 bones". The total is 3 while that round shows, and 1 on any other.
   - From before Undo after a miss (9d95570): miss with the seven calls in 2, and Undo once. An old tab on that round shows "Good dogs!", while the new one is "Still tangled!". If the old tab saves a move in any round, the lesson changes.
5. **Two saves at the same moment lose one, with no warning.** With two tabs on different tangles, scripted to call in the same millisecond, 18 calls were lost in 20 tries. One person could hardly do that by hand.
6. **A repeated tangle pays again.** The same five calls win Stroll No. 13 and No. 23, for three bones each, with no peeks.
7. **A second tab can undo while the hedge is falling in the first.** It skips the fall, so Ctrl+Z works there at once, and the first tab jumps to "Still tangled!" with one call fewer. README.md says that nothing can be undone while the hedge is coming down, which holds only within a tab.
