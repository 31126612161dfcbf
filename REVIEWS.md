# Reviews

## 2027-01-08, at 2c20889

**No bug was found.** Dogs go by their initials below, and "F/C" calls Fig over Coco.

### What was tried

All of it was on the built page, in Chromium. No other browser, real phone or screen reader was tried.

- **The rules, against a model written for this review,** with a different method of judging a braid. It played 98 random rounds on all four walks, some 2,500 steps of peeks, sniffs, calls, undos, drops and reloads, spread over two tabs. Both tabs always agreed with it on the views, captions, seating, number of crossings in the park, verdict, lesson and bones. Every drop that a sniff advised won. It also agreed on the count, and on how many braids fit, after each of 910 peeks on 80 tangles.
- **Doing things twice or at once:** double clicks, a held Enter, keys behind a question, two fingers, and Back after another tab had won. Also a drop, an undo, the help or another tangle in the middle of a drag.
- **Edges:** odd links and the largest number, and windows from 320 to 1,280 wide. After 1,000 calls, a call or an Undo takes about 3.5 seconds, and the verdict 6. With 3,000 saved rounds, a visit or a move takes under a second.

### For the owner to decide

These were all seen, and the likeliest to hurt come first. README.md's limits already name 2 to 6, in whole or in part.

1. **A diary that can't be read is set aside without a word.** Win a round, cut the last five characters off `diary` in the browser's storage, and reload. The page shows "0 bones" and no rounds, with no message. The next move keeps the old text under `diary.unread`, which the page never offers back. Ordinary play never spoiled a diary.
2. **Every sign can be good, and the drop still lose.** On Stroll No. 1, peek at ABD CDE ACF and call F/C A/D A/B E/C D/C B/C C/B. It says "Only one braid fits your peeks", and all three views say "Hangs straight". The hedge drops without asking, on "Still tangled!". Only the help says that seven calls are too many for the promise.
3. **Full storage warns once.** At 1280 by 800 the notice covers most of "Drop the hedge". After "Dismiss", further moves aren't saved and nothing says so. A reload then undoes a miss: the hedge is back up on a tangle that the player has seen, with three bones to be had.
4. **A tab that's running an older version rewrites rounds that it isn't showing.** These were tried with the old builds, on Stroll No. 1.
   - From before sniffs (7be805e): win with three peeks and four sniffs, for one bone, and then peek on No. 9 in the old tab. No. 1 now says "You earned 3 bones". The total is 3 while that round shows, and 1 on any other.
   - From before Undo after a miss (9d95570): miss with the seven calls in 2, and Undo once. An old tab on that round shows "Good dogs!", while the new one is "Still tangled!". If the old tab saves a move in any round, the lesson changes.
5. **Two saves at the same moment lose one, with no warning.** With two tabs on different tangles, scripted to call in the same millisecond, 18 calls were lost in 20 tries. One person could hardly do that by hand.
6. **A repeated tangle pays again.** The same five calls win Stroll No. 13 and No. 23, for three bones each, with no peeks.
7. **A second tab can undo while the hedge is falling in the first.** It skips the fall, so Ctrl+Z works there at once, and the first tab jumps to "Still tangled!" with one call fewer. README.md says that nothing can be undone while the hedge is coming down, which holds only within a tab.

## 2027-01-08, at 8326826

This one looked where the review above didn't. **It found one small bug,** which loses nothing.

### The bug

**On a phone, a miss can push the dogs, "Not free yet", "See why" and Undo off the bottom of the screen.**

- **Input:** the ticket's case 6. At 390 by 800, on Squirrel! No. 3, call F/C E/A A/E C/E D/B D/A C/D D/E E/D F/E E/F D/C C/D A/B. Scroll just far enough to see "Drop the hedge", press it, and wait.
- **Right answer:** "14 calls", "Not free yet. Keep calling!", "See why", Undo and Undo all "show in full", as the case says. They take the place of the button that was just pressed.
- **What it did:** the park jumped down 345 pixels, which left that row at 1,075 to 1,135 on a screen of 800. None of the five was in sight, nor any dog or arrow. Scrolling further before the drop didn't help. They do all fit once you scroll down, which the test of this case does before it looks.
- **With peeks it can be worse.** Play case 2 up to its drop, on the same screen and scrolled the same way. "Still tangled!" is then off the top, *and* that row is off the bottom, so only the lesson tells of the miss. The ticket asked for "See why" so that the verdict wouldn't go unseen. The same happens at 412 by 915, with case 6's calls after ABD ABE CEF BCE ACE CDE. With those six peeks at 390 by 800 or 390 by 660, the row stays put.

### What was tried

The page was the built one, in Chromium, with phones emulated. No other browser, real phone or screen reader was tried.

- **A sniff's exact words and its marked arrow,** against a new model of the five rules, in 1,122 positions on 285 tangles. They always agreed, including on ties, and in the 206 positions that rule 2 decides.
- **What README.md leaves unproved of the generator.** Par is enough on each walk's first 20,000 tangles, or 5,000 for Squirrel!. With the best choice of trios, at most 3, 5, 6 and 7 peeks leave only one braid, against pars of 4, 6, 8 and 10. No view of the first 20,000 Zoomies or Squirrels can be tugged tighter, and the longest has 11 crossings.
- **Dragging with the animations running,** by mouse and by touch, before and after a miss: 1,350 random drags and undos in 27 rounds, with some drags cut short. Each made the right call or none, and the park came to rest just as a reload draws it.
- **The painted pixels.** At 988 crossings in the park, the views and the verdict, the right leash's color was on top.
- **Other setups:** the shortcut keys, Caps Lock, dark mode, forced colors, four other browser languages, blocked storage, storage cleared and put back during play, a frozen tab, double taps, and the site in a subfolder. Letter shortcuts do nothing on a Russian layout, though Ctrl+Z works. Nothing else was amiss.

### For the owner to decide

These were all seen, and the likeliest to hurt come first.

1. **After one failed save, a tab may never save again, even once there's room.** Fill the storage, peek at ABD on Stroll No. 1, press "Dismiss", and free the space. Peek on No. 2 in a second tab. Now win No. 1 in the first: it says "You earned 3 bones", with no warning, and after a reload it's "0 bones" and a new round. Nor does that tab follow the other's moves. Without the second tab, the win is saved. This goes further than 3 above.
2. **A browser that's killed forgets its last moves.** On Stroll No. 1, peek, wait seven seconds, sniff, and miss. Kill Chromium ten seconds later, and reopen it. The sniff is given back, and the hedge is up again. Quitting normally loses nothing. Stet's guide to storage says that a minute of saves can go this way, and README.md's limits don't mention it.
3. **A screen reader isn't told what's left after a miss.** The verdict says "Now that you can see what's left", but the park's label gives only the seating. The views and "What the hedge hid" do have their crossings spelled out.
4. **On a phone that's turned sideways, "See why" stops short of the lesson.** In case 6 at 844 by 390, the lesson's sentence starts 7 pixels from the bottom edge, so it takes another scroll.
5. **The tab that dropped the hedge can undo during the fall too.** Press "Tangle after" and "Tangle before" while it's coming down. The hedge is drawn falling again, and Ctrl+Z works at once. README.md names only a reload and another tab.
