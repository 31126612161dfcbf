# Leashes Behind the Hedge

This is a puzzle for people who love knots. Six dogs have braided their leashes behind a hedge, and you can only see the braid three leashes at a time. You piece it together from those views, call the dogs past one another to undo it, and drop the hedge to see if you were right.

## Run it

The game is a web page with no server. It's written in Stet, and needs Node 22.15 or later to run from here.

    stet run --watch     # serves the page at http://127.0.0.1:8080
    stet test            # runs the tests, some of which need Chromium
    stet test --scripts  # also kills a real Chromium, and needs Python 3
    stet prove           # proves the claims
    stet release         # writes the site to site/dist

## Play a round

Your first visit opens Stroll No. 1, which hides five crossings.

1. **Peek.** Pick Alfie, Biscuit and Dot, and press Peek. Your notebook gets a *view* of their leashes, pulled tight as if the others had vanished. From the top, it shows Alfie over Biscuit and then Alfie over Dot.
2. Peek at Coco, Dot and Enzo, which shows Dot over Coco and then Enzo over Coco. Peek at Alfie, Coco and Fig, which shows Fig over Coco. The notebook now says "5 of 5 crossings found" and "Only one braid fits your peeks".
3. **Call.** To call a dog over its neighbor, drag it or press its arrow. Call Fig over Coco, Alfie over Dot, Alfie over Biscuit, Enzo over Coco, and Dot over Coco. All three views now say "Hangs straight".
4. **Drop the hedge.** The leashes pull free, and the page says "Good dogs!" and "You earned 3 bones".

## The rules

Any calls that really untangle the leashes win. You get a bone for untangling them, a second for doing it before the hedge drops with fewer than four sniffs, and a third for doing that with no more peeks and sniffs than par. Nothing gives back a peek or a sniff, puts the hedge back up, or changes a round that's won.

The four walks have 5, 8, 11 and 14 crossings, and a par of 4, 6, 8 and 10, which was chosen by feel. A tangle's number means the same to everyone, so you can send its address to a friend.

### The notebook

Your views tick off what your calls undo, unless you turn off "Tick off my calls". A view *hangs straight* when no crossing is left in it, once the pairs that cancel are lifted. It *slides straight* when some are left, but its three leashes could be worked straight if the others vanished. Any other view counts the crossings that you've undone and added.

The count of crossings found goes, for each two leashes, by the one peek that shows most of theirs. Once it's full, the notebook says whether only one braid fits your peeks, or more than one. A braid fits if it has as many crossings as the tangle and draws the same views, even if it would never be dealt. It's a different braid if undoing it doesn't undo the tangle.

### Sniffs

While the hedge is up, Sniff or the S key gives the first of these hints that applies. Trios of dogs go alphabetically.

1. If the count isn't full, peek at the first unseen trio that raises it most.
2. If more than one braid fits, peek at the first unseen trio that leaves the fewest.
3. If your calls already win, drop the hedge.
4. If they're *on the way*, make the next call of such a way, the leftmost if there are several. They're on the way if further calls can leave all your views hanging straight, with no more calls in all than the tangle has crossings. Two calls already made that cancel don't count, even with other dogs' calls between them.
5. Otherwise undo as few calls as it takes for 3 or 4 to apply.

A sniff never plays for you, and you can't sniff again while its advice shows. Advice to peek picks its three dogs, and stays until you peek at any new trio. Other advice leaves your picks alone, counts down as you undo the calls that it names, and then marks the arrow for its call. Any other undo, a call or a new peek clears it. Dropping the hedge clears both kinds.

### Undoing, and the three questions

Undo or Ctrl+Z takes back the last call. Undo all goes straight back to the deal, even past calls that would have won.

The page asks first before a fourth sniff, a drop with fewer calls than crossings, and an Undo all of four calls or more. A yes to a sniff or a drop does nothing if another tab has meanwhile made any move in the round. A yes to Undo all does nothing only if the calls are now different or the hedge has dropped.

### After a miss

If the leashes are still tangled, you can finish in the open for one bone, with no more peeks or sniffs. Calls and undos wait until the verdict shows. Then you can undo any call, even one from before the drop. An Undo that leaves the leashes untangled wins, as a call would.

A free lesson names and draws the first view, alphabetically, that neither hung nor slid straight at the drop, preferring those that you'd peeked at. It's ticked off by the calls at the drop, even if they've been undone since or the notebook's ticks are off, and it stays until you win. "See why" scrolls to the verdict and the lesson. If they don't fit the window, it shows "Still tangled!" and the lesson's sentence, and if even those don't, the sentence.

On a phone, the page scrolls to keep the dogs, their arrows and the row under them in sight as the hedge falls, and again after a miss. If you've scrolled that row out of sight during the fall, you're left where you are, and on a win "Next tangle" doesn't take the focus.

From a miss's verdict until the win, the park's description for a screen reader names the crossings that are left, from the rail down. At other times it gives only the dogs' order.

### Saving

Every move is saved in a *diary* in the browser, where it outlasts a crash. A round comes back as you left it, with its advice, though not with the dogs that you'd picked. A visit with no tangle in its address opens the round that you last made a move in, or if that's won, the next that isn't.

Two tabs on one tangle play the same round. If a tab has missed a move, its own next move is dropped, and it catches up.

If a move can't be saved, as when storage is full, you can play on, and the park says "Your moves aren't being saved" until nothing is unsaved. Once there's room, the tab's next move saves them all, on any tangle. What other tabs have saved always stands, so unsaved moves are dropped from a round that another tab has played on in. "Tick off my calls" isn't a move, so if it can't be saved, it gets a notice that you can dismiss.

## Limits

- **It has been tried only in Chromium,** and Stet's pages are experimental.
- **Straight views promise nothing after more calls than crossings,** even if only one braid fits.
- **A tangle may come round again** under another number, and earns its bones again. Stroll No. 23 is No. 13, for one.
- **The hedge's fall can be skipped.** Reload, use another tab, or press "Tangle after" and then "Tangle before" while it's coming down. The verdict then shows at once, so Undo works at once too.
- **A wide, short window can cut off the top of the prize,** as one of 932 by 430 does.
- **A diary that can't be read is set aside with no message.** The page shows "0 bones" and a new round. The text stays where it was until a move can be saved, and is then kept as `diary.unread`, which the page never offers back.
- **Two saves at the same moment may lose one,** since browsers have no lock on their storage.
- **Unsaved moves last only as long as their tab.** A reload loses them, which can give back a sniff or put the hedge back up.
- **A browser that's killed may lose its last two seconds of moves.** Earlier ones come back a moment after the page opens, and a move that's made within that moment may be lost, or displace them. They come from a second copy that the browser keeps, and the page isn't told if there was no room for that.
- **A tab left open on an early release of the game isn't kept in step,** and neither tab says so. Early releases kept a separate diary, whose last minute a crash can take. The page reads it only for rounds that its own diary lacks, and a new visit goes by its own first. The old tab sees no newer moves, so it can show a fallen hedge as still up.
- **The earliest releases spoil that separate diary when they save.** One that has no sniffs drops them from every round. One that can't undo after a miss forgets the calls at a drop if any were undone, so the lesson goes by none. It also ends such a round at its first call that would win, for one bone.

## What's proved

The proofs hold for every input. They're about the code in site/src/rules, and not the page that uses it.

- **A view is true.** It has its three leashes' crossings with each other, in order and with the same leash on top, less exactly those that cancel. A dog that's called goes on top, and lands where it was sent.
- **Calls win exactly when they untangle the leashes,** which means that the three standard braid moves in moves.stet can work them straight. As a check on that definition, a win leaves the dogs in the rail's order, turning over any one crossing of a win loses, and going back the way you came always wins.
- **A tangle is fair.** The generator weaves again until its checks pass. The result has its walk's number of crossings and can't be worked straight as it is. No crossing in it immediately undoes another, even where other leashes cross in between. Its twenty views show every crossing, and undoing any braid with the same views and no more crossings wins.
- **The notebook tells the truth.** Its ticks and its line on how many braids fit follow the rules above. Its count is never too high, and is full exactly when your peeks miss no crossing.
- **A promised win is real.** You win if only one braid fits, all your views hang straight, and you've made no more calls than the tangle has crossings. Other calls may win too. Any that win leave every view hanging or sliding straight.
- **Doing just what the sniffs say wins,** whatever you've done before with the hedge up. There's always advice, and at most 36 sniffs come before the one that says to drop the hedge. The advice is to peek at an unseen trio exactly when hint 1 or 2 applies, no trio raises the count more than hint 1's, and hints 3 to 5 are as given.
- **A round keeps honest score.** Peeks, sniffs, calls, undos, the drop and the bones follow the rules above, as does how long advice stays. A new peek or a sniff counts once, new advice takes a sniff, and the calls at the drop are remembered.
- **The lesson names a view that wasn't straight.** It's one of your peeks if any of those would do, and there's none only if all twenty hung or slid straight.
- **In memory, a tab keeps its unsaved moves** unless their round has been saved differently since it last looked. What it saves has those moves, and every other saved round unchanged.

## What's only tested

- **The page** is only tested. That includes giving a round its own tangle and par, passing the rules the right values, and all that it shows, asks, scrolls or makes wait.
- **Storage** is only tested: that a round comes back the same, even from an early release, that a tab looks before each save, that it warns until one succeeds, and that saves outlast a crash.
- **The generator** is only tested to finish, to tie in all six dogs, and to reject a view that could be tugged tighter. So is that a number's tangle never changes, which links and saved rounds rely on. It isn't proved that par is enough peeks.
- **A sniff** is only tested for which trio hint 2 picks, how ties go, that slack.stet rightly defines two calls that cancel, and that a round gives this very advice and not some other that also wins.
- **The lesson** is only tested to be the first such view, and to go by the calls at the drop.

The tests compare answers with the slow methods in pencil.tests, and read the braids back from the SVG. Speed is only measured, on a desktop machine, where the slowest sniff found took 0.3 seconds, and a move with 3,000 saved rounds takes 0.03.

## The code

| In site/src | What it has |
|-|-|
| rules/ | The rules, and all the claims |
| rules/tangle, fairness | The generator and its check |
| rules/found, progress, fitting | What the notebook says |
| rules/search, misleading, ways | The searches behind that check, what fits and a sniff's advice |
| rules/game, diary, ledger | A round, its saved form, and what one tab knows |
| rules/proofs/ | The longer proofs, which the page never runs |
| round.stet | The round that's being played |
| visit.stet, address.stet | Where a visit begins, news from other tabs, crash recovery and the address |
| saving.stet | Reading and writing storage |
| stage.stet, sight.stet | The animation, and the scrolling and focus that follow it |
| drawing/ | The braids, the dogs, the hedge and the park |
| The other .stet files | The views, starting from app.stet |
| player.tests, samples.tests, planting.tests | The steps, rounds and access to storage that page tests share |

The page uses Stet's look, icons, dialog, tooltips and shortcuts, and the drag helper from extra/sortable. It leaves four parts that might have fit. `Sortable` reorders a list and reports only the drop, but a dog has to pull its leash along in an SVG. extra/undo keeps whole copies, which would take peeks back along with calls. The walks aren't tabs, since they have no panel of their own. A toast would suit neither a sniff's advice, which has to count down, outlast a reload and stay by its controls, nor the warning of unsaved moves, which mustn't cover a button or be dismissed.
