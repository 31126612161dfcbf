# Leashes Behind the Hedge

Six dogs have braided their leashes behind a hedge. You can only see the braid three leashes at a time, so you have to piece it together before you can undo it.

1. **Peek.** Pick three dogs, and see their leashes pulled tight as if the others had vanished. Once you've found every crossing, the notebook says whether only one braid fits your peeks, or more than one.
2. **Call.** Drag a dog over its neighbor, or press its arrow. Your views tick off what your calls undo, unless you turn that off. A view *hangs straight* when no crossing is left in it, and *slides straight* when some are left that can be worked out. Undo all asks first if there are four calls or more.
3. **Drop the hedge,** and watch the leashes pull tight. If they're still tangled, you're shown a view that would have warned you, and you can finish in the open, where Undo still works.

You get a bone for untangling them, a second for doing it before the hedge drops with fewer than four sniffs, and a third for doing that with no more peeks and sniffs than par. The four walks have 5, 8, 11 and 14 crossings, and a par of 4, 6, 8 and 10, which was chosen by feel. A tangle's number means the same to everyone, so send its address to a friend. Rounds are saved in the browser, where they outlast a crash, and a hedge that has dropped stays down. A new visit opens the round that you last made a move in, or if that's won, the next that isn't.

Two tabs on one tangle play the same round. If a tab has missed a move, its own next move is dropped, and it catches up. If the calls change or the hedge drops while Undo all is asking, it undoes nothing. If another tab plays on in the round while "Drop the hedge already?" or "Sniff a fourth time?" is showing, the answer does nothing.

If a move can't be saved, as when the browser's storage is full, you can play on, and the park says "Your moves aren't being saved" until nothing is unsaved. Once there's room, the tab's next move saves all its unsaved moves, on any tangle, and keeps the rounds that other tabs have saved. If another tab has played on in one of those rounds, the saved round stands, and this tab's unsaved moves in it are dropped. "Tick off my calls" isn't a move, and gets Stet's usual notice if it can't be saved.

It's written in Stet, whose pages are experimental. It has been tried only in Chromium.

    stet run --watch    # serves the page, and needs Node 22.15 or later
    stet test           # a few tests need Chromium
    stet test --scripts # also kills a real Chromium, and needs Python 3
    stet prove
    stet release        # writes the site to site/dist

## Sniffs

While the hedge is up, Sniff or the S key gives the first of these that applies. Trios go alphabetically.

1. If the count isn't full, peek at the first unseen trio that raises it most.
2. If more than one braid fits, peek at the first unseen trio that leaves the fewest.
3. If your calls already win, drop the hedge.
4. If they're *on the way*, make the next call of such a way, the leftmost if there are several. They're on the way if further calls can leave all your views hanging straight, with no more calls in all than the tangle has crossings. Two calls already made that cancel don't count, even with other dogs' calls between them.
5. Otherwise undo as few calls as it takes for 3 or 4 to apply.

A sniff never plays for you. It picks its three dogs, or marks its arrow once nothing is left to undo. You can't sniff again while its advice shows, and a reload or another tab shows the same advice. Advice to peek stays until you peek at any new trio. Other advice counts down as you undo the calls that it names, by Undo or Undo all, and any other undo, a call or a new peek clears it. Dropping the hedge clears both kinds.

Each sniff counts against par as a peek does, and nothing gives one back. Four or more leave one bone at most, so the fourth asks first.

## After a miss

Undo, Undo all and Ctrl+Z take back calls from before the drop as well as after, all the way to the tangle as it was dealt. Nothing can be undone while the hedge is coming down, or once the round is won. The hedge stays down, and no peek or sniff comes back.

On a phone, the page scrolls to keep the dogs in sight as the hedge falls, and again after a miss, along with their arrows and the row under them. If you've scrolled that row out of sight during the fall, you're left where you are, and on a win "Next tangle" doesn't take the focus.

An Undo that leaves the leashes untangled wins, as a call would, and earns one bone, since the drop was a miss. Undo all goes straight back to the deal, even past calls that would have won.

Once the verdict is in, the park's description for a screen reader names the crossings that it shows when pulled tight, from the rail down, and follows calls and undos. Before the verdict, and once the round is won, it gives only the seating.

A free lesson names and draws the first view, alphabetically, that neither hung nor slid straight at the drop, preferring those that you'd peeked at. It's ticked off by the calls at the drop, even if they've been undone since or the notebook's ticks are off, and it stays until you win. "See why", under the park, scrolls to the verdict and the lesson. If they don't fit the window, it shows "Still tangled!" and the lesson's sentence, and if even those don't, the sentence.

## Limits

- **A tangle may come round again** under another number, and earns its bones again. Stroll No. 23 is No. 13, for one.
- **Two saves at the same moment may lose one,** since browsers have no lock on their storage.
- **Unsaved moves last only as long as their tab.** While the warning shows, a reload loses them, which can give back a sniff or put the hedge back up.
- **A browser that's killed may lose its last two seconds of moves.** Earlier ones come back a moment after the page opens, and a move that's made within that moment may be lost, or displace them. They come from a second copy that the browser keeps, and the page isn't told if there was no room for that.
- **A tab that's still running a version from before saves outlasted a crash isn't kept in step.** It sees nothing that this version saves, so it can show a hedge that's down here as still up. What it saves counts here only in rounds that this version has never saved. In any other, its moves and bones are ignored, and neither tab says so. Once this version has saved a move, a new visit goes by its rounds first. A crash can still take the older tab's last minute.
- **Still older tabs spoil the rounds that this version has never saved.** One from before sniffs drops their sniffs when it saves. One from before Undo worked after a miss forgets the calls at a drop, if any of them have been undone, and the lesson then goes by no calls. It also stops such a round at the first of its calls that would win, for one bone.
- **Straight views promise nothing after more calls than crossings,** even if only one braid fits.

## The rules, and how they're checked

The proofs are about the rules in site/src/rules, and about rounds while they're in memory. For every rule below, these steps are only tested:

- A round is given its own tangle and par.
- It comes back the same after a reload, or in another tab. The limits above say when it doesn't, and then a peek or a sniff can be given back, or the hedge go back up.
- The page passes the rules the right values, and shows their answers in the right words and pictures.

**A view keeps the true crossings of its three leashes, and removes only those that cancel.** It's proved that a view has those leashes' crossings with each other, in order and with the same leash on top. It loses just the pairs in which one leash goes over another and straight back, and no such pair is left. It's also proved that a dog that's called goes on top, and lands where it was sent.

**Any calls that really untangle the braid win, and nothing else does.** This is proved, for any number of calls. Untangled means that the leashes can be worked straight without moving their ends, by the three standard braid moves in moves.stet. As a check on that definition, it's proved that a win leaves the dogs in the rail's order, that turning over any one crossing of a win loses, and that going back the way you came always wins.

**No crossing in a tangle immediately undoes another.** This is proved, even where other leashes cross each other in between. So is each walk's number of crossings.

**No tangle is dealt straight, and all twenty views are enough to solve it.** The generator checks every tangle, and weaves again until one passes. Its checks are proved to ensure that:

- the tangle can't be worked straight as it is;
- the twenty views between them show every crossing;
- if you find any braid with the same twenty views and no more crossings, undoing that one wins.

It also throws a tangle away if a view could be tugged tighter than it's drawn. That check is only tested, on every view of up to nine crossings. It's only tested that the generator finishes, and that all six dogs are in the tangle. It isn't proved that par is enough peeks.

**The notebook tells the truth.** These are proved:

- A view hangs straight exactly when your calls leave no crossing in it, once the pairs that cancel are lifted.
- It slides straight exactly when some are left, but its three leashes could be worked straight if the others vanished.
- In any other view, what's left is the crossings that aren't ticked, and then the ones that your calls added.
- The count of crossings found is never too high, and it's full exactly when your peeks miss none. For each two leashes, it goes by the one peek that shows most of their crossings.

**It says that more than one braid fits exactly when a really different one does.** This is proved, and so is that it says how many fit as soon as the count is full, and not before. A braid fits if it has as many crossings as the tangle and draws the same views for your peeks, even if it would never be dealt. It's different if undoing it doesn't undo the tangle.

**The notebook never promises a win that isn't there.** It's proved that dropping the hedge wins if only one braid fits, all your views hang straight, and you've made no more calls than the tangle has crossings. Other calls may win as well. Winning calls are proved to leave every view hanging or sliding straight.

**Doing just what the sniffs say ends in a win,** whatever you've done before with the hedge up. It's proved that there's always advice, that it says to drop the hedge only on a win, and that at most 36 sniffs come before the one that says so.

**The advice follows the five rules under Sniffs.** It's proved that the advice is to peek at an unseen trio exactly until the count is full and only one braid fits, and that while the count isn't full, no trio raises it more. Rules 3 to 5 are proved too. These are only tested: which trio rule 2 picks, which of two equally good trios is first, that slack.stet rightly defines two calls that cancel, and that a round gives this very advice and not some other that also leads to a win.

**A round keeps honest score.** These are proved:

- A new peek or a sniff counts once, and no move gives one back.
- A sniff makes no move for you, and there's no new advice without one. Advice stays or goes as described under Sniffs.
- Until the round is won, with the hedge up or down, Undo takes back just the last call, and Undo all takes back every one.
- A hedge that's down stays down. After that no peek or sniff counts, and the calls at the drop are remembered.
- The three bones are given exactly as described at the top, and a miss never earns more than one.
- Nothing changes a round that's won.

It's only tested that nothing is undone while the hedge is coming down. That holds in the tab that dropped it. A reload or another tab skips the fall, and can undo at once.

**A tab keeps its unsaved moves, and never saves over another tab's.** These are proved of what a tab holds in memory:

- A round that has been saved differently since the tab last looked is shown, and saved again, just as it was found. No other round loses its unsaved moves.
- A move leaves the other unsaved rounds as they are.
- What a tab saves has every unsaved round, and every other saved one unchanged.

It's only tested that the tab looks at storage before each save, that it warns until a save has succeeded, and that saves outlast a crash. For that, test/killed.py kills a real Chromium.

**The lesson names a view that wasn't straight.** This is proved. So is that it's one of your peeks if any of those would do, and that there's none only if all twenty hung or slid straight. It's only tested that it's the first such view, and that it goes by the calls at the drop.

**A number's tangle never changes.** This is only tested. Each walk's first two thousand are pinned by a fingerprint, and fifteen tangles are written out, up to the very last number. So are diaries as earlier versions saved them.

Everything else is only tested: the total of bones, the three questions, the park's description and that it gives nothing away, dragging, scrolling and the keys. Page tests read the braids back from the SVG's coordinates, and play a round of each walk against the slow methods in pencil.tests. Other tests compare the advice, and how many braids fit, with slow methods too.

Speed is only measured, in Chromium on a desktop machine. For the slowest peeks that were found on the first 20,000 Squirrels, saying how many braids fit takes under a tenth of a second, and a sniff takes 0.3 seconds. After a thousand calls, a sniff takes 0.2. With 3,000 saved rounds, a move takes about 0.03.

## The code

| In site/src | What it has |
|-|-|
| rules/ | Braids, views, the judge, the generator, a sniff's advice, a round and what's saved. All the claims are here |
| rules/proofs/ | The longer proofs. The page never runs them |
| drawing/ | How a braid is laid out, and the dogs, the hedge and the park |
| round.stet | The round that's being played |
| saving.stet | Reading and writing the browser's storage |
| stage.stet | The animation, which follows the round and never changes it |
| The rest | The page's views, starting from app.stet |

The longest proof is that nothing else wins. Any braid can be worked until it's straight or it *leans*, with all the crossings in its leftmost gap the same (one_way, trees, grafting and leaning). That borrows spare leashes (wide), which can be cut out again (cutting). The judge passes no braid that leans (losing). Only that last file depends on how the judge works.

Links and saved rounds name a tangle by its number, so changing the generator would spoil them.

The page uses Stet's look, icons, dialog, tooltips and shortcuts, and the drag helper from extra/sortable. It leaves four parts that might have fit. `Sortable` reorders a list and reports only the drop, but a dog has to pull its leash along in an SVG. extra/undo keeps whole copies, which would take peeks back along with calls. The walks are the look's segmented buttons and not tabs, since they have no panel of their own. A sniff's advice isn't a toast, since it belongs to the round, and has to count down, outlast a reload and stay by the controls that follow it. Nor is the warning of unsaved moves, which mustn't cover a button or be dismissed.
