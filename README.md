# Leashes Behind the Hedge

Six dogs have braided their leashes behind a hedge. You can only see the braid three leashes at a time, so you have to piece it together before you can undo it.

1. **Peek.** Pick three dogs, and see their leashes pulled tight as if the others had vanished.
2. **Call.** Drag a dog over its neighbor, or press its arrow. Your views tick off what your calls undo, unless you turn that off.
3. **Drop the hedge,** and watch the leashes pull tight. If they're still tangled, you can finish in the open.

You get a bone for untangling them, a second for doing it before the hedge drops, and a third for doing that with no more peeks than par. The four walks have 5, 8, 11 and 14 crossings, and a par of 4, 6, 8 and 10, which was chosen by feel. A tangle's number means the same to everyone, so send its address to a friend. Rounds are saved in the browser, and a hedge that has dropped stays down.

It's written in Stet, whose pages are experimental. It has been tried only in Chromium.

    stet run --watch    # serves the page, and needs Node 22.15 or later
    stet test           # a few tests need Chromium
    stet prove
    stet release        # writes the site to site/dist

## The rules, and how they're checked

**A view keeps the true crossings of its three leashes, and removes only those that cancel.** It's proved that a view is those leashes' crossings with each other, in order and with the same leash on top, less the pairs in which one goes over another and straight back. It's proved that no such pair is left. What a single crossing does to the lineup is a definition that the code and its claims share, and is only tested.

**Any calls that really untangle the braid win.** It's proved that if the tangle and the calls can be worked straight by the three braid moves, in any number of steps, then dropping the hedge wins and earns a bone. That nothing else wins is a published theorem about Dynnikov coordinates. Here it's only tested, against a second method and on braids that only look untangled.

**No crossing in a tangle immediately undoes another.** This is proved, even for two that have other leashes' crossings between them, and so is the number of crossings. That the generator finishes is only tested.

**The views are enough.** This rule isn't in the brief. The generator throws a tangle away if a view could be tugged tighter than it's drawn, if a crossing shows in no view, or if a different braid of the same size has the same twenty views. That's checked for every tangle, and the check itself is only tested.

Everything else is only tested: the pictures, the ticks and counts, how many bones a win gets, saving, dragging and the keys. Page tests read the braids back from the SVG's coordinates.

## The code

| In site/src | What it has |
|-|-|
| rules/ | Braids, views, the judge, the generator, a round and what's saved. All the claims are here |
| drawing/ | How a braid is laid out, and the dogs, the hedge and the park |
| round.stet | The round that's being played |
| stage.stet | The animation, which follows the round and never changes it |
| The rest | The page's views, starting from app.stet |

Links and saved rounds name a tangle by its number, so changing the generator would spoil them.

The page uses Stet's look, icons, dialog, tooltips and shortcuts, and the drag helper from extra/sortable. It leaves three parts that might have fit. `Sortable` reorders a list and reports only the drop, but a dog has to pull its leash along in an SVG. extra/undo keeps whole copies, which would take peeks back along with calls. The walks are the look's segmented buttons and not tabs, since they have no panel of their own.
