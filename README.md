# Dry Feet at the Ford

A puzzle about balance. The ford is flooded, and all the village has is a pile of loose slabs. Stack them out from both banks, with no mortar, until they carry a walker and then her donkey. The page solves for the push at every contact and draws it as an arrow, which slides toward the edge as the travelers pass. If no pushes will do, the slab tips in.

It's written in Stet, whose pages are experimental. It has only been tried in Chromium.

    stet run --watch    # serves the page, and needs Node 22.15 or later
    stet prove          # proves the claims
    stet test           # runs the tests, some of them in Chromium
    stet release        # writes the site to site/dist

## How to play

Drag a slab from the pile to anywhere between the flags, or click it and then click its place. R, a right click or the Turn button turns it. While you hold it, the arrows show what laying it would do, and anything that would fall is red. When every footstep is on stone, press **Send them over**.

There are eight fords. Use no more slabs than the village mason for three stars, or one more for two. She gives hints, and at some fords she can be beaten. Your stacks and stars are kept in the browser, and if two tabs build at the same ford, the later move is the one that's kept. The page also works by touch or by keyboard, and its help lists the keys.

## The rules

From [the brief](SPEC.md):

- Stones only push, and a stack stands only if those pushes can balance all its weight.
- The crossing is tested at every marked footstep.
- Slabs have whole-number sizes and weights, and each is used at most once.

Decided here, where the brief is silent:

- Slabs lie on a grid, between the flags and no higher than 8. There's no friction, so every push is vertical. A slab that balances exactly on an edge stands, and one that only meets a corner doesn't.
- The stack has to stand after each move. A move that topples it is shown, and then taken back. Moving a laid slab is one move, so it can be slid along under its load.
- There's a footstep in the middle of each column, on the highest stone there. Nobody steps into water, or up or down by more than 2.
- The walker weighs 3. The donkey starts once she's over, with 4 on its front hooves and 4 two columns behind, or 7 and 7 on Market Day.
- If several sets of pushes would do, the arrows show one that favors the middles of the contacts.
- The first slab to lose its support is the lowest one that moves in the collapse. If two parts could each fall, one is named and both go. The tumble that follows is only an animation, in which a slab may land on a bank instead of in the stream.

## What's proved

These claims are in site/src/rules. They're about calls that return: a panic, such as an overflow, isn't ruled out.

- **No slab is laid twice.** Each keeps its size, turned or not, and none overlaps another or the ground (layout.stet).
- **What you've built stands.** It's kept with pushes that never pull, act only where stones touch, and exactly balance the weight and the leverage on every slab (statics.stet, loading.stet, stack.stet).
- **A fall is fair.** Each comes with a motion that lowers the weight without any slab sinking into what it rests on. Given such a motion, no pushes could have held the stack (virtual_work.stet). That covers vertical pushes of any fractional size, at any quarter of a column along a contact, ends included.
- **No footstep is skipped.** A crossing isn't over until both travelers have had stone underfoot, and pushes that bear them, in every column. It's only stopped by water, a steep step or a fall (crossing.stet).

The solver, an exact simplex method, isn't proved. Its answer is **checked on every call**, by checks that are proved to match the definitions (checks.stet), and a wrong one would panic.

## What's only tested

- That the solver always finds an answer. It's compared with the schoolbook rule on generated towers, and run on generated heaps and botched crossings.
- The weight and spacing of the travelers' feet, which slab is named as the first to go, and which go with it.
- That each ford can be crossed by following its hints. The mason's plans aren't claimed to be the smallest.
- That the page gives stars only for a finished crossing, and how many. Also dragging, the keys, undo and saving.
- The arrows, marks and words, against answers worked out by hand, and that the slab that's named is seen to move. The canvas is only sampled at a few pixels.

The scenery was checked by eye. Nobody has listened to the sounds.

## The code

| In site/src | |
|-|-|
| rules/ | Slabs, statics, the solver, the crossing and the fords, all in whole numbers |
| play/ | Plain functions that turn those into arrows, strides, tumbling and words |
| picture/ | Painting on the canvas |
| state/ | The page's vars, and the moves that change them |
| the top | The views, and the page tests |

The page uses Stet's look, icons, tabs, dialog, tooltips, shortcuts and extra/undo. It leaves out extra/sortable, since slabs are dragged to places on a canvas and not into an order; extra/zoomable and extra/gestures, since a whole ford is always in view and a drag moves a slab; and toasts, since the news of a fall should stay until the player has acted on it.
