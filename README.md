# Dry Feet at the Ford

This is a puzzle about balance, played in a web page. The ford is flooded, and all the village has is a pile of loose slabs. You stack them out from both banks, with no mortar, until they carry a walker and then her donkey. The page draws the push at every contact as an arrow, which slides toward the edge as the travelers pass. If no pushes will do, the slab tips in.

The village has eight fords, and you can make your own and send them to friends.

## Running it

The game is written in Stet, whose pages are experimental. You need Node 22.15 or later.

    stet run --watch    # serves the page, and prints its address
    stet prove          # proves the claims
    stet test           # runs the tests, some of them in Chromium
    stet release        # writes the site to site/dist

## Winning The Brook

The page first opens at The Brook, where the village mason has laid two slabs from the near bank. The footsteps are numbered along the bottom of the picture, and the number on a slab is its weight.

1. Drag the long slab of weight 3 from the pile toward the far bank. Let go when the line under the picture says "At footsteps 11 to 16: everything would stand."
2. Drag the slab of weight 9 onto its far end, as a counterweight. Let go when the line says "At footsteps 14 to 16: everything would stand."
3. Press **Send them over**. The walker crosses, and then the donkey. The line says "Dry feet, all six!", and you have three stars.

You can also click a slab and then click its place. R, a right click or the Turn button turns the slab in your hand. While you hold it, the arrows show what laying it would do, and anything that would fall is red. The page works by touch or by keyboard too, and its help lists the keys.

## The rules

[The brief](SPEC.md) gives three rules. Stones only push, and a stack stands only if those pushes can balance all its weight. The crossing is tested at every marked footstep. Slabs have whole-number sizes and weights, and each is used at most once. The rest were decided here.

### Building

- Slabs lie on a grid, between the flags and no higher than 8.
- There's no friction, and stones that are side by side don't push on each other. So every push is vertical, and a row that's wedged between high banks gets no help from them.
- A slab that balances exactly on an edge stands, and one that only meets a corner doesn't.
- The stack has to stand after each move. A move that topples it is shown, and then taken back. Moving a laid slab is one move, so it can be slid along under its load.
- If several sets of pushes would do, the arrows show one that favors the middles of the contacts. A push of zero isn't painted, and between footsteps the arrows glide.
- Undo ends when you leave a ford or reload. Start over doesn't ask first.

### Crossing

- There's a footstep in the middle of each column, on the highest stone there. Nobody steps into water, or up or down by more than 2.
- The walker weighs 3. The donkey starts once she's over, with 4 on its front hooves and 4 two columns behind, or 7 and 7 on Market Day.
- A ford's *plan* is the stack that the mason, or its maker, crosses on. A crossing earns three stars if it uses no more slabs than the plan, two for one slab more, and otherwise one. A worse crossing takes none away. At some fords the mason can be beaten.

### Falling

- The first slab to lose its support is the lowest one that moves in the collapse. If two parts could each fall, one is named and both go.
- A traveler's fall is blamed on the footstep that sinks. If one sinks under each pair of hooves, the front one is blamed, even when its slab only goes because the other does. The slab that's named is the first in the collapse that sinks that footstep. The order that slabs were laid in changes neither.
- The tumble that follows is only an animation. A slab may land on a bank instead of in the stream, one that should follow another down may be pinned by it, and one that's wedged between high banks may only lean.

### Carrying on

- Once a traveler has tipped a slab, even during the tumble, **Carry on** appears beside Send them over, in that tab and at that ford alone. Both are hidden while a slab is in hand or the travelers are walking. Its key is C, which does nothing while it isn't shown.
- The traveler who fell starts three footsteps before the one that was blamed, on the stack as it now is. The donkey starts with its front hooves there, whichever pair was blamed, and with the walker already over. If that would be before footstep 1, the traveler starts from their usual place.
- The footsteps that are left out are still tested. If a mend has spoiled one, the walk picks up three footsteps before that one instead, with the traveler who meets it. So Carry on always ends as Send them over would.
- Carrying on never changes what's built, or what can be undone or redone.
- The button stays through building, hints, Undo, Redo, renaming and calling them back, and a later fall replaces the one that it goes by. A move that topples, or a walker who stops short, neither brings it nor takes it away.
- It goes after a win, Start over, leaving the ford, a reload, any other change to the ford's settings, or another tab's building there.

### Hints

Hints follow the plan, so an untried ford has none. The mason's plan is in the order that she'd lay the slabs. A maker's plan needs a *laying order*, in which each slab goes straight into place, perhaps under an overhang, and the stack stands after each. At a maker's ford, a slab that's just like the plan's will do. If there's no laying order, Hint outlines the whole plan, and says that some slabs must be slid or propped.

Otherwise Hint goes by these steps, in which a *stray* is a laid slab that the plan doesn't have where it lies.

1. If the plan's next move has room and would stand, Hint gives it.
2. If the plan is in place and there are no strays, it says that every slab is in its place.
3. If a stray can go without a fall, Hint outlines it and says to put it on the pile. It takes the one with the highest top, and then the leftmost.
4. Otherwise it says to start over.

So from any stack, following these steps topples nothing, and ends in a crossing.

### Your fords

**Making.** Make a ford starts from a copy of the ford in view, with no story and no slabs laid. Opening the form calls off a crossing, and canceling it changes nothing. A ford can be kept only if all its numbers are whole, and it has:

- a name of 1 to 30 characters, once trimmed, counted in Unicode code points
- 12 to 32 footsteps
- two banks, each at least 2 long and 0 to 3 high, with water between them
- up to two rocks at height 0, each 1 to 3 wide, with water on both sides
- 1 to 12 slabs, each 1 to 9 wide and 1 to 3 high, and weighing 1 to 20
- a donkey with 1 to 9 on each pair of hooves.

**Keeping.** Kept fords are listed under Your fords, and play by the usual rules. Names may repeat. Deleting one asks first. Their stars don't count toward the village's 24. Nothing that's done to one ford alters another's stack or stars.

**Trying.** A new ford is *untried*, with no plan, stars or link, until its maker gets both travelers over. That stack becomes its plan, and only a crossing on fewer slabs replaces it.

**Changing.** Renaming loses nothing. Any other change makes the ford untried again, and clears Undo. If only the donkey's weight changes, with or without the name, the stack stays. Replacing a laid slab with a new one just like it is more than a change of the donkey. After any other change, the laid slabs that the ford still has stay only if they have a laying order there. Otherwise they all go back to the pile, and the page says why. A laid slab that's resized keeps its lower left corner.

**Sharing.** A link holds the ford and its plan, and needs no server. Opening it adds the ford on bare banks, with no stars, or goes to one of your fords that already matches in everything but the order that the plan was laid in. A link waits while a ford is being made, and leaves the address once it has been opened. A received ford can be shared or copied, but neither it nor its plan changes. A link that's unreadable, breaks a limit or has a plan that doesn't cross is refused, and changes nothing.

### Saving, and other tabs

- Everything is kept in the browser's local storage, and every tab shows the same fords, stacks and stars.
- If another tab builds at the ford in view, or changes more than its name, this one calls off its crossing, puts down the slab in hand, and forgets what it could undo.
- If another tab has changed or deleted a ford by the time you press Keep, yours is kept as a new ford.

### Small screens

The page fits any screen from 320 pixels wide. A swipe scrolls it, unless the swipe starts on a slab, or in the picture while a slab is in hand. On a phone the donkey waits out of view, so its weight is given above the picture.

## Limits

- Nothing checks how a link's plan was built, or a stack or a plan that's already saved. So there may be no moves that build it.
- Saved stars are believed, so a player can edit their own.
- Two tabs that save at once, within milliseconds, can lose a move. A crash of the browser can lose the last minute's changes.
- A damaged save hides all of a player's own fords, with no warning.
- A window that's 701 to 714 pixels wide, and has a scroll bar, can hide the donkey's weight.
- The slowest hint and the slowest change that were tried, for twelve slabs with no laying order, each held the page for a second or two. The slowest Carry on took about a tenth of a second.
- The page has only been tried in Chromium, and on Chromium's imitations of phones.

## What's proved

The proofs are about the rules, and not the page around them. The solver, which says whether a stack stands and which slabs a fall needs, isn't proved either. Its answer is **checked on every call**, by checks that are proved (checks.stet), and a wrong one would panic. No proof rules out a panic, whether from that or from an overflow.

The files are in site/src/rules, unless a folder is given.

**Building**

- No slab is laid twice, changes its size, shares a square with another or with the ground, or goes out of bounds. Any place whose squares are free has room for a slab from the pile (layout.stet).
- What you've built has pushes that never pull, act only where stones touch, and exactly balance the weight and the leverage on every slab (statics.stet, loading.stet, stack.stet).
- A move that topples changes nothing, in the stack or in what can be undone. Any other move is made, and shifts no other slab (play/building.stet).
- Each contact has one arrow, which neither pulls nor acts outside it. The arrows balance every slab, at rest and at each footstep that holds, until they're rounded for painting. While they glide they needn't balance (contacts.stet, play/arrows.stet, play/journey.stet).
- A saved stack is judged again when it's read, and comes back as it was if it ever stood at that ford (play/saved_ford.stet, play/progress.stet, play/shelf.stet).

**Crossing**

- A crossing isn't over until every footstep is on stone, has borne the walker and both pairs of hooves, and isn't too steep. Only water, a steep step or a fall can stop it (crossing.stet, footsteps.stet).
- Stars are for a finished crossing, go by its number of slabs, and aren't lost to a worse one. They go to one ford, which has that crossing's ground, pile and donkey (win.stet, play/progress.stet, play/shelf.stet).
- Carrying on skips no footstep. It picks up where the rules say, and earlier only if the travelers can no longer get that far (play/journey.stet). Pressing the button changes neither the stack nor what can be undone or redone (state/moves.stet), and remembering a fall saves nothing (state/setback.stet).

**Falling**

- A fall is fair. No upright pushes could have held the stack, whatever their sizes, at any quarter of a column along its contacts, ends included (virtual_work.stet).
- The slab that's named goes down at one end at least, and is the lowest in its collapse. If any slab in a collapse were held still, the others couldn't fall. If two parts could each fall, nothing is proved about which is named (stack.stet, solver.stet).
- The footstep that's blamed has a foot on it, and sinks in the collapse that's used to name a slab. None further on sinks, in any part of the fall. For a given stride, the order of laying changes neither that footstep nor that collapse (blame.stet, crossing.stet, play/journey.stet).
- All the slabs in a collapse go. Any other stays where it stood, unless it has a fair fall of its own, with or without a foot on it (stack.stet).

**Hints**

- A move that's hinted has room and stands, and so does what's left when a slab is put on the pile as hinted. The mason only says that every slab is in its place if her whole plan is laid, and nothing else (play/hints.stet).
- A laying order that's found has just the slabs that were asked for, and stands after each one that's still to be laid (play/order.stet).

**Your fords**

- A ford passes the form's check just if it's within the limits for making one (design.stet).
- A link is made or accepted just if its ford is within those limits, and its plan uses each slab at most once, stands, and bears both travelers there. A link that was given out is never refused, and holds exactly the ford and plan that were shared (link.stet). Those are what's added, unless one of your fords already matches (play/shelf.stet).
- Nothing that's done to one of your fords changes your others, whatever their names (play/shelf.stet). Its wins are never recorded among the village's (play/progress.stet).
- A new ford has no plan, and a crossing sets one just as the rules say. A received ford and its plan never change (play/shelf.stet).
- Renaming loses nothing, and any other change clears the plan and the stars. The slabs that remain keep their places just if they fit and stand, and either only the donkey changed or a laying order is found. So a stack that stays has a laying order, unless it, the footsteps, the ground and the pile are all as they were (play/shelf.stet, play/outlasting.stet).

The compiler also checks that the page deletes a ford only after a yes, receives one only from a link that passed, adds a step to undo only for a move or Start over, and saves only through eight named functions (site/src/app.stet).

## What's only tested

- **The solver always finds an answer.** It's compared with the schoolbook rule on generated towers, and run on generated heaps and botched crossings.
- **The page hands the rules the right things.** That covers the pointer, the keys, the form, the address and the storage, also in two tabs at once. After every event, the page tests check that the stack in view is the one that's saved and walked on, and that it and any remembered fall belong to the ford in view.
- **Moves go where they should.** On generated heaps, the keys reach every place where a slab can land. Undo and redo are compared with a plain list on generated moves.
- **Each of the village's fords has its own name and site,** and the mason's hints cross it from bare banks. Her plans aren't claimed to be the smallest.
- **The page gives the stars when a crossing ends,** and gives them to the right one of a copy and its original.
- **The same stride fails in every order of laying.**
- **Carry on comes and goes as the rules say,** and goes by the footstep in the news. It starts in the right place after a spoiled footstep, its walk changes nothing that's built, and on generated heaps it ends just as the whole walk does.
- **Hints choose the right slab, and end in a crossing** from generated stacks, in the village and at a maker's ford with like slabs. A hint says to turn a slab just when it lies the wrong way up. A maker's hints follow the laying order, let only a slab that's just alike stand in, and say that every slab is in its place only when it is.
- **A laying order is found whenever there is one,** for hints and for changes. That's compared with a search of every order on generated heaps.
- **Your fords are handled rightly** in working out which slabs remain after a change, clearing Undo, matching a link to a ford, telling another tab, and leaving the village's stacks alone.
- **The picture and the words are right,** against answers worked out by hand. The rounded arrows balance the travelers at every footstep of the mason's plans. The slab that's named is seen to move, as is the first of another part that falls by itself. The canvas is only sampled at a few pixels.
- **Small screens work.** Slow swipes reach all of the page on six of them, a drag moves only its slab, and every screen fits at eight widths from 320 to 800.

The scenery, the stars' colors, and that all of The Great Flood's weights can be read on a phone, were checked by eye. Nobody has listened to the sounds.

## The code

| In site/src | |
|-|-|
| rules/ | Slabs, statics, the solver, the crossing, blame, fords, designs and links, all in whole numbers |
| play/ | Plain functions for arrows, strides, tumbling, hints, words, moves, drafts and what's saved |
| picture/ | Painting on the canvas |
| state/ | The page's vars, the moves that change them, and the browser's storage |
| the top | The views, and the page tests, filed by subject |

The page tests share their helpers in player.tests and maker.tests, and the others in rules/samples.tests and rules/heaps.tests.

The page uses Stet's look, icons, tabs, dialog, tooltips, shortcuts and extra/undo. It leaves out extra/sortable, since slabs are dragged to places on a canvas and not into an order. It leaves out extra/zoomable and extra/gestures, since a whole ford is always in view and a drag moves a slab, and extra/data_table, since the form has nothing to sort or filter. It has no toasts, since the news of a fall should stay until the player has acted on it.
