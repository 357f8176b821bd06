# Dry Feet at the Ford

A puzzle about balance. The ford is flooded, and all the village has is a pile of loose slabs. Stack them out from both banks, with no mortar, until they carry a walker and then her donkey. The page solves for the push at every contact and draws it as an arrow, which slides toward the edge as the travelers pass. If no pushes will do, the slab tips in.

It's written in Stet, whose pages are experimental. It has only been tried in Chromium.

    stet run --watch    # serves the page, and needs Node 22.15 or later
    stet prove          # proves the claims
    stet test           # runs the tests, some of them in Chromium
    stet release        # writes the site to site/dist

## How to play

Drag a slab from the pile to anywhere between the flags, or click it and then click its place. R, a right click or the Turn button turns it. While you hold it, the arrows show what laying it would do, and anything that would fall is red. When every footstep is on stone, press **Send them over**. After a fall, mend the stack and [carry on](#carrying-on). On a phone the donkey waits out of view, so its weight is given above the picture.

The village has eight fords, and you can [make your own](#your-fords). Use no more slabs than the village mason for three stars, or one more for two. She gives hints, and at some fords she can be beaten. Your stacks and stars are kept in the browser, and every tab shows the same ones. If another tab builds at the ford in view, this one calls off its crossing, puts down the slab in hand, and forgets what it could undo. The page also works by touch or by keyboard, and its help lists the keys.

## The rules

From [the brief](SPEC.md):

- Stones only push, and a stack stands only if those pushes can balance all its weight.
- The crossing is tested at every marked footstep.
- Slabs have whole-number sizes and weights, and each is used at most once.

Decided here, where the brief is silent:

- Slabs lie on a grid, between the flags and no higher than 8. There's no friction, and stones that are side by side don't push on each other, so every push is vertical, and a row that's wedged between high banks gets no help from them. A slab that balances exactly on an edge stands, and one that only meets a corner doesn't.
- The stack has to stand after each move. A move that topples it is shown, and then taken back. Moving a laid slab is one move, so it can be slid along under its load.
- There's a footstep in the middle of each column, on the highest stone there. Nobody steps into water, or up or down by more than 2.
- The walker weighs 3. The donkey starts once she's over, with 4 on its front hooves and 4 two columns behind, or 7 and 7 on Market Day.
- If several sets of pushes would do, the arrows show one that favors the middles of the contacts. A push of zero isn't painted, and between footsteps the arrows glide.
- The first slab to lose its support is the lowest one that moves in the collapse. If two parts could each fall, one is named and both go. The tumble that follows is only an animation, in which a slab may land on a bank instead of in the stream, and one that should follow another down may be pinned by it instead.
- A fall is blamed on the footstep that sinks. If one sinks under each pair of hooves, it's the front one.
- Undo ends on leaving a ford, or reloading. Start over doesn't ask first.
- Everything is kept in the browser's local storage. A crash of the browser can lose the last minute's changes, and if two tabs save within milliseconds, one change can be lost.
- Saved stars are believed, so a player can edit their own.

## Carrying on

Once a traveler has tipped a slab, even during the tumble, **Carry on** appears beside Send them over. Its key is C.

**Where they start.** The traveler who fell starts three footsteps before the one that the news named, on the stack as it now is. For the donkey that's where its front hooves are, even if the news named the footstep under its hind ones, and the walker is already over. If that would be before footstep 1, that traveler starts from their usual place. From there it's like any crossing. Carrying on never changes what's built, or what can be undone or redone.

**The footsteps that are left out are still tested,** as the brief requires, though they aren't shown. A mend may have spoiled one of them. Then the walk picks up three footsteps before that trouble instead, with the traveler who meets it. So Carry on always ends as Send them over would.

**How long it stays.** It stays through building, hints, Undo, Redo, renaming and calling them back, and a later fall replaces the one that it goes by. A move that topples, or a walker who stops short, neither brings it nor takes it away. It goes after a win, Start over, leaving the ford, a reload, any other change to the ford's settings, or another tab's building there. It's only offered at the ford, and in the tab, where the fall happened. Like Send them over, it's hidden while a slab is in hand or the travelers are walking, and C does nothing while it isn't shown.

## Your fords

**Making.** Make a ford starts from a copy of the ford in view, with no story and no slabs laid. Opening the form calls off a crossing, and canceling it changes nothing. A ford can be kept only if all its numbers are whole, and it has:

- a name of 1 to 30 characters, once trimmed, counted in Unicode code points
- 12 to 32 footsteps
- two banks, each at least 2 long and 0 to 3 high, with water between them
- up to two rocks at height 0, each 1 to 3 wide, with water on both sides
- 1 to 12 slabs, each 1 to 9 wide and 1 to 3 high, and weighing 1 to 20
- a donkey with 1 to 9 on each pair of hooves.

**Keeping.** Kept fords are listed under Your fords, alike in every tab, and play by the usual rules. Names may repeat. Deleting one asks first. Their stars don't count toward the village's 24. Nothing that's done to one ford alters another's stack or stars.

**Trying.** A new ford is untried, with no stars, hints or link, until its maker gets both travelers over. That stack becomes its plan, and only a crossing on fewer slabs replaces it. Stars go by the plan.

**Changing.** Renaming loses nothing. Any other change makes the ford untried again, and clears Undo. The laid slabs that it still has stay if they all fit and stand, and otherwise they all go back to the pile. A laid slab that's resized keeps its lower left corner. Another tab's change calls off a crossing, but its renaming doesn't. If another tab has changed or deleted the ford by the time you press Keep, yours is kept as a new ford.

**Sharing.** A link holds the ford and its plan, and needs no server. Opening it adds the ford on bare banks, with no stars, or goes to one of your fords that already matches in everything but the order that the plan was laid in. A link waits while a ford is being made, and leaves the address once it has been opened. A received ford can be shared or copied, but neither it nor its plan changes. A link that's unreadable, breaks a limit or has a plan that doesn't cross is refused, and changes nothing. **A link's plan is checked for crossing, but not for how it was built,** so there may be no moves that build it.

**Hints.** If the plan's slabs can be laid straight into place in some order, standing after each, hints follow such an order. That includes laying a slab under an overhang, and a slab that's just like the plan's will do. Otherwise Hint outlines the whole plan, and says that some slabs must be slid or propped.

## What's proved

The claims are about calls that return: a panic, such as an overflow, isn't ruled out. The files are in site/src/rules, unless a folder is given.

- **No slab is laid twice.** Each keeps its size, turned or not. None shares a square with another or with the ground, or reaches past the flags or above 8. A slab from the pile is never refused a place whose squares are free (layout.stet).
- **What you've built stands.** It's kept with pushes that never pull, act only where stones touch, and exactly balance the weight and the leverage on every slab (statics.stet, loading.stet, stack.stet).
- **A move that topples changes nothing,** in the stack or in what can be undone. Any other move is made, and shifts no other slab (play/building.stet).
- **Each contact has one arrow, and the arrows balance every slab,** at rest and at each footstep that's borne. None pulls, or acts outside its contact (contacts.stet). That's proved of exact fractions, and each arrow is proved to be its fraction worked out in floats (play/arrows.stet, play/journey.stet). The proof stops before the painting, which leaves out an arrow whose force is zero. Between footsteps the arrows just glide, and needn't balance.
- **A fall is fair.** Each comes with a motion that lowers the weight without any slab sinking into what it rests on. Given such a motion, no pushes could have held the stack (virtual_work.stet). That covers vertical pushes of any fractional size, at any quarter of a column along a contact, ends included.
- **The slab that's named has lost its support.** It's the lowest that moves, and one of its ends goes down. No slab moves needlessly: if any one were held still, the others that move couldn't fall (stack.stet, solver.stet).
- **The footstep that's blamed for a fall** has a foot on it, and its stone goes down there (play/journey.stet). Putting it in the news and the picture is only tested.
- **What's left after a fall stands where it stood.** Every slab that moves is gone. The others are all left, unless they then have a fair fall of their own, alone or under a foot that's still on them (stack.stet).
- **No footstep is skipped.** A crossing isn't over until every column has had stone in it, and has borne the walker's 3, the donkey's front hooves, and its hind ones two columns behind. No step on the way was more than 2 up or down. It's only stopped by water, a steeper step or a fall (crossing.stet, footsteps.stet).
- **Carrying on skips no footstep either.** It's a crossing of the stack that it's given, so all of the above holds of it. It begins with every footstep borne up to the one that's three before the fall, and with fewer only if no crossing of that stack could get so far (play/journey.stet). How far back it then goes, and where the travelers are drawn, are only tested.
- **Stars are for a finished crossing.** They go by the number of slabs in the very stack that was crossed, to a ford that has the site that it was built at. No other ford's stars change, and a worse crossing takes none away (win.stet, play/progress.stet, play/shelf.stet). A copy has its original's site, so that it's the ford in view is only tested. Stars that are read from the browser's storage are believed, though a stack that's read is judged again.
- **A saved stack comes back as it was,** if it ever stood at that ford, and a move reports a change just when it makes one (play/progress.stet, play/shelf.stet, play/building.stet). Writing it to the browser and reading it from there are only tested.
- **A design passes just if it's within the limits above** (design.stet). Reading its numbers from the form is only tested.
- **A link is given out or accepted just if its plan crosses.** The ford is within the limits, and the plan uses each of its slabs at most once, stands, and has a finished crossing at that very ford (link.stet). The page receives no ford but from a link that passed (site/src/app.stet).
- **A link opens as exactly the ford and plan that were shared,** and is never refused (link.stet, play/shelf.stet). Putting it in the address, and taking it out, are only tested.
- **Making, changing, receiving, crossing, building at or deleting one of your fords leaves your others as they were,** whatever their names (play/shelf.stet). Its wins are never recorded among the village's (play/progress.stet). That the village's stacks are left alone is only tested.
- **A plan is the first stack that its maker crossed on, or a later one with fewer slabs.** A new ford has none, and a received ford and its plan never change (play/shelf.stet).
- **Renaming keeps the stack, the plan and the stars.** Any other change clears the last two, and keeps the remaining slabs in their places just if they all fit and stand (play/shelf.stet). Which slabs the form says remain, and clearing Undo, are only tested.
- **An order that's found for hints has the plan's slabs, and stands after each** (play/hints.stet). That one is found whenever there is one, and that the hints follow it, are only tested.

The solver, an exact simplex method, isn't proved. Its answer is **checked on every call**, by checks that are proved to match the definitions (checks.stet), and a wrong one would panic. That goes for whether a stack stands, and for whether a slab is needed in a fall.

The compiler also checks that the page saves only through eight named functions, that it deletes a ford only after a yes, that only a move or starting over adds a step to undo, and that there's just one way to pick a slab up (site/src/app.stet). Carry on can't make a move, undo, redo or reopen the ford (state/moves.stet), and remembering a fall saves nothing (state/works.stet).

## What's only tested

- That the solver always finds an answer. It's compared with the schoolbook rule on generated towers, and run on generated heaps and botched crossings.
- That the page hands the rules the right things: the slab and the place that you chose, and the stack and the ford that you see. The last two are looked at after every event of the page tests, and so is whether the stack that you see is the one that's saved.
- Where a held slab lands, dragging, the keys and saving, also from two tabs at once. Undo and redo are compared with a plain list on generated moves. On generated heaps, the keys reach every place where a slab can land.
- That each of the village's fords has its own name and site, and can be crossed by following its hints from bare banks. A hint says to turn a slab just when it lies the wrong way up. The mason's plans aren't claimed to be the smallest.
- That hints build a maker's plan just when some order does, against a search of every order on generated heaps. The slowest hint that was tried, for twelve slabs with no order, held the page for about a second.
- The form, whether a link matches a ford that's already there, and what another tab sees of a change or a deletion.
- When Carry on comes and goes, and that it goes by the footstep in the news. That a fall is only remembered at its own ford is looked at after every event of the page tests. On generated heaps, a walk that's picked up ends just as the whole walk does. On the largest stack that was tried, picking it up took about a tenth of a second.
- That the page does give the stars when a crossing ends.
- That the rounded arrows balance the travelers where they're drawn, at every footstep of the mason's plans.
- The painted arrows, their colors, the marks and the words, against answers worked out by hand, and that the slab that's named is seen to move, as is the first of another part that falls by itself. The canvas is only sampled at a few pixels.

The scenery, the stars' colors, and that all of The Great Flood's weights can be read on a phone, were checked by eye. Nobody has listened to the sounds.

## The code

| In site/src | |
|-|-|
| rules/ | Slabs, statics, the solver, the crossing, the fords, a win, designs and links, all in whole numbers |
| play/ | Plain functions that turn those into arrows, strides, tumbling, hints and words, and keep moves, stars, drafts and your fords |
| picture/ | Painting on the canvas |
| state/ | The page's vars, and the moves that change them |
| the top | The views, and the page tests |

The page uses Stet's look, icons, tabs, dialog, tooltips, shortcuts and extra/undo. It leaves out extra/sortable, since slabs are dragged to places on a canvas and not into an order; extra/zoomable and extra/gestures, since a whole ford is always in view and a drag moves a slab; extra/data_table, since the form's slabs are groups of fields, with nothing to sort or filter; and toasts, since the news of a fall should stay until the player has acted on it.
