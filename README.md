# Dry Feet at the Ford

A puzzle about balance. The ford is flooded, and all the village has is a pile of loose slabs. Stack them out from both banks, with no mortar, until they carry a walker and then her donkey. The page solves for the push at every contact and draws it as an arrow, which slides toward the edge as the travelers pass. If no pushes will do, the slab tips in.

It's written in Stet, whose pages are experimental. It has only been tried in Chromium.

    stet run --watch    # serves the page, and needs Node 22.15 or later
    stet prove          # proves the claims
    stet test           # runs the tests, some of them in Chromium
    stet release        # writes the site to site/dist

## How to play

Drag a slab from the pile to anywhere between the flags, or click it and then click its place. R, a right click or the Turn button turns it. While you hold it, the arrows show what laying it would do, and anything that would fall is red. When every footstep is on stone, press **Send them over**. After a fall, mend the stack and [carry on](#carrying-on). On a phone the donkey waits out of view, so its weight is given above the picture.

The village has eight fords, and you can [make your own](#your-fords). Use no more slabs than the village mason for three stars, or one more for two. She gives [hints](#hints), and at some fords she can be beaten. Your stacks and stars are kept in the browser, and every tab shows the same ones. If another tab builds at the ford in view, this one calls off its crossing, puts down the slab in hand, and forgets what it could undo. The page also works by touch or by keyboard, and its help lists the keys. It fits any screen from 320 pixels wide. A swipe scrolls the page, unless it starts on a slab, or in the picture while a slab is in hand.

## The rules

From [the brief](SPEC.md):

- Stones only push, and a stack stands only if those pushes can balance all its weight.
- The crossing is tested at every marked footstep.
- Slabs have whole-number sizes and weights, and each is used at most once.

Decided here, where the brief is silent:

- Slabs lie on a grid, between the flags and no higher than 8. There's no friction, and stones that are side by side don't push on each other, so every push is vertical, and a row that's wedged between high banks gets no help from them. A slab that balances exactly on an edge stands, and one that only meets a corner doesn't.
- The stack has to stand after each move. A move that topples it is shown, and then taken back. Moving a laid slab is one move, so it can be slid along under its load.
- There's a footstep in the middle of each column, on the highest stone there. Nobody steps into water, or up or down by more than 2.
- The walker weighs 3. The donkey starts once she's over, with 4 on its front hooves and 4 two columns behind, or 7 and 7 on Market Day.
- If several sets of pushes would do, the arrows show one that favors the middles of the contacts. A push of zero isn't painted, and between footsteps the arrows glide.
- The first slab to lose its support is the lowest one that moves in the collapse. If two parts could each fall, one is named and both go. The tumble that follows is only an animation, in which a slab may land on a bank instead of in the stream, and one that should follow another down may be pinned by it instead.
- A fall is blamed on the footstep that sinks. If one sinks under each pair of hooves, it's the front one, even if its slab only goes because the other does. The slab that's named is the first in the collapse that sinks that footstep. The order that slabs were laid in changes neither.
- Undo ends on leaving a ford, or reloading. Start over doesn't ask first.
- Everything is kept in the browser's local storage.
- Saved stars are believed, so a player can edit their own.

## Hints

A laid slab is a stray if the plan doesn't have it where it lies.

- If the plan's next move has room and would stand, Hint gives it.
- Otherwise it outlines a stray that can go without a fall, and says to put it on the pile. It takes the one with the highest top, and then the leftmost. If there's none, it says to start over.
- Once the plan is in place, it does the same for any strays. Only with none left is every slab "in its place".

So from any stack, doing as the hints say topples nothing, and ends in a crossing. That's so at [your own fords](#your-fords) too, unless one is untried, or its plan must be slid or propped.

## Carrying on

Once a traveler has tipped a slab, even during the tumble, **Carry on** appears beside Send them over. Its key is C.

**Where they start.** The traveler who fell starts three footsteps before the one that the news named, on the stack as it now is. For the donkey that's where its front hooves are, even if the news named the footstep under its hind ones, and the walker is already over. If that would be before footstep 1, that traveler starts from their usual place. From there it's like any crossing. Carrying on never changes what's built, or what can be undone or redone.

**The footsteps that are left out are still tested,** as the brief requires, though they aren't shown. A mend may have spoiled one of them. Then the walk picks up three footsteps before that trouble instead, with the traveler who meets it. So Carry on always ends as Send them over would.

**How long it stays.** It stays through building, hints, Undo, Redo, renaming and calling them back, and a later fall replaces the one that it goes by. A move that topples, or a walker who stops short, neither brings it nor takes it away. It goes after a win, Start over, leaving the ford, a reload, any other change to the ford's settings, or another tab's building there. It's only offered at the ford, and in the tab, where the fall happened. Like Send them over, it's hidden while a slab is in hand or the travelers are walking, and C does nothing while it isn't shown.

## Your fords

**Making.** Make a ford starts from a copy of the ford in view, with no story and no slabs laid. Opening the form calls off a crossing, and canceling it changes nothing. A ford can be kept only if all its numbers are whole, and it has:

- a name of 1 to 30 characters, once trimmed, counted in Unicode code points
- 12 to 32 footsteps
- two banks, each at least 2 long and 0 to 3 high, with water between them
- up to two rocks at height 0, each 1 to 3 wide, with water on both sides
- 1 to 12 slabs, each 1 to 9 wide and 1 to 3 high, and weighing 1 to 20
- a donkey with 1 to 9 on each pair of hooves.

**Keeping.** Kept fords are listed under Your fords, alike in every tab, and play by the usual rules. Names may repeat. Deleting one asks first. Their stars don't count toward the village's 24. Nothing that's done to one ford alters another's stack or stars.

**Trying.** A new ford is untried, with no stars, hints or link, until its maker gets both travelers over. That stack becomes its plan, and only a crossing on fewer slabs replaces it. Stars go by the plan.

**Changing.** Renaming loses nothing. Any other change makes the ford untried again, and clears Undo. If only the donkey's weight changes, with or without the name, the stack stays. After any other change, the laid slabs that the ford still has stay only if they could be laid straight into place there, in some order, standing after each. Otherwise they all go back to the pile, and the page says why. A laid slab that's resized keeps its lower left corner. Another tab's change calls off a crossing, but its renaming doesn't. If another tab has changed or deleted the ford by the time you press Keep, yours is kept as a new ford.

**Sharing.** A link holds the ford and its plan, and needs no server. Opening it adds the ford on bare banks, with no stars, or goes to one of your fords that already matches in everything but the order that the plan was laid in. A link waits while a ford is being made, and leaves the address once it has been opened. A received ford can be shared or copied, but neither it nor its plan changes. A link that's unreadable, breaks a limit or has a plan that doesn't cross is refused, and changes nothing. **A link's plan is checked for crossing, but not for how it was built,** so there may be no moves that build it. Nor is a stack or a plan that's already saved.

**Hints.** If the plan's slabs can be laid straight into place in some order, standing after each, hints follow such an order. That includes laying a slab under an overhang, and a slab that's just like the plan's will do. Otherwise Hint outlines the whole plan, and says that some slabs must be slid or propped.

## Limits

- Two tabs that save at once, within milliseconds, can lose a move. A crash of the browser can lose the last minute's changes.
- A damaged save hides all of a player's own fords, with no warning.
- A slab that's wedged between high banks may only lean as it falls.
- A window that's 701 to 714 pixels wide, and has a scroll bar, can hide the donkey's weight.

## What's proved

The proofs are about the rules, and have three limits in common:

- **The page around the rules is only tested.** That includes reading the pointer, the form, the address and the browser's storage, knowing which ford is in view, and painting or wording the answers.
- **The solver isn't proved.** It says whether a stack stands, and which slabs a fall needs. Its answer is **checked on every call**, by checks that are proved (checks.stet), and a wrong one would panic.
- **A panic isn't ruled out,** whether from that or from an overflow.

The files are in site/src/rules, unless a folder is given.

**Building**

- **No slab is laid twice.** Each keeps its size, turned or not. None shares a square with another or with the ground, or reaches past the flags or above 8. Any place whose squares are free has room for a slab from the pile (layout.stet).
- **What you've built stands.** It has pushes that never pull, act only where stones touch, and exactly balance the weight and the leverage on every slab (statics.stet, loading.stet, stack.stet).
- **A move that topples changes nothing,** in the stack or in what can be undone. Any other move is made, and shifts no other slab (play/building.stet).
- **Each contact has one arrow, and the arrows balance every slab,** at rest and at each footstep that holds. None pulls, or acts outside its contact. That's exact until the numbers are rounded for painting. Between footsteps the arrows just glide, and needn't balance (contacts.stet, play/arrows.stet, play/journey.stet).

**Hints**

- **A hint never topples anything.** A move that's hinted has room and stands, and so does what's left when a slab is put on the pile as hinted (play/hints.stet). Which slab is chosen, and that the hints end in a crossing, are only tested.
- **The mason only says that every slab is in its place if her whole plan is laid, and nothing else** (play/hints.stet). For a maker's plan that's only tested.

**Falling**

- **A fall is fair.** No upright pushes could have held the stack, whatever their sizes, at any quarter of a column along its contacts, ends included (virtual_work.stet).
- **The slab that's named has lost its support.** One of its ends goes down, and it's the lowest slab in its collapse. A collapse has no needless slab: if any one were held still, its others couldn't fall. If two parts could each fall, nothing is proved about which is named (stack.stet, solver.stet).
- **The footstep that's blamed for a fall has a foot on it, and sinks.** None further on sinks, in that collapse or in any that comes before or after it. The collapse that's kept for naming a slab is one that sinks that footstep (blame.stet, play/journey.stet).
- **When a stride ends in a fall, the order that slabs were laid in changes neither the footstep that's blamed nor that collapse** (blame.stet, crossing.stet). That it's the same stride in every order is only tested.
- **The slabs that stay up in a fall stand where they stood.** All those in the collapse go. Any other goes only in a fair fall of its own, with or without a foot on it (stack.stet).

**Crossing**

- **No footstep is skipped.** A crossing isn't over until every footstep is on stone, and has borne the walker's 3, the donkey's front hooves, and its hind ones two columns behind. No step on the way is more than 2 up or down. Only water, a steeper step or a fall can stop it (crossing.stet, footsteps.stet).
- **Carrying on skips no footstep either,** since those that aren't shown are still judged. It picks up three footsteps before the fall, and earlier only if the travelers can no longer get that far (play/journey.stet). How much earlier is only tested.
- **Pressing Carry on doesn't change what's built, or what can be undone or redone** (state/moves.stet). That the walk which follows doesn't is only tested. Remembering a fall saves nothing (state/works.stet), but that a fall stays with its own ford and tab is only tested.
- **Stars are for a finished crossing,** and go by the number of slabs in the stack that was crossed. They go to one ford, which has the ground, pile and donkey of that crossing, and a worse crossing takes none away (win.stet, play/progress.stet, play/shelf.stet). A copy and its original both fit that, so that the right one gets them is only tested. Saved stars are believed.
- **A saved stack comes back as it was,** if it ever stood at that ford. It's judged again when it's read (play/progress.stet, play/shelf.stet).

**Your fords**

- **A ford passes the form's check if it's within the limits above, and not otherwise** (design.stet).
- **A link is made or accepted if its plan crosses, and not otherwise.** Its ford has to be within the limits, and its plan has to use each slab at most once, stand, and bear both travelers at that very ford (link.stet). No ford is received but from a link that passed (site/src/app.stet). The plan may still be one that no moves can build.
- **A link that was given out is never refused, and holds exactly the ford and plan that were shared** (link.stet). Those are what's added, unless one of your fords already matches (play/shelf.stet). Deciding whether one matches is only tested.
- **Making, changing, receiving, crossing, building at or deleting one of your fords leaves your others as they were,** whatever their names (play/shelf.stet). Its wins are never recorded among the village's (play/progress.stet). That the village's stacks are left alone is only tested.
- **A plan is the first stack that its maker crossed on, or a later one with fewer slabs.** A new ford has none, and a received ford and its plan never change (play/shelf.stet).
- **Renaming keeps the stack, the plan and the stars.** Any other change clears the plan and the stars. The slabs that remain all keep their places, or all go back to the pile (play/shelf.stet). Working out which slabs remain, and clearing Undo, are only tested.
- **Slabs that stay through a change can be laid straight into place from bare banks,** in some order, standing after each, unless the stack, the footsteps, the ground and the pile are all as they were. Slabs that fit and stand do stay if only the donkey changed, or if an order is found (play/shelf.stet). That one is found whenever there is one is only tested.
- **An order that's found for a maker's hints has the plan's slabs, and stands after each one that's still to be laid** (play/order.stet). It's only tested that an order is found whenever there is one, that the hints follow it, and that only a slab that's just alike can stand in for the plan's.

The compiler also checks that the page deletes a ford only after a yes, that only a move or Start over adds a step to undo, and that only eight named functions save anything (site/src/app.stet).

## What's only tested

- That the solver always finds an answer. It's compared with the schoolbook rule on generated towers, and run on generated heaps and botched crossings.
- That the page hands the rules the right things: the slab and the place that you chose, and the stack and the ford that you see. The last two are looked at after every event of the page tests, and so is whether the stack that you see is the one that's saved.
- Where a held slab lands, dragging, the keys and saving, also from two tabs at once. Undo and redo are compared with a plain list on generated moves. On generated heaps, the keys reach every place where a slab can land.
- That each of the village's fords has its own name and site, and can be crossed by following its hints from bare banks. A hint says to turn a slab just when it lies the wrong way up. The mason's plans aren't claimed to be the smallest.
- That hints build a maker's plan just when some order does, against a search of every order on generated heaps. The same goes for whether a stack outlasts a change. The slowest hint and the slowest change that were tried, for twelve slabs with no order, each held the page for a second or two.
- That hints lead from generated stacks to a crossing, at the village's fords, and at a maker's that has like slabs.
- That slow swipes reach all of the page on six small screens, that a drag moves only its slab, and that every screen fits at eight widths from 320 to 800. The phones are Chromium's imitations.
- The form, whether a link matches a ford that's already there, and what another tab sees of a change or a deletion.
- When Carry on comes and goes, and that it goes by the footstep in the news. That a fall is only remembered at its own ford is looked at after every event of the page tests. On generated heaps, a walk that's picked up ends just as the whole walk does. On the largest stack that was tried, picking it up took about a tenth of a second.
- That the page does give the stars when a crossing ends.
- That the rounded arrows balance the travelers where they're drawn, at every footstep of the mason's plans.
- The painted arrows, their colors, the marks and the words, against answers worked out by hand, and that the slab that's named is seen to move, as is the first of another part that falls by itself. The canvas is only sampled at a few pixels.

The scenery, the stars' colors, and that all of The Great Flood's weights can be read on a phone, were checked by eye. Nobody has listened to the sounds.

## The code

| In site/src | |
|-|-|
| rules/ | Slabs, statics, the solver, the crossing, a fall's blame, the fords, a win, designs and links, all in whole numbers |
| play/ | Plain functions that turn those into arrows, strides, tumbling, hints and words, and keep moves, stars, drafts and your fords |
| picture/ | Painting on the canvas |
| state/ | The page's vars, and the moves that change them |
| the top | The views, and the page tests |

The page uses Stet's look, icons, tabs, dialog, tooltips, shortcuts and extra/undo. It leaves out extra/sortable, since slabs are dragged to places on a canvas and not into an order; extra/zoomable and extra/gestures, since a whole ford is always in view and a drag moves a slab; extra/data_table, since the form's slabs are groups of fields, with nothing to sort or filter; and toasts, since the news of a fall should stay until the player has acted on it.
