# Reviews

## 2027-01-08, of 6253b08

One bug was found. It's small, and loses no data.

### What was tried

The built page was played in Chromium by mouse, keys and touch, on a desktop and on a phone both ways up.

- **Carry on:** during the tumble, twice running, with Caps Lock, behind a dialog, after a renaming or another change, and in two tabs.
- **Links:** repeated, cut off, deeply nested, with huge numbers or 5,000 slabs, and with markup, emoji or a village ford's name in them.
- **Saving:** reloads, two tabs at once, and a full storage that was then freed.
- **The solver:** a search through some 200,000 heaps of up to twelve slabs for one that overflows it, run as a native build. None panicked. Three of the hardest were also played in the page. The slowest hint took 1.4 seconds.

### Bug: when each pair of hooves tips a slab, the hind footstep can get the blame

**Input.** At The Brook, make a ford with 12 footsteps, a near bank of length 4, a far bank of length 5, and a rock 1 wide at footstep 6. Give it just two slabs, each 3 wide and 1 high, of weight 3. Leave the banks at height 0 and the donkey at 4. Lay one slab at footsteps 7 to 9, **and then** the other at 3 to 5. Send them over.

**The right answer** is "At footstep 7, the donkey tipped the 3 × 1 slab of weight 3", with the red × on 7, and Carry on starting the donkey on 4. Its front hooves are on 7 and its hind ones on 5, and each pair tips its own slab. README.md says of a fall's footstep: "If one sinks under each pair of hooves, it's the front one."

**What it did.** Both slabs are seen to tip, but the news says "At footstep 5". The × is on 5, footstep 7 is marked green though it gave way, and Carry on starts the donkey on 2. The very same stack gives the right answer if the slab at 3 to 5 is laid first.

### For the owner to decide

1. **A maker can share a ford that nobody can cross, without knowing it.** README.md warns that a link's plan may not be buildable, and it takes no tampering to get one. Make a ford with 12 footsteps, a near bank 5 long and 0 high, a far bank 3 long and 2 high, a donkey of 1, a 9 × 1 slab of weight 1 and a 1 × 1 slab of weight 20. Lay the long one at 1 to 9, and the small one on it at 1. Change the near bank's length to 4, which keeps the stack, and then cross and share. The friend is offered three stars for 2, and Hint says that some slabs must be slid or propped. But from bare banks the long slab stands nowhere, wherever the small one is. Should a plan count only if it was built since the ford's last change?
2. **Carry on doesn't always start where the ticket says.** At The Brook, lay the 6 × 1 slab of weight 3 at 11 to 16 and the 2 × 1 slab of weight 4 on it at 15 to 16, and the donkey falls at 11. Put that last slab on the pile, move the one of weight 8 to 15 to 16, and carry on. The walker sets out, not the donkey, and falls at 8. That's deliberate, since the brief has every footstep tested, and README.md and the help say so. Is it what you want?
3. **Two tabs that save at the same instant can lose a move,** even at different fords. It happened in one of ten scripted tries, and that tab also lost its Undo and said that the slabs "were moved in another tab". README.md names this limit, and a person could hardly hit it by hand.
4. **The donkey's weight can be missing in a window 701 to 714 pixels wide** that has a scroll bar. At Market Day, at 708 by 560, its number is cut off by the picture's edge and the line of words isn't shown. The ticket only asked for 390 by 800, where it's right.
