# Reviews

## 2027-01-08, of 6253b08

One bug was found. It's small, and loses no data.

### What was tried

The built page was played in Chromium by mouse, keys and touch, on a desktop and on a phone both ways up.

- **Carry on:** during the tumble, twice running, with Caps Lock, behind a dialog, after a renaming or another change, and in two tabs.
- **Links:** repeated, cut off, deeply nested, with huge numbers or 5,000 slabs, and with markup, emoji or a village ford's name in them.
- **Saving:** reloads, two tabs at once, and a full storage that was then freed.
- **The solver:** a search through some 200,000 heaps of up to twelve slabs for one that overflows it, run as a native build. None panicked. Three of the hardest were also played in the page. The slowest hint took 1.4 seconds.

### Bug: when each pair of hooves tips a slab, the hind footstep can get the blame

**Input.** At The Brook, make a ford with 12 footsteps, a near bank of length 4, a far bank of length 5, and a rock 1 wide at footstep 6. Give it just two slabs, each 3 wide and 1 high, of weight 3. Leave the banks at height 0 and the donkey at 4. Lay one slab at footsteps 7 to 9, **and then** the other at 3 to 5. Send them over.

**The right answer** is "At footstep 7, the donkey tipped the 3 × 1 slab of weight 3", with the red × on 7, and Carry on starting the donkey on 4. Its front hooves are on 7 and its hind ones on 5, and each pair tips its own slab. README.md says of a fall's footstep: "If one sinks under each pair of hooves, it's the front one."

**What it did.** Both slabs are seen to tip, but the news says "At footstep 5". The × is on 5, footstep 7 is marked green though it gave way, and Carry on starts the donkey on 2. The very same stack gives the right answer if the slab at 3 to 5 is laid first.

### For the owner to decide

1. **A maker can share a ford that nobody can cross, without knowing it.** README.md warns that a link's plan may not be buildable, and it takes no tampering to get one. Make a ford with 12 footsteps, a near bank 5 long and 0 high, a far bank 3 long and 2 high, a donkey of 1, a 9 × 1 slab of weight 1 and a 1 × 1 slab of weight 20. Lay the long one at 1 to 9, and the small one on it at 1. Change the near bank's length to 4, which keeps the stack, and then cross and share. The friend is offered three stars for 2, and Hint says that some slabs must be slid or propped. But from bare banks the long slab stands nowhere, wherever the small one is. Should a plan count only if it was built since the ford's last change?
2. **Carry on doesn't always start where the ticket says.** At The Brook, lay the 6 × 1 slab of weight 3 at 11 to 16 and the 2 × 1 slab of weight 4 on it at 15 to 16, and the donkey falls at 11. Put that last slab on the pile, move the one of weight 8 to 15 to 16, and carry on. The walker sets out, not the donkey, and falls at 8. That's deliberate, since the brief has every footstep tested, and README.md and the help say so. Is it what you want?
3. **Two tabs that save at the same instant can lose a move,** even at different fords. It happened in one of ten scripted tries, and that tab also lost its Undo and said that the slabs "were moved in another tab". README.md names this limit, and a person could hardly hit it by hand.
4. **The donkey's weight can be missing in a window 701 to 714 pixels wide** that has a scroll bar. At Market Day, at 708 by 560, its number is cut off by the picture's edge and the line of words isn't shown. The ticket only asked for 390 by 800, where it's right.

## 2027-01-08, of 8b9e3dd

Two bugs were found, both in the layout on touch screens. Neither loses data. The review above wasn't repeated, and no code has changed since, so its bug is still open.

### What was tried

The released site was played in Chromium. Phones and their touches were emulated.

- **The rules, against a separate exact solver:** 110 random makers' fords were built with the mouse in the page, in 1,581 moves, and then walked and opened as links. Every landing, topple, win, refusal and saved stack agreed, and so did the stride at which each traveler fell.
- **The tumble:** 3,000 falls at random makers' fords, run natively. None panicked, flung a slab or buried one in a bank. One jammed (see 2 below).
- **Hints:** from every standing part of each of the mason's plans, where none topples, and from random stacks (see 1 below).
- **The browser:** Back and Forward after a link, coming back to a cached page after another tab had won, plain http, storage that's blocked, cleared or cut short, and 1,000 kept fords.
- **Input:** a whole ford by keyboard alone, double clicks on buttons that give way to others, odd numbers in the form, names with control characters or half an emoji, and screens from 320 pixels wide.

### Bug 1: on a small phone held sideways, the picture can fill the screen, and then the page won't scroll

**Input.** Open The Brook on a touch screen of 667 by 375. The pile and the buttons are out of view below, so flick the page up by its heading. Let it come to rest 270 to 294 pixels down, where only the picture shows. Then swipe up or down, anywhere.

**The right answer** is that the page scrolls on to the pile and the buttons, or back to the fords. README.md says that the page works by touch.

**What it did.** No swipe moves it, even from the screen's edges, so the pile, the buttons and the other fords can't be reached. A reload comes back to the same place. Turning the phone upright frees it. It also happens at 640 by 360, and a shorter window has more places to stick, over 100 pixels of them at 640 by 280. A slow drag doesn't get past the picture at all, so the player has to flick, and hope. At 800 by 390 it's fine.

### Bug 2: once a maker has crossed their ford, the page scrolls sideways on a phone

**Input.** On a touch screen of 390 by 800, at The Brook, press Make a ford and Keep. Lay the 6 × 1 slabs of weight 4 and 3 at footsteps 5 to 10 and 11 to 16, the one of weight 8 at 5 to 6, and the one of weight 9 at 14 to 16. Send them over. For the ticket's very case, then move that last slab to 18 to 20, and send them over again, so that the walker falls.

**The right answer** is a page that's 390 wide. The ticket's case 7 says that at this size, after a fall, "the page doesn't scroll sideways".

**What it did.** From the moment that Share appears, the page is 394 wide and scrolls sideways, with Make a ford running off its right edge. It's the same after the fall, and after a reload. That's slight at 390, but at 360 the button reads "Make a fo" and the page slides by 34 pixels. A window of 390 by 800 with a mouse doesn't show it. The exact width will depend on the phone's font.

### For the owner to decide

1. **A hint can ask for a move that topples, without a warning.** At The Brook, lay the 6 × 1 slab of weight 3 at 14 to 19, and the one of weight 9 on it at 17 to 19. Hint says to take the first and lay it at 11 to 16. Do so, and the other "lost its support", the move is taken back, and Hint says the same again. README.md only promises the mason's hints from bare banks. Should a hint say to clear a slab's load first, as it says "Make room for it first"?
2. **A slab that's wedged between high banks is said to tip, but is seen to jam.** From The Brook, make a ford with a near bank 5 long and 2 high, a far bank 11 long and 3 high, a rock 1 wide at footstep 7, and one 4 × 3 slab of weight 17. Lay it at 6 to 9, and send them over. The news is that the walker tipped it at footstep 8, which is right by README.md's rules. But it only leans a little, and she stays on top with dry feet, so the fall looks unfair.
3. **A damaged save hides all of a player's own fords, and the page says just "None yet."** This was seen by cutting the end off the saved text by hand, and no way was found for a player to cause it. Once a new ford is made, the old text is kept under another key, but nothing in the page brings it back.
