# Reviews

## 2027-01-09, at e29bcac
**I found no bug.** Times are from opening the page.

On the page, in Chromium with a GPU that's drawn in software, I tried Take back twice over, mid-drag, after a Sweep, after a hidden minute and with the GPU lost. I also tried the mouse and the space bar together, keys with the focus on the damper, and windows from 1 by 1 to 1100 by 700. I ran the same rules outside the browser for the long cases: 48 sessions of random handling, about 80 fires left at a damper setting for 20 minutes or more, fireboxes packed with each kind of wood, fires fed until they choked, banked fires, and one match at 180 places around logs and rounds. Nothing panicked, and no wood left the firebox. I didn't try a real GPU, or listen to the sound.

### For the owner to decide
README.md allows each of these, or leaves it open. The first three were seen on the page, and the rest in the rules alone.

1. **A stick that's catching can still be called dying, in a grate that has burned down.** Sweep, and burn one stick until the line says "It has burned down to ash." Drop a match on the middle of the bars, and a second later lay a stick on it. The line says "The last embers are dying. New wood may need a match." for three seconds, with the match alight, and then "It's burning gently." The wait for a match only holds the line on cold. Should it hold this one too?
2. **The ledger's Ash goes down as well as up while the fire burns.** In the page's first 16 seconds it went from 0 g to 1 g and back eleven times, and it keeps falling back by a gram as it grows. Each figure is within its gram, but it looks as if ash is being lost.
3. **The ledger stands still while the GPU is away.** Sweep, lay a log, lose the GPU, and press Backspace or Sweep. Laid stays at 1,635 g until the GPU is back, though after the Sweep the line already says that the grate is empty.
4. **The line can ask for a match that can't work.** Bank the embers at about 5:00 and leave them. From about 19:45 it says "The wood is cold. Put a match to the kindling.", with Wood at 0 g and only covered charcoal left. It says the same over kindling that's all covered, which three matches didn't light. Nothing says to lay wood, or to uncover it.
5. **The line can say to open a damper that's fully open.** Lay a log every 100 seconds, five times, shut the damper at 9:55, and open it at 18:15. With 243 g in the bed the grate isn't choked, so "It's smothered. Work the bellows, or open the damper." stays for 70 seconds more.
6. **The line can swing for a few seconds with the damper part shut.** Set it to 50% at 1:00. From 15:22 the line goes to glowing, burning gently, glowing and burning gently in 11 seconds. At 35% from 3:30, it goes from smothered to glowing, smothered and glowing, from 8:55.
7. **The promise doesn't say where to lay the wood.** Bank the middle and right of the embers at 5:00, and ten seconds later lay a stick on the right. The line promises that the embers would light new wood, and the stick doesn't catch. On the left it does.

## 2027-01-09, at a13789f
**I found one small bug,** in the layout on a touch screen. Times are from opening the page.

I looked where the review above didn't. In Chromium I measured the layout in about 2,900 windows, each with a mouse, with a touch screen emulated, and with a large default font. I tried the other mouse buttons, a pen, a second finger on the controls, a held Enter, other keyboard layouts and the tooltips. I measured the sound, which follows the flames and the bellows, and stops when it's turned off, the grate is swept or the frames stop. Memory and the GPU's textures stayed level over five minutes with resizes. In two sessions of random handling on the page, the ledger always added up.

Outside the browser I ran about 470 cases of dropping, dragging and poking wood, both fresh and charred, and none left a piece stuck through another or on a bar. I also lit a New fire at 24 places, and each one that took hold burned down to ash. And I laid each kind of wood on embers of many ages, covered flaming fires, revived smothered ones, and held the bellows down for ten minutes. I didn't try a real phone or GPU, or another browser.

### The bug
**On a touch screen, the controls cover the foot of the bucket in a short window,** as on a phone that's held sideways.
- **Input.** Open the page on a touch screen, in a window of 800 by 360. In a page test, call `tab.add_touch_screen()` before `tab.visit("/")`.
- **The right answer.** Nothing is over the bucket. TICKET.md's case 7 asks for that in this window, where it's used with a finger. README.md says that the controls only touch its foot in a window that's under about 310 high.
- **What it did.** The controls begin at y = 306, and the bucket ends at 311. With a mouse they begin at 318. They overlap it in windows up to about 390 high: by 10 pixels at 568 by 320, and by 16 of its 38 at 740 by 280. That includes at least six of README.md's 81 windows. The tests' own `expect_bucket_and_controls_in_view` fails in such a tab at 800 by 360. A finger can still fill the bucket.

### For the owner to decide
README.md allows each of these, or leaves it open. The last two were seen in the rules alone.

1. **In a small window, the tools cover the grate.** On a touch screen of 320 by 320, they hide the bars, the lowest kindling and most of the ash. Press New fire, and hold a finger on the left end of that kindling: it chooses Round, and strikes no match. A match that's dropped higher up does light it. The bars are covered in windows up to about 525 wide and 370 high, and some of the ash up to about 490 high. With a mouse it's only the ash, up to about 380 high.
2. **A large default font pushes controls off a phone's screen.** With the browser's font at 24 pixels, in a window of 375 by 553, about half of Shovel and of Sweep is past the right edge.
3. **A tooltip can name the wrong tool, and stays up.** Click Poker, move the mouse to the picture, and press 8. Shovel is chosen, but "Poker 1" comes up over the controls, and was still there four seconds later. A click on a tooltip doesn't reach the picture.
4. **A click that just misses the controls lays wood.** With Log in hand, a click in the strip under the controls drops a log in the grate, and so does a click on the ledger.
5. **A large heap of embers can be called dying as it revives.** Shut the damper at 4:00, and open it at 8:00. Over 387 g of charcoal, the line says "The last embers are dying. New wood may need a match." for 13 seconds, and then that they're glowing. It's no better with the bellows.
6. **The promise can fail for a round.** Lay one on the middle of the grate at 5:40 or 6:00, while the line says that the embers would light new wood. The line never turns to burning, and about 200 g or more of it is left cold. A stick or a log catches at both times.
