# Reviews

## 2027-01-09, at e29bcac
**I found no bug.** Times are from opening the page.

On the page, in Chromium with a GPU that's drawn in software, I tried Take back twice over, mid-drag, after a Sweep, after a hidden minute and with the GPU lost. I also tried the mouse and the space bar together, keys with the focus on the damper, and windows from 1 by 1 to 1100 by 700. I ran the same rules outside the browser for the long cases: 48 sessions of random handling, about 80 fires left at a damper setting for 20 minutes or more, fireboxes packed with each kind of wood, fires fed until they choked, banked fires, and one match at 180 places around logs and rounds. Nothing panicked, and no wood left the firebox. I didn't try a real GPU, or listen to the sound.

### For the owner to decide
README.md allows each of these, or leaves it open. The first three were seen on the page, and the rest in the rules alone.

1. **A stick that's catching can still be called dying, in a grate that has burned down.** Sweep, and burn one stick until the line says "It has burned down to ash." Drop a match on the middle of the bars, and a second later lay a stick on it. The line says "The last embers are dying. New wood may need a match." for three seconds, with the match alight, and then "It's burning gently." The wait for a match only holds the line on cold. Should it hold this one too?
2. **The ledger's Ash goes down as well as up while the fire burns.** In the page's first 16 seconds it went from 0 g to 1 g and back eleven times, and it keeps falling back by a gram as it grows. Each figure is within its gram, but it looks as if ash is being lost.
3. **The ledger stands still while the GPU is away.** Sweep, lay a log, lose the GPU, and press Backspace or Sweep. Laid stays at 1,635 g until the GPU is back, though after the Sweep the line already says that the grate is empty.
4. **The line can ask for a match that can't work.** Bank the embers at about 5:00 and leave them. From about 19:45 it says "The wood is cold. Put a match to the kindling.", with Wood at 0 g and only covered charcoal left. It says the same over kindling that's all covered, which three matches didn't light. Nothing says to lay wood, or to uncover it.
5. **The line can say to open a damper that's fully open.** Lay a log every 100 seconds, five times, shut the damper at 9:55, and open it at 18:15. With 243 g in the bed the grate isn't choked, so "It's smothered. Work the bellows, or open the damper." stays for 70 seconds more.
6. **The line can swing for a few seconds with the damper part shut.** Set it to 50% at 1:00. From 15:22 the line goes to glowing, burning gently, glowing and burning gently in 11 seconds. At 35% from 3:30, it goes from smothered to glowing, smothered and glowing, from 8:55.
7. **The promise doesn't say where to lay the wood.** Bank the middle and right of the embers at 5:00, and ten seconds later lay a stick on the right. The line promises that the embers would light new wood, and the stick doesn't catch. On the left it does.
