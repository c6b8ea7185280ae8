# Reviews

## 2027-01-08, at c31d274

One bug was found. Everything was tried in Chromium, on the page that `stet run` serves.

### Bug: after a crash, a key or a click while the page opens loses finds and stars for good

**Input.**

1. In a new browser profile, type BED in HAND, and quit the browser normally.
2. Start it again, open the page and wait seven seconds. Type GOAD, which solves HAND. Press `/`, type COD and press Enter. Type DIM, which solves COD.
3. After a second and a half, kill the browser and its child processes with SIGKILL.
4. Start it on the same profile, and open `/?word=cod`, the address that the tab had. As the page first appears, press Tab.

**The right answer.** HAND has BED, GOAD and its star, and COD has DIM and its star. README.md says that finds and hints "outlast a crash", and that nothing you do on the page takes away a find, a hint or a star. Without the Tab, they do all come back, in 14 runs of 14.

**What it did.** HAND has only BED, COD has nothing, and both stars are gone, in 14 runs of 14. There's no warning, and neither a reload nor a restart brings them back. A letter, or a click on the page's background, does the same as Tab.

**When it happens.** The key has to come while the page is starting, up to about the time that it's first painted. One key 0.1 or 0.2 seconds after opening the address lost the finds, and one at 0.4 seconds didn't. With the processor slowed six times, one key at 0.2, 0.4, 0.7 or 1 second lost them. So did typing steadily as the page opened, in 5 runs of 5. With Tab, nothing was lost when the page was reopened at `/` or `/?word=hand`. What goes is the progress from shortly before the crash.

### For the owner to decide

- **Undo gives a second try at a cell in practice,** though How to play says "You get one try". README.md has this as a rule. The second try counts too, so it can cost marks: in HAND, click columns 1 and 4, type B, press Undo and type L, and B loses the mark that it had just earned. Should a second try count?

### What else was tried, and held

- 2,530 random clicks, drags, swaps, letters, erases, clears, Undos and turns of the switch, in ten puzzles. After each, the columns' places, the letters, the finds and the marks agreed with a separate model that takes its alphabet from Unicode. So did each puzzle's number of answers, up to VOYAGE's 555.
- 500 steps and then 500 Undos. Ctrl+Z with Caps Lock and on a Russian layout, and `/` on a German one. Held Enter, a double click, and clicks with Shift or Ctrl.
- Keys in both dialogs, with the focus on a button, on the dialog and on nothing.
- Links with capitals, spaces, accents, bad escapes, no word and 5,000 letters. Back, and choosing the same puzzle again.
- Real crashes with no early key: a new player, two crashes in a row, and three tabs reopened at once.
- Full storage, where the page warns and plays on. Practice by touch at 390 pixels, and the longest puzzle at 320.
- The gaps that README.md names. Two tabs lost a save only when a script made both save at once, and never when keys were sent to one and then the other. The list lacks some real words, such as WIFI, which the owner has accepted.

Other browsers and a real screen reader weren't tried.
