# Reviews

## 2027-01-08, a second review, at d46b39d

One small new bug was found. Everything was tried in Chromium, on the site that `stet release` writes, with touch emulated. The crash bug of the review below is still open, and it happens in the released site too.

### Bug: a tap on a column is lost if another finger is on the screen

**Input.** Open HAND on a touch screen 390 pixels wide, and tap columns 1 and 4 with two thumbs, so that the taps just overlap. Press column 1, press column 4 after 60 ms, lift the first finger 20 ms later, and then lift the second. Neither finger moves.

**The right answer.** The board reads B, or at the least has column 1. README.md says that "a press, by mouse or finger, is a click if the pointer never leaves the place that it pressed", and names only Escape and a canceled touch as exceptions. The browser canceled neither touch.

**What it did.** Neither column moved, and the sentence didn't change, in 10 runs of 10. With the first finger lifted 20 ms before the second landed, the board read B in 10 of 10.

**When it happens.** In either row, and also when the other finger is on no column, as with a thumb that rests at the screen's corner. If the first finger slips 12 pixels, its press does count, though the second is still lost. Nothing saved is harmed, and tapping again works. The Hint buttons ignore overlapping taps too, so the owner may prefer to narrow the rule.

### For the owner to decide

- **A double click on the chart in practice spends the next cell's try,** which a held Enter is kept from doing. In HAND, click columns 3 and 2 and type E, which earns a mark. Clear the board, click columns 1, 4, 3 and 2, and double-click B on the chart. The second click misses cell 2, and E loses its mark for good. Ignoring it would slow down naming a doubled letter. Should it count?
- **With large text on a narrow screen, the chart's letters run into each other's dots.** At 390 pixels, with the browser's font size at 24 in place of 16, M and its dots are wider than their key. At 32, letters are printed over the right column of the letter before, so the dots of D, O, W and X are hard to read. At 1,280 pixels they fit. Should the chart allow for this?

### What else was tried, and held

- Reopening after a real crash, with no early key: a reload or a closed tab at six moments in the first half second, another puzzle's link, a moving mouse, a processor slowed 20 times, and the page's clock a day back or 60 days on. Marks and misses outlast a real crash too.
- A tab that was frozen, or kept for Back, while another tab played. With site data blocked, the page warns and plays on.
- All 555 answers of VOYAGE, typed and then reloaded. The whole shelf by Next puzzle, and on past its end. 230 surprises in a row.
- Back with a dialog open, a `#` in the address, and puzzles named like JavaScript's properties, such as LENGTH and KEYS.
- Each shortcut with the focus on the Practice switch, Ctrl+Z in "Your own word", and a held Enter on Hint and in the chooser. A double click or tap on the shelf doesn't reach the page beneath.
- A pen, a long press, the right and middle buttons, and scrolling during a drag. A key that changes the board leaves no tooltip out of date.
- High contrast in dark and light, and Tab through the page at 320 by 200 pixels.
- Reading through the word list, where no misspelling stood out.

Other browsers, a real phone and a real screen reader weren't tried.

## 2027-01-08, at c31d274

One bug was found. Everything was tried in Chromium, on the page that `stet run` serves.

### Bug: after a crash, a key or a click while the page opens loses finds and stars for good

**Input.**

1. In a new browser profile, type BED in HAND, and quit the browser normally.
2. Start it again, open the page and wait seven seconds. Type GOAD, which solves HAND. Press `/`, type COD and press Enter. Type DIM, which solves COD.
3. After a second and a half, kill the browser and its child processes with SIGKILL.
4. Start it on the same profile, and open `/?word=cod`, the address that the tab had. As the page first appears, press Tab.

**The right answer.** HAND has BED, GOAD and its star, and COD has DIM and its star. README.md says that finds and hints "outlast a crash", and that nothing you do on the page takes away a find, a hint or a star. Without the Tab, they do all come back, in 14 runs of 14.

**What it did.** HAND has only BED, COD has nothing, and both stars are gone, in 14 runs of 14. There's no warning, and neither a reload nor a restart brings them back. A letter, or a click on the page's background, does the same as Tab.

**When it happens.** The key has to come while the page is starting, up to about the time that it's first painted. One key 0.1 or 0.2 seconds after opening the address lost the finds, and one at 0.4 seconds didn't. With the processor slowed six times, one key at 0.2, 0.4, 0.7 or 1 second lost them. So did typing steadily as the page opened, in 5 runs of 5. With Tab, nothing was lost when the page was reopened at `/` or `/?word=hand`. What goes is the progress from shortly before the crash.

### For the owner to decide

- **Undo gives a second try at a cell in practice,** though How to play says "You get one try". README.md has this as a rule. The second try counts too, so it can cost marks: in HAND, click columns 1 and 4, type B, press Undo and type L, and B loses the mark that it had just earned. Should a second try count?

### What else was tried, and held

- 2,530 random clicks, drags, swaps, letters, erases, clears, Undos and turns of the switch, in ten puzzles. After each, the columns' places, the letters, the finds and the marks agreed with a separate model that takes its alphabet from Unicode. So did each puzzle's number of answers, up to VOYAGE's 555.
- 500 steps and then 500 Undos. Ctrl+Z with Caps Lock and on a Russian layout, and `/` on a German one. Held Enter, a double click, and clicks with Shift or Ctrl.
- Keys in both dialogs, with the focus on a button, on the dialog and on nothing.
- Links with capitals, spaces, accents, bad escapes, no word and 5,000 letters. Back, and choosing the same puzzle again.
- Real crashes with no early key: a new player, two crashes in a row, and three tabs reopened at once.
- Full storage, where the page warns and plays on. Practice by touch at 390 pixels, and the longest puzzle at 320.
- The gaps that README.md names. Two tabs lost a save only when a script made both save at once, and never when keys were sent to one and then the other. The list lacks some real words, such as WIFI, which the owner has accepted.

Other browsers and a real screen reader weren't tried.
