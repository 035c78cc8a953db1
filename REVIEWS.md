# Reviews

## 2027-01-08, at d427d4f
One bug, which only shows on a large plan. I found no wrong bill, tape, shift or outlook.

### What I tried
All of it was on the built program, in a terminal.
- 200 runs of 50 random steps (move, turn, rebook, draw, fix, remove, layouts, `b`, `s`, `o`, `E` and undo) against a separate model. The saved plans, bills, tape lengths and outlook totals all agreed. So did README.md's figures for the example club.
- Twenty odd ways of writing a booking, long and non-Latin names, pasted text, and screens from 1 by 1 to 300 by 100.
- Files that were empty, doubled, misspelt, piped in, reached by a link or named in Latin-1. Files that were deleted, replaced or cut short while open. Two people with one file.
- The largest field, with 234 pitches, with three of 980 by 980 m, and with 33 MB of ground. With 234, the page for five seasons took 6 to 7 seconds here, where README.md says about 3.

### Bugs
**1. An Esc that's pressed while the program is busy is lost, so later keys make and save shifts that the user turned down.**
- Input: a bare field of 1,000 by 1,000 m, with 234 pitches of 100 by 64 m. At every 110 m east and 74 m south, from 5 and 5, put one that's booked `Sat 10-15` and one that's booked `Sun 10-15`. Press `o`. Before the page appears, press Esc, `e` and Enter, half a second apart. Esc has to be the plain byte 27, as in an ordinary terminal, and not the longer code that test/largest.py sends.
- Right answer: Esc closes the outlook, `e` opens the pitch's form, and Enter accepts it unchanged. Nothing moves. That's what the same keys do once the page has appeared, and NOTES.md only drops a letter that's within 50 ms of Esc.
- What it did: it ignored Esc and `e`, and said "Made 117 shifts, saving 40,950.00 this season". The 117 moves were saved. `u` takes them back, but only in that run.
- It also happened on 400 by 400 m, with 30 such pitches and ten seasons, where 15 moved. On the largest field, `s`, Esc, `a`, `1` made the first suggested shift, where it should have started a full-size pitch.

### For the owner to decide
These follow the ticket, README.md or NOTES.md, but each could hurt someone. I saw each one happen.
1. **An evening that's typed as `8-9:30` is taken for the morning, so a clash is missed.** In the example club, Under 10s is given `Wed 8-9:30` without a word, on the grass where First XI plays `Wed 19-21`. `Wed 20-21:30` is refused.
2. **Quitting doesn't notice that the file has gone.** Make a change, and then delete the file, cut it short or copy an older one over it. `q` exits with 0, with no warning and no rescue file, though the program held the only whole plan. It only notices if there's another change.
3. **`b` can rebook an unrelated pitch that the program gave the same name.** A new pitch's name is only unused in its own layout. In the example club, press `n` and add a 5v5 pitch, and then add a 7v7 in As usual. Both are offered "Pitch 5", and `b` on one replaces the other's bookings.
4. **`b` makes two copies of a layout differ, if a name is used twice.** Rename Under 8s to `Under 12s`, and press `n` and `b`. The real Under 12s loses its Tuesday game in As usual, and keeps it in Layout 2. The message only says that 1 layout changed.
5. **`b` books games on a pitch that has a post in its way, and doesn't say so.** The report warns of the post, but the outlook doesn't.
6. **Making the field smaller drops what was drawn there, without a word.** A fence in the strip that's cut off doesn't come back when the size is put right. `u` restores it, but only in that run.
7. **Work that shows "Not saved" can still be lost in two ways.** If the plan's folder has gone, as with an unplugged stick, and the terminal is closed, there's nowhere to rescue or print it. And on the largest field, `s` and 150 digits typed ahead outlasted the two minutes after SIGTERM, so no rescue file was written.

## 2027-01-08, at 059eb13
A second look, where the review above didn't go. I found no new bug. The code hasn't changed, so its bug and its seven points still stand.

### What I tried
All of it was on the built program, and the keys were typed in tmux at 80 by 24.
- 300 new pitches on 60 random fields with fences, paths and posts, against a separate search. 218 started where NOTES.md says, and the other 82 had no room and were refused.
- Pegging out those pitches from the printed lengths and sides. All 716 corners without a `*` were within 3.1 cm.
- Plans that were made by the builds of 07ab528, 21d01c2 and f41eff0. Each opens, with the same bills and tapes.
- Thirteen ways of ending with unsaved work, on the example club and the largest field. They included Ctrl-Z and then `kill`, `exit`, `bg` or a closed terminal, two signals, and Ctrl-C straight after `q`. Each left a rescue file.
- 25 uses of `kill -9` during saves, a limit on a file's size, a missing folder, a name of 255 bytes, a dangling link, and rescue names that were taken by a link or a folder. Edited files with a byte-order mark, CRLF, an unknown key or a repeated one. I ran as root, so I couldn't try a file that may not be written.
- 38 odd prices, posts and sizes in the settings, other terminals' codes for keys, and names with joiners or flags.
- 690 pitches, 200 layouts, painting a million squares, and ending 30 seasons of the largest field and undoing them. The slowest single key, apart from `o`, was looking for room on a full field, at about 4 seconds.

### For the owner to decide
These follow README.md or look deliberate, but each could hurt someone. I saw each one happen.
1. **The plan that's printed as a last resort can be too long to copy.** In the example club, press `o`, Enter, `E` and `y` four times. Move the plan's folder away, as if a stick were unplugged, and press `n` and `q`. It prints 181 KB, or about 2,260 rows, and says to copy that. With tmux's usual 2,000 rows of history, the start had gone, and with it every layout and pitch. After just one season it's 110 KB. The output can't be sent to a file, since the screen won't open then, and `q` doesn't ask first. The message says that the file "has changed", and not that it's missing, so nothing suggests plugging the stick back in.
2. **Clearing damage with `g` also wipes out fences and paths, without a word.** The sidebar calls it "fresh grass", and doesn't say that it differs from `0`, which leaves them alone. In the example club, draw a box from 110 to 120 m east, down the whole field, and press `g`. The path goes. Esc, `L` and Enter then put First XI down across the real path, for a lower bill.
3. **`X` removes a whole layout without asking, and it's what `x` becomes with Caps Lock on.** `U` then undoes nothing, and clears the message that said what was removed. `u` brings it back, but only in that run.
4. **A rescue file doesn't keep the plan's permissions.** A plan that only its owner could read (600) was rescued to a file that anyone could (644). An ordinary save keeps them.
