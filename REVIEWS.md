# Reviews

## 2027-01-09, at 0c15679
**No bug found.**

### What I tried
All of it was in the built program, on a terminal.
- About 120,000 random keys, singly and in bursts, over many hunts and through every stage and dialog. I compared the screens with a separate model of the limits, the picked row, the pages and their tests' sizes, undo and the hours. I also worked out the forecast's background and ±, the promise, the fair σ and the score from the figures on the screen.
- Deleting a page and getting it back, a full notebook, all 31 hours of data, tables that pass nothing, and the largest seed and malformed ones.
- 300,000 steps and then m. That took 137 MB, and nothing stalled or crashed.
- Pasted text, invalid bytes, other terminals' key codes, keys typed before the first screen, and shrinking the window in the notebook, the question and the count.
- 300 boxes, of which 141 had the particle. Their background averaged about 4,000, with it or without.

### For the owner to decide
README.md or NOTES.md allows each of these, but a player could be hurt by it. The cases use two tables:
- A is Mass 174 to 192 GeV, Angle 0° to 102°, Tracks 42 to 62 and Flight path 170 to 400 µm.
- C is Mass 164 to 180 GeV, Energy 130 to 300 GeV, Missing energy 42 to 114 GeV and Tracks 2 to 25.

1. **Should u reach past a purchase?** The ticket has it go back to the start of the hunt, but a slip that's followed by m is final. This is the open question in NOTES.md.
   - Seed 4. Set A, and press x on Flight path, then m and u. It says "Nothing to undo." The row is still clear, and no page has A.
   - Seed 4. Set A, press m four times, delete page 1, and press m and u. The old test, on 15,000 background collisions, is gone for good. Page 1 now has 16,000, where it would have had 31,000.
2. **Should m ask first when the notebook is full?** Seed 2. Fill the nine pages, set C and press m five times. Each m says that the table wasn't saved, but only once it has spent the hours. That's 310 points, and C can no longer get a fair test in this hunt.
3. **Should the notebook's list warn of a fair promise that rests on little?** Seed 26. Set Mass 152 to 164 GeV, Energy 145 to 295 GeV, Angle 0° to 108°, Missing energy 0 to 118 GeV, Tracks 2 to 21 and Flight path 10 to 600 µm, and press m. The list gives a fair 9.3σ, on 0 of 1,000, and the true reach is 4.8σ. The warning only comes in the question before opening. README.md says that picking the best page flatters it "a little". With nine tables near par and one purchase, over seeds 1 to 30, the best page's fair promise averaged 5.8σ, and its true reach 4.7σ.
4. **Should q ask first?** It's next to w on the keyboard, and pressing it in place of w ends the sitting at once. The verdict is never shown, and nor is the seed, so that hunt can't be played again.

## 2027-01-09, at 25b00d2
**No bug found.** The four questions above are still open.

### What I tried
I looked where the last review didn't. In the built program, on a terminal:
- About 1,400 screens from 48 hunts, sealed, open and judged, in windows from 80 by 24 to 250 by 60. I recounted every count and bar from the raw collisions, and checked the bars' colors and the cursor.
- The ticket's eight cases, and 25 random hunts played again from the seeds in their verdicts.
- q, Ctrl-C and signals in each dialog and during the count, Ctrl-Z and fg, a closed terminal, pipes, NO_COLOR and other kinds of terminal.
- 60,000 steps, and then quitting, opening, starting the next hunt or undoing them all. With all the data, a key takes about 2 ms.

In a scratch program that calls the game's modules:
- 410,000 hunts. None crashed, and half had the particle, whatever its name. The par table's evidence averaged 5.0σ with it and 0.0σ without.
- In 60 hunts, the practice data and the box's background followed the true odds, and the signal was spread evenly through the opened box.
- In 1,000 hunts, a wider search never beat the par table by more than 0.02σ.

By NOTES.md's formula, background alone reaches a fair 3σ in under 0.4% of boxes, for the backgrounds and test sizes that I tried.

### For the owner to decide
5. **Should the warning stay on the screen while the player decides?** NOTES.md says that a forecast that rests on fewer than ten gets a warning. It gets one at the table, but the counted box shows the same forecast, and the fair one, without it.
   - Seed 4. Set A, which promises 9.3σ and "rests on 1 practice collision". Press o, y and Enter. The screen gives 17 against 4.0 ± 4.0, and 4.8σ "if that background is right", with no warning. The true evidence is 0.3σ, and c scores -500.
6. **Should a seed with the same number twice be safe to play?** With one such as `--seed 42-42`, the particle's name on the first screen gives the answer away. A wimplet, gloomino, snarkon, tiptoeon, phantino or murkon always exists, and the other six never do. That held for 1-1 to 120-120 in the built program, and for 10,000 such seeds in the scratch one. A verdict will hardly ever show such a seed, but a player could make one up for a friend, and README.md only warns of giving one number.
