# Reviews

## 2027-01-09, at 0c15679
**No bug found.**

### What I tried
All of it was in the built program, on a terminal.
- About 120,000 random keys, singly and in bursts, over many hunts and through every stage and dialog. I compared the screens with a separate model of the limits, the picked row, the pages and their tests' sizes, undo and the hours. I also worked out the forecast's background and ±, the promise, the fair σ and the score from the figures on the screen.
- Deleting a page and getting it back, a full notebook, all 31 hours of data, tables that pass nothing, and the largest seed and malformed ones.
- 300,000 steps and then m. That took 137 MB, and nothing stalled or crashed.
- Pasted text, invalid bytes, other terminals' key codes, keys typed before the first screen, and shrinking the window in the notebook, the question and the count.
- 300 boxes, of which 141 had the particle. Their background averaged about 4,000, with it or without.

### For the owner to decide
README.md or NOTES.md allows each of these, but a player could be hurt by it. The cases use two tables:
- A is Mass 174 to 192 GeV, Angle 0° to 102°, Tracks 42 to 62 and Flight path 170 to 400 µm.
- C is Mass 164 to 180 GeV, Energy 130 to 300 GeV, Missing energy 42 to 114 GeV and Tracks 2 to 25.

1. **Should u reach past a purchase?** The ticket has it go back to the start of the hunt, but a slip that's followed by m is final. This is the open question in NOTES.md.
   - Seed 4. Set A, and press x on Flight path, then m and u. It says "Nothing to undo." The row is still clear, and no page has A.
   - Seed 4. Set A, press m four times, delete page 1, and press m and u. The old test, on 15,000 background collisions, is gone for good. Page 1 now has 16,000, where it would have had 31,000.
2. **Should m ask first when the notebook is full?** Seed 2. Fill the nine pages, set C and press m five times. Each m says that the table wasn't saved, but only once it has spent the hours. That's 310 points, and C can no longer get a fair test in this hunt.
3. **Should the notebook's list warn of a fair promise that rests on little?** Seed 26. Set Mass 152 to 164 GeV, Energy 145 to 295 GeV, Angle 0° to 108°, Missing energy 0 to 118 GeV, Tracks 2 to 21 and Flight path 10 to 600 µm, and press m. The list gives a fair 9.3σ, on 0 of 1,000, and the true reach is 4.8σ. The warning only comes in the question before opening. README.md says that picking the best page flatters it "a little". With nine tables near par and one purchase, over seeds 1 to 30, the best page's fair promise averaged 5.8σ, and its true reach 4.7σ.
4. **Should q ask first?** It's next to w on the keyboard, and pressing it in place of w ends the sitting at once. The verdict is never shown, and nor is the seed, so that hunt can't be played again.
