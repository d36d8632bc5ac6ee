# Notes

## Open questions
- **What does a row count?** The spec has each row show what survives, and says that counts don't depend on the order of the limits. A running total down the table would depend on it. So a row shows what survives that row alone and what survives all the other rows, and the last line shows what survives them all.
- **May the table be edited after opening?** The spec only says that edits can't change the score. The table is locked from the opening to the decision, since tuning on the real sample would inform the decision. Afterward it can be edited again, for no points.

## Rules that must always hold
1. What's in the box is settled at the start, and nothing that I do changes it.
2. Nothing that I see before I open the box depends on what's in it.
3. Every count of survivors is exact, whatever order the limits come in.
4. I get one opening and one decision, and once the box is open no edit changes my score.
5. I get the practice data that I pay for, I keep it, and I can't spend computing time that I don't have.
6. Claiming a particle that isn't there always loses points, and a wrong decision never scores more than the right one.
7. Every hunt can be won: some table is good enough to expect five sigma from the particle.
8. My total counts every hunt of the sitting, once.

## Other rules
- Readings and limits are whole steps on a scale of 61. A reading that's right on a limit is kept, and a limit stops at its row's other end.
- The particle exists in half of all hunts. The numbers of signal and background collisions in a box vary as Poisson counts do.
- In each hunt the particle differs from the background in mass and three other measurements. The other two are decoys.
- Practice starts with 50 signal and 1,000 background collisions. Doubling it costs 1, 2, 4, 8 and then 16 hours, out of 31 for each hunt.
- If no practice background survives, the forecast supposes that half a collision did. A forecast that rests on fewer than ten gets a warning.
- A forecast's ± is one standard deviation of its error, from the practice sample's size alone. It supposes that at least one practice collision passes and one fails, and leaves out the box's own luck.
- Significance is the Poisson likelihood ratio, rounded to a tenth. It leaves out the forecast's uncertainty, which is shown beside it for the player to weigh. Below zero it earns no points, and costs none.
- A number with ~ is practice background scaled to the size of the box, and not a count.
- The opened box shows no labels, and takes no decision until it has been counted. Which collisions were signal is revealed with the verdict.
- The seed decides the box, so it's only shown with the verdict. Each later hunt gets a random one.
- A seed is a 32-bit number for the hunt, a dash, and a 64-bit number for the box. `--seed` also takes the first alone, and always gives it the same box.
- A hunt has to be judged before the next starts. The total lasts for one sitting, nothing is saved, and q quits without asking.
- In a window smaller than 80 by 24, the game waits and takes no key but q.
