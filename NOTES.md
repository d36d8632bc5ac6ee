# Notes

## Open questions
- **What does a row count?** The spec has each row show what survives, and says that counts don't depend on the order of the limits. A running total down the table would depend on it. So a row shows what survives that row alone and what survives all the other rows, and the last line shows what survives them all.
- **May the table be edited after opening?** The spec only says that edits can't change the score. The table is locked from the opening to the decision, since tuning on the real sample would inform the decision. Afterward it can be edited again, for no points.

## Rules that must always hold
1. What's in the box is settled at the start, and nothing that I do changes it.
2. Nothing that I see before I open the box depends on what's in it.
3. Every count of survivors is exact, whatever order the limits come in.
4. I get one opening and one decision, and once the box is open no edit changes my score.
5. I get the practice data that I pay for, I keep it, and I can't spend computing time that I don't have.
6. Claiming a particle that isn't there always loses points, and a wrong decision never scores more than the right one.
7. Every hunt can be won: some table is good enough to expect five sigma from the particle.
