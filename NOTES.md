# Notes

## Rules that must always hold
1. What's in the box is settled at the start, and nothing that I do changes it.
2. Nothing that I see before I open the box depends on what's in it.
3. Every count of survivors is exact, whatever order the limits come in.
4. I get one opening and one decision, and once the box is open no edit changes my score.
5. I get the practice data that I pay for, I keep it, and I can't spend computing time that I don't have.
6. Claiming a particle that isn't there always loses points, and a wrong decision never scores more than the right one.
7. Every hunt can be won: some table is good enough to expect five sigma from the particle.
8. My total counts every hunt of the sitting, once.
9. A fair test counts every practice collision that I bought after saving that page, and none that I had before.
10. A page gives me back exactly the table that I saved.
11. The notebook tells me nothing about a sealed box, and changes neither the box nor a score.
12. When u takes back a step, my table and my pages are exactly as they were before it.
13. A deleted page that u brings back has its own number and its whole test.
14. Before the verdict, I'm warned of every thin forecast or promise on the screen that gives it, and of no other.
15. Saying no to a question leaves my hunt exactly as it was.

## Other rules
These are the ones that neither SPEC.md nor README.md gives.

**The hunt**
- The particle differs from the background in mass and three other measurements, and the other two are decoys. The numbers of signal and background collisions in a box vary as Poisson counts do.
- Practice starts with 50 signal and 1,000 background collisions. Doubling it costs 1, 2, 4, 8 and then 16 hours, out of 31 for each hunt.
- A seed's first number has 32 bits, and its second has 64.

**The table and the plot**
- Readings and limits are whole steps on a scale of 61. A reading that's right on a limit is kept, and a limit stops at its row's other end.
- A row shows what survives that row alone and what survives all the other rows, and the last line shows what survives them all. A number with ~ is practice background scaled to the size of the box, and not a count.
- From the opening to the decision, a bar's height stands for the same number of the box's collisions in both of the plot's panels. Each panel's "max" is its own tallest bar.

**The figures**
- If no practice background survives, a forecast supposes that half a collision did. Its ± is one standard deviation of its error, from the sample's size alone, supposing that at least one collision passes and one fails. A fair forecast follows the same rules, on its page's test sample.
- Significance is rounded to a tenth. Other than the fair σ, it's the Poisson likelihood ratio, and leaves out the forecast's ±.
- If n collisions pass in the box, k pass of the test sample's background, and t is that background's size over 4,000, the fair σ is √(2n·ln(n(1+t)/(n+k)) + 2k·ln(k(1+t)/(t(n+k)))). It's negative when n·t < k, and a term whose count is zero is zero.
- The question before opening gives the table's fair promise, the counted box its fair forecast and fair σ, and the report its fair background, promise and σ. Each says "untested" unless the limits are exactly those of a page with a test.
- A thin figure's warning is "rests on N practice collisions". In the open box each has a line under its own forecast, which the plot gives up, and behind a dialog the lines below the table are left out if they have one. The notebook marks thin promises in both columns, even after the verdict, and says what the mark means whenever it shows one. The report has no warning, and nor has the earlier promise that m recalls.

**The notebook**
- Each hunt starts with empty pages. s, or an m that buys data, saves the table on the lowest free page, unless it's already on one, which keeps its test, or none is free. The screen says which of these happened.
- Deleting a page leaves the others their numbers, and a table that's saved again starts afresh. Enter and d do nothing on an empty page.
- The notebook hides the table and the plot, and opens at page 1. It lists each page's promise on all the practice data, what passes of its test sample and its fair promise, and shows the picked page's limits.
- From the opening on, nothing is saved or deleted. Until the decision, the notebook can't be loaded from and shows nothing from the box. Afterward each page also shows its true reach.

**Undo, messages and questions**
- u works at the table and in the notebook, which stays open, and in no other dialog. It skips any key that changed nothing, such as an m that bought nothing, and says "Nothing to undo." when no step is left. Taking back a move or an x puts the cursor where it was for that key, and otherwise u moves neither the cursor nor the picked page.
- A message lasts until the next edit, s, m, u, opening or decision. d ends only what was said of saving or undoing. The notebook shows u's message and no other.
- m asks only if it could buy, and gives the price. There y buys without saving the table. In any question, Esc or n says no, q asks to quit, and other keys but y do nothing.
- q's question hides the table and any dialog, and the count of the box waits for it. Ctrl-C never asks. In a window that's too small, the game waits and takes no key but q, which quits at once.
