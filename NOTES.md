# Notes

## Open questions
None.

## Rules that must always hold
1. What's in the box is settled at the start, and nothing that I do changes it.
2. Nothing that I see before I open the box depends on what's in it.
3. Every count of survivors is exact, whatever order the limits come in.
4. I get one opening and one decision, and once the box is open no edit changes my score.
5. I get the practice data that I pay for, I keep it, and I can't spend computing time that I don't have.
6. Claiming a particle that isn't there always loses points, and a wrong decision never scores more than the right one.
7. Every hunt can be won: some table is good enough to expect five sigma from the particle.
8. My total counts every hunt of the sitting, once.
9. A fair test counts every practice collision that I bought after saving that page, and none that I had before.
10. A page gives me back exactly the table that I saved.
11. The notebook tells me nothing about a sealed box, and changes neither the box nor a score.
12. When u takes back a step, my table and my pages are exactly as they were before it.
13. A deleted page that u brings back has its own number and its whole test.
14. Before the verdict, I'm warned of every thin forecast or promise on the screen that gives it, and of no other.
15. Saying no to a question leaves my hunt exactly as it was.

## Other rules
- Readings and limits are whole steps on a scale of 61. A reading that's right on a limit is kept, and a limit stops at its row's other end.
- A row shows what survives that row alone and what survives all the other rows, and the last line shows what survives them all.
- The table is locked from the opening to the decision. Afterward it can be edited again, for no points.
- The particle exists in half of all hunts. The numbers of signal and background collisions in a box vary as Poisson counts do.
- In each hunt the particle differs from the background in mass and three other measurements. The other two are decoys.
- Practice starts with 50 signal and 1,000 background collisions. Doubling it costs 1, 2, 4, 8 and then 16 hours, out of 31 for each hunt.
- If no practice background survives, the forecast supposes that half a collision did.
- A forecast or promise is *thin* if it rests on fewer than ten practice background collisions. A thin forecast gets the warning "rests on N practice collisions" at the table, in the question before opening and in the open box, and so does a thin fair one. In the open box, each warning has a line under its own forecast, which the plot gives up.
- If m's figure for the fresh data is thin, its message says how many that rests on. The earlier promise that it recalls has no warning, and nor has the report.
- At every stage, the notebook puts "?" straight after each thin promise, in both columns, and says what that means whenever it shows one.
- While a dialog is open, the lines below the table are left out if they have a warning, since the dialog could cover just that.
- A forecast's ± is one standard deviation of its error, from the practice sample's size alone. It supposes that at least one practice collision passes and one fails, and leaves out the box's own luck.
- Significance, other than the fair σ, is the Poisson likelihood ratio, rounded to a tenth. It leaves out the forecast's uncertainty, which is shown beside it for the player to weigh. Below zero it earns no points, and costs none.
- A number with ~ is practice background scaled to the size of the box, and not a count.
- The opened box shows no labels, and takes no decision until it has been counted. Which collisions were signal is revealed with the verdict.
- From the opening to the decision, the plot's two panels have one scale: a bar's height stands for the same number of the box's collisions in both. Each panel's "max" is its own tallest bar.
- Each hunt starts with nine empty, numbered pages. A table is saved on the lowest free page, unless it's already on one, which then keeps its test, or none is free. The screen says which of these happened.
- An m that buys data first saves the table in the same way. An m that buys nothing saves nothing.
- If m could buy, but the table is on no page and none is free, it asks first, and gives the price. y buys without saving the table, Esc or n changes nothing, q asks to quit, and any other key does nothing. In every other case m doesn't ask.
- Deleting a page leaves the others their numbers, and a table that's saved again starts afresh. Editing the table never changes a page.
- A page's test sample is all the practice data bought since it was saved, and until there is some the page is untested. Its fair forecast follows the usual forecast's rules, on that sample alone.
- The notebook hides the table and the plot, and opens at page 1. It lists each page's promise on all the practice data, what passes of its test sample and its fair promise, and shows the picked page's limits. Enter and d do nothing on an empty page.
- A table has a fair test when its limits are exactly a tested page's. The question before opening gives its fair promise. The counted box gets its fair forecast and fair σ, and the report its fair background, promise and σ. Otherwise each says "untested".
- If n collisions pass in the box, k pass of the test sample's background, and t is that background's size over 4,000, the fair σ is √(2n·ln(n(1+t)/(n+k)) + 2k·ln(k(1+t)/(t(n+k)))). It's rounded to a tenth, and negative when n·t < k. A term whose count is zero is zero.
- From the opening on, nothing is saved or deleted. Until the decision, the notebook can be read but not loaded from, and shows nothing from the box. Afterward each page also shows its true reach, and can be loaded, for no points.
- A step is one key that changed the table or a page: a move, an x, a load, an s or a d. A key that changed neither isn't one. u takes steps back, latest first and however many there are, and there's no redo.
- u never takes back an m that bought data, the page that it saved, the opening or the decision, nor any step before them, and never goes into an earlier hunt. There it says "Nothing to undo." An m that buys nothing doesn't stop it.
- Taking back a move or an x puts the cursor on the row and the end where it was for that key. Taking back any other step leaves the cursor alone, and u never changes which page is picked.
- u works at the table and in the notebook, which stays open, and in no other dialog. What it says replaces any earlier message, and shows in both places until the next edit, s, d, m, opening or decision.
- The seed decides the box, so it's only shown with the verdict. Each later hunt gets a random one.
- A seed is a 32-bit number for the hunt, a dash, and a 64-bit number for the box. `--seed` also takes the first alone, and always gives it the same box. Two numbers must differ: `--seed` refuses equal ones, and a random seed never has them.
- A hunt has to be judged before the next starts. The total lasts for one sitting, and nothing is saved.
- Until the verdict, q asks first, at the table and in every dialog. y quits, Esc or n goes back to just where I was, and any other key does nothing. The question hides the table and any dialog, and the count waits for it. After the verdict q quits at once, and Ctrl-C always does.
- In a window smaller than 80 by 24, the game waits and takes no key but q, which quits at once.
