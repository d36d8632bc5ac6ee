# Before Opening the Box

A particle hunting game for the terminal. A rare particle may be hiding among some 4,000 ordinary collisions in a sealed box. You tune a table of limits on practice data, freeze it, open the box once, and decide whether to claim a discovery.

The practice sample is small, so tight limits can promise 8σ by fitting its accidents, and then let through enough real background to look like a particle. More practice data shows that up, but computing time costs points.

The notebook keeps up to nine tables. Practice data that you buy after saving a table had no part in choosing it, so it's a *fair test*, which gives the table a *fair promise*. Once the box is counted, the table also gets a *fair σ*, which allows for the size of that test. Picking the best of several tested pages still flatters it, since the tests then had a part in the choice. That can be by a whole σ or more.

A forecast or promise that rests on fewer than ten practice background collisions is *thin*, and can be far too good, even if it's a fair one. Until the verdict, each screen that gives one says how many it rests on, except for the notebook, which marks it with "?".

## Running it
It needs a UTF-8 terminal of at least 80 by 24.

    stet build
    tmp/main                   # a random hunt
    tmp/main --seed 3-14159    # a hunt whose seed a verdict showed

A seed's two numbers must differ. One such as 42-42 is refused, since the particle's name would give the box away.

| Key | What it does |
|-|-|
| ↑ ↓, or k j | Pick a row, and plot its measurement |
| Tab or Space | Pick the row's lower or upper limit |
| ← →, or h l | Move that limit, by five steps with Shift |
| x | Clear the row |
| u | Take back your last move, x, load, s or d. Press it again to go further back |
| s | Save the table in the notebook |
| b | Open the notebook. There ↑ ↓ or k j pick a page, Enter loads it, d deletes it, u undoes, and b or Esc closes it |
| m | Save the table, double the practice data, and test the table on the new half. If the notebook has no room for the table, it asks first |
| o, then y | Freeze the table and open the box |
| c or w | Claim a discovery, or withhold the claim |
| f, p, r, n | After the verdict: your frozen table, the par table, the report, the next hunt |
| ? | Help |
| q | Quit. Until the verdict it asks first, since the hunt would be lost |

Buying data, opening the box and deciding are final, so u goes back only as far as the latest of those, or the start of the hunt. There's no redo.

## Scoring
| | The particle exists | It doesn't |
|-|-|-|
| You claim it | 100 points per σ of evidence in the box, and 300 more from 3σ up | -500 |
| You withhold | 0 | 100 points per σ of your table's reach |

A table's *reach* is the significance that it gives a typical box that has the particle. Both reach and evidence use the true background, and not your forecast, and below zero they count as zero. Each hour of computing costs 10 points.

## What's proved
The proofs are about the game's state. What the screen shows of it is only tested, and so is which key does what, except where a rule names the key. They don't rule out a crash or a hang. The next section has the other gaps.

**The box**
- Nothing that you do changes what's in the box, and opening it gives you that very sample.
- Until you open it, nothing that the screen can read depends on what's in it.
- Opening reveals the list of collisions and no more. The seed, and which collisions are signal, are kept back until you decide. That the list is shuffled, so that its order doesn't give the signal away, is only tested.
- Only y opens the box, in the dialog that asks. Only c claims and only w withholds, once the box has been counted.
- No key takes back a purchase, the opening or the decision, or tries one out in secret. You can't move on to another hunt before the verdict.
- No hunt is played from a seed whose two numbers are equal. That other seeds are accepted is only tested.
- Each hunt after the first gets a fresh random seed of two separate numbers. The first number alone decides what the particle is like and makes the practice data, and the second alone decides whether it exists. If you give `--seed` just one number, the box follows from it, and a search could work it out from the screen.

**The counts**
- The survivors for the rows, the total and the plots are counted exactly. That each count is made from the right sample and limits is only tested.
- The order of the limits never changes a count, and another limit never raises one.
- Setting a limit changes just one row, and works at any time but between the opening and the decision.

**The score**
- The box opens once and is judged once. The verdict comes from the box, your frozen table, the computing time and your decision, and nothing changes it afterward.
- Given the evidence and the reach, the points are exactly those under Scoring.
- A false claim always scores below zero, and a wrong decision never scores more than the right one. More computing time for the same result always scores less.
- The total is the sum of the scores of all the sitting's hunts.
- Every hunt has a table whose reach, as the game works it out, is at least 5σ. This is checked as each hunt is made, and the particle is made commoner until it holds.

**Practice**
- Computing time is spent only when you can pay, and press m, or y in the dialog that asks. An m never spends it by itself unless the table ends up on a page.
- You have just the amount of practice data that you paid for, and none is lost or replaced.
- The result that m gives for "the fresh data alone" comes from just the collisions that it added.

**The notebook**
- A table is saved on the lowest free page, unless it's already on a page or none is free. An m that buys data first saves the table in the same way.
- A page keeps exactly the table that was saved, until you delete it or take back the save. Only d in the notebook deletes, and only the picked page. From the opening on, no page changes.
- Loading a page sets exactly its table, and changes no page, data or score. Between the opening and the decision it does nothing.
- A page's test counts every practice collision that was bought after it was saved, and none from before, and its fair forecast is made from just those. A table has that test only if its limits are exactly the page's.
- Saving, deleting and undoing change neither the box, the practice data nor a verdict.

**Undo**
- Setting a table, saving or deleting is one step if it changes the table or a page, and otherwise isn't a step. That one key makes at most one step is only tested.
- Undoing takes back just the latest step, and gives back exactly the game before it: the table, and each page with its number and its test. That holds however many steps you undo.
- A purchase, the opening and the decision each leave nothing to undo. Undoing then changes nothing.
- Only u undoes a step. That no other key puts back an earlier table or page by mistake is only tested.

**The questions**
- While q asks, no key or timer changes the hunt, the count, the dialog beneath, the picked page, the message or the steps to undo.
- In the questions before buying and opening, no key but y changes any of the hunt. That the table's own keys are off while they're open is only tested.
- Before the verdict, the game's own keys quit only by y in q's question, or from the screen for a window that's too small.

## What's only tested
- The other keys, including which row they edit, where u works and puts the cursor, that q asks everywhere, that m asks no more than it must, and that Esc and n say no.
- The drawing and the messages. The counts, bars and forecasts at each stage, the notebook's list, and every line of the report, are compared with a plain model. Two worlds with different boxes and seeds get the same keys, and have to look alike, in color too. So do their notebooks and q's question once the boxes are open.
- The warnings. In drawn hunts and window sizes, each screen before the verdict has to warn of just the thin figures that it gives.
- The program's outer loop: that the first hunt's seed is random and isn't shown early, and that the game is kept from one key to the next.
- The simulation: that the particle exists in half of all hunts, that the box and each purchase of practice data follow the true odds and aren't repeats, and that games with the particle start like those without it.
- The arithmetic of the true odds, the forecasts and the significances, including the fair σ and the evidence and reach that you're scored on. Also that making a hunt ends, and that real boxes bear out its 5σ.
- The balance. Robots play many hunts, to check that overfitting loses, that data is worth buying up to a point, and that guessing earns next to nothing.

Indexes and arithmetic that aren't proved safe are checked at run time.

## The code
| In src/ | What they have |
|-|-|
| collision, selection, counts | Measurements, the table of limits, and its survivors |
| process, theory, hunt | The invented particle, its background and their true odds |
| practice, experiment | The practice data, and what's in the box |
| notebook, fair_test | The saved tables, and how they do on later data |
| sigma, forecast, scoring, verdict | Significance and points |
| seed, draws, desk, game, history | What a hunt is made from, its stages, the seal on the box, and the steps that can be taken back |
| game_proofs | The part of `game` that exists only to be proved |
| app, message, keyboard, view, main | The interface's state, what it last said, its keys and the terminal |
| layout, table_view, summary_view, plot_view, sheet, paint | The parts of the screen |
| dialogs, briefing, notebook_view, report | What covers it |
| seal.tests, table_model.tests, notebook_model.tests, report_model.tests, keeping.tests, undoing.tests, warning.tests, asking.tests, balance.tests | The tests that span modules: two worlds, the screens against the model, the notebook's keys, u, the warnings, the questions, and the robots |
| player.tests, model.tests | Their helpers, and the plain model |
