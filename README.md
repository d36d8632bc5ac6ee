# Before Opening the Box

A particle hunting game for the terminal. A rare particle may be hiding among some 4,000 ordinary collisions in a sealed box. You tune a table of limits on practice data, freeze it, open the box once, and decide whether to claim a discovery.

The practice sample is small, so tight limits can promise 8σ by fitting its accidents, and then let through enough real background to look like a particle. More practice data shows that up, but computing time costs points.

The notebook keeps up to nine tables. Practice data that you buy after saving a table had no part in choosing it, so it's a *fair test*, which gives the table a *fair promise*. Once the box is counted, the table also gets a *fair σ*, which allows for the size of that test. Picking the best of several tested pages still flatters it a little, since the tests then had a part in the choice.

## Running it
It needs a UTF-8 terminal of at least 80 by 24.

    stet build
    tmp/main                   # a random hunt
    tmp/main --seed 3-14159    # a hunt whose seed a verdict showed

| Key | What it does |
|-|-|
| ↑ ↓, or k j | Pick a row, and plot its measurement |
| Tab or Space | Pick the row's lower or upper limit |
| ← →, or h l | Move that limit, by five steps with Shift |
| x | Clear the row |
| u | Take back your last move, x, load, s or d. Press it again to go further back |
| s | Save the table in the notebook |
| b | Open the notebook. There ↑ ↓ or k j pick a page, Enter loads it, d deletes it, u undoes, and b or Esc closes it |
| m | Save the table, double the practice data, and test the table on the new half |
| o, then y | Freeze the table and open the box |
| c or w | Claim a discovery, or withhold the claim |
| f, p, r, n | After the verdict: your frozen table, the par table, the report, the next hunt |
| ?, q | Help, quit |

Buying data, opening the box and deciding are final, so u goes back only as far as the latest of those, or the start of the hunt. There's no redo.

## Scoring
| | The particle exists | It doesn't |
|-|-|-|
| You claim it | 100 points per σ of evidence in the box, and 300 more from 3σ up | -500 |
| You withhold | 0 | 100 points per σ of your table's reach |

A table's *reach* is the significance that it gives a typical box that has the particle. Both reach and evidence use the true background, and not your forecast. Each hour of computing costs 10 points.

## What's proved
These hold for calls that return. Each says where its proof stops.

**The box**
- No action changes what's in the box, and opening it shows that very sample. No key swaps the game, except to start the next hunt after a verdict. No purchase, opening or decision is taken back, even by u, or tried on a copy and thrown away. That's proved of the view. That main keeps the state that the view leaves is only tested.
- A random seed is two numbers, drawn separately. The hunt and the practice data come from the first alone, and whether the particle exists from the second alone. That doesn't go for a `--seed` of one number, whose box a player could work out from the screen by searching.
- Two games that differ only in their boxes and seeds show the interface the same state, after any actions short of opening them. If their boxes hold the same collisions, that lasts until the decision. A game gives out its seed only with the verdict. Each later hunt has a fresh random seed, which the interface keeps only inside that game. That main doesn't show the first seed is only tested.
- The interface has no other way into a game. The box and the seed are private to src/game.stet, and package.stet lists the functions there that others may call. No game, even a copy, is opened except after y in the dialog that asks, or judged except after c or w once it's been counted. That the screens are then alike is only tested.

**The counts**
- The functions that count survivors for the rows, the total and the plots are exact. No order of the limits changes a count, and another limit never raises one. Which sample and limits the screen gives them, and where it puts the answers, are only tested.
- Setting a limit changes just that row, and works at any time but between the opening and the decision.

**The score**
- The box opens once and is judged once. The verdict comes from the box, the table as it was frozen, the computing time and the decision, and no later action changes it.
- Given the evidence and the reach, the points are exactly those under Scoring. A false claim always scores below zero, a wrong decision never scores more than the right one, and more computing time for the same result always scores less.
- The total is the sum of the scores of all the sitting's hunts, however many there are.
- Every hunt has a table whose reach, as the game works it out, is at least 5σ. The particle is made commoner until that holds, so the rule is checked as each hunt is made. That this ends, and that real boxes bear it out, are only tested.

**Practice**
- Computing time is spent only when you press m and can pay. You have just the amount of practice data that you paid for, and none is lost or replaced. Only a game can make or double a practice sample.
- The result after m comes from the collisions that were just added, and from no others. The forecast's arithmetic and the wording are only tested.

**The notebook**
- A table is saved on the lowest free page, unless it's already on a page or none is free. An m that buys data saves it first. Only saving, deleting and undoing change a hunt's notebook, and none of them does from the opening on. Only d in the notebook deletes, and only the picked page.
- Until it's deleted or its save is taken back, a page has exactly the table that was saved. Loading it sets that table and changes nothing else in the game but the steps to undo, and does nothing between the opening and the decision.
- A page's test counts every practice collision that was bought after it was saved, and none from before, and its fair forecast is made from just those. A table has that test only if its limits are exactly the page's.
- Saving, deleting and undoing change neither the box, the practice data nor the verdict. The notebook is part of the state that's the same whatever a sealed box holds.
- That s and Enter do the saving and the loading, that no key but u puts back an earlier copy of the notebook, and what the screens show of it, are only tested.

**Undo**
- Setting a table, saving or deleting is one step if it changes the table or a page, and is none if it doesn't. A purchase, the opening and the decision each leave nothing to undo.
- Undoing takes back just the latest step, and gives back exactly the game as it was before it: the table, and each page with its number and its test. That holds for any number of steps and undos. With no step left, it changes nothing in the game. Only u undoes.
- That each key makes at most one step, where u works, where it puts the cursor and what the screen says are only tested.

## What's only tested
- The other keys, and the drawing. The counts, bars and forecasts at each stage, the notebook's list, and every line of the report, are compared with a plain model. Two worlds with different boxes and seeds get the same keys, and have to look alike, in color too. So do their notebooks once the boxes are open.
- The simulation: that the box and each purchase of practice data follow the true odds and aren't repeats, and that games with the particle start like those without it.
- The arithmetic of the true odds, the forecasts and the significances, including the fair σ.
- The balance. Robots play many hunts, to check that overfitting loses, that data is worth buying up to a point, and that guessing earns next to nothing.

Indexes and arithmetic that aren't proved safe are checked at run time.

## The code
| In src/ | What they have |
|-|-|
| collision, selection, counts | Measurements, the table of limits, and its survivors |
| process, theory, hunt | The invented particle, its background and their true odds |
| practice, experiment | The practice data, and what's in the box |
| notebook, fair_test | The saved tables, and how they do on later data |
| sigma, forecast, scoring, verdict | Significance and points |
| seed, game, history | What a hunt is made from, its stages, the seal on the box, and the steps that can be taken back |
| app, view, main | The interface's state, its keys and the terminal |
| table_view, summary_view, plot_view, sheet, paint | The parts of the screen |
| dialogs, briefing, notebook_view, report | What covers it |
| seal.tests, screens.tests, keeping.tests, undoing.tests, balance.tests | The tests that span modules: two worlds, the screens against the model, the notebook's keys, u, and the robots |
| player.tests, model.tests | Their helpers, and the plain model |
