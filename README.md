# Before Opening the Box

A particle hunting game for the terminal. A rare particle may be hiding among some 4,000 ordinary collisions in a sealed box. You tune a table of limits on practice data, freeze it, open the box once, and decide whether to claim a discovery.

The practice sample is small, so tight limits can promise 8σ by fitting its accidents, and then let through enough real background to look like a particle. More practice data shows that up, but computing time costs points.

## Running it
It needs a UTF-8 terminal of at least 80 by 24.

    stet build
    tmp/main             # a random hunt
    tmp/main --seed 3    # a hunt whose seed a verdict showed

| Key | What it does |
|-|-|
| ↑ ↓, or k j | Pick a row, and plot its measurement |
| Tab or Space | Pick the row's lower or upper limit |
| ← →, or h l | Move that limit, by five steps with Shift |
| x | Clear the row |
| m | Double the practice data, and test your table on the new half |
| o, then y | Freeze the table and open the box |
| c or w | Claim a discovery, or withhold the claim |
| f, p, r, n | After the verdict: your frozen table, the par table, the report, the next hunt |
| ?, q | Help, quit |

## Scoring
| | The particle exists | It doesn't |
|-|-|-|
| You claim it | 100 points per σ of evidence in the box, and 300 more from 3σ up | -500 |
| You withhold | 0 | 100 points per σ of your table's reach |

A table's *reach* is the significance that it gives a typical box that has the particle. Both reach and evidence use the true background, and not your forecast. Each hour of computing costs 10 points.

## What's proved
- No action changes what's in the box, and opening it shows that very sample.
- Two games that differ only in their boxes show the interface the same state, after any actions short of opening them. The box is private to src/game.stet, so the interface can't look at it sealed.
- The counts of survivors for the rows, the total and the plots are exact. No order of the limits changes a count, and another limit never raises one.
- The box opens once and is judged once. The verdict comes from the box, the table as it was frozen, the computing time and the decision, and no later action changes it.
- Computing time is spent only when you ask and can pay. You have just the practice data that you paid for, and none is lost or replaced.
- A false claim always scores below zero, a wrong decision never scores more than the right one, and more computing time for the same result always scores less.
- Every hunt has a table whose reach, as the game works it out, is 5σ. The particle is made commoner until that holds, and that this ends is only tested.

## What's only tested
- The keys and the drawing, including that the counts land in the right cells, and that whole screens are alike before opening whichever box is sealed.
- The simulation, and that the box is drawn apart from the practice data.
- The arithmetic of the true odds, the forecasts and the significances, and the exact points.
- The balance. Robots play many hunts, to check that overfitting loses, that data is worth buying up to a point, and that guessing earns next to nothing.

Indexes and arithmetic that aren't proved safe are checked at run time.

## The code
| In src/ | What they have |
|-|-|
| collision, selection, counts | Measurements, the table of limits, and its survivors |
| process, theory, hunt | The invented particle, its background and their true odds |
| practice, experiment | The practice data, and what's in the box |
| sigma, forecast, scoring, verdict | Significance and points |
| game | The stages of a hunt, and the seal on the box |
| app, view, main | The interface's state, its keys and the terminal |
| table_view, summary_view, plot_view, sheet, paint | The parts of the screen |
| dialogs, briefing, report | What covers it |
