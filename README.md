# Before Opening the Box

This is a particle hunting game for the terminal, about how easy it is to fool yourself with data.

A sealed box holds some 4,000 ordinary collisions, and in half of all hunts a rare particle is hiding among them. You tune a table of limits on practice data, so that it keeps the particle's *signal* and rejects the ordinary *background*. Then you open the box, once, and decide whether to claim a discovery.

The practice sample is small, so tight limits can look wonderful by fitting its accidents, and then let through enough real background to look like a particle. More practice data shows that up, but computing time costs points.

## Starting the game
You need a UTF-8 terminal of at least 80 by 24.

    stet build
    tmp/main

That starts a random hunt, and opens the help.

## Playing a hunt
The game measures results in σ (sigma), which says how far a count stands above its background. Chance rarely gives 3σ, and almost never gives 5σ. To follow this hunt, run `tmp/main --seed 2`, and type the capital letters with Shift.

1. The help says "The gloomino may exist". Press Enter to go to the table, where all 50 signal and 1,000 background practice collisions pass. The meter below it promises just 0.7σ.
2. The plot shows a peak in the signal's mass. Press `L` six times, Tab, and `H` four times, to keep 160 to 180 GeV. The meter rises to 1.6σ.
3. Narrow three more rows. Press `j`, Tab and `L` five times for Energy, `j` twice and `L` four times for Missing energy, and then `j`, Tab and `H` seven times for Tracks. Now 35 signal and 10 background pass, and the meter promises 4.7σ.
4. Press `m` to save the table and test it on new data. The screen says "Your table promised 4.7σ. The fresh 3.8σ rests on 9 practice collisions." That's too few to trust, so press `m` twice more. Now it says "On the fresh data alone, it gives 5.1σ."
5. Press `o`. The question says "Its fair promise is 4.9σ." Press `y` to open the box, and wait while it's counted, or press Enter. The screen says "The box has 63. Forecast: 32.5 ± 4.0 background + 31.6 signal" and "Fair σ: 3.8σ".
6. That's far more than background alone, so press `c` to claim a discovery. The report says "DISCOVERY! The gloomino is real, and you saw it first." You get 810 points for 5.1σ of evidence, less 70 for seven hours of computing, so your score is 740.

Press `n` for the next hunt, or `q` to quit.

### The keys
| Key | What it does |
|-|-|
| ↑ ↓, or k j | Pick a row, and plot its measurement |
| Tab or Space | Pick the row's lower or upper limit |
| ← →, or h l | Move that limit, by five steps with Shift |
| x | Clear the row |
| u | Take back your last move, x, load, s or d. Press it again to go further back |
| s | Save the table in the notebook |
| b | Open the notebook. There ↑ ↓ or k j pick a page, Enter loads it, d deletes it, u undoes, and b or Esc closes it |
| m | Save the table, double the practice data, and test the table on the new half. If the notebook has no room for the table, it asks first |
| o, then y | Freeze the table and open the box |
| c or w | Claim a discovery, or withhold the claim, once the box has been counted |
| f, p, r, n | After the verdict, load your frozen table, load the best one that the game found (*par*), show the report, or start the next hunt |
| ? | Show the help |
| q | Quit. Until the verdict it asks first, since the hunt would be lost |

Buying data, opening the box and deciding are final, so u goes back only as far as the latest of those, or the start of the hunt. There's no redo. The table is locked from the opening to the decision. After that you can see which collisions were signal, and try other tables for no points.

### Which figures to trust
A table's *promise* is the σ that the practice data leads you to expect if the particle exists. A forecast or promise is *thin* if it rests on fewer than ten practice background collisions, and it can then be far too good. Until the verdict, each screen that gives one says how many it rests on, except for the notebook, which marks it with "?".

The notebook keeps up to nine tables. Data that you buy after saving a table had no part in choosing it, so it's a *fair test*, and gives the table a *fair promise*. Once the box is counted, that table also gets a *fair σ*, which allows for the size of its test, and is the figure to decide by. A fair promise can still be thin. Picking the best of several tested pages also flatters it, sometimes by a whole σ or more.

### Scoring
| | The particle exists | It doesn't |
|-|-|-|
| You claim it | 100 points per σ of evidence in the box, and 300 more from 3σ up | -500 |
| You withhold | 0 | 100 points per σ of your table's reach |

A table's *reach* is the σ that it gives a typical box that has the particle. Both reach and evidence use the true background, and not your forecast, and below zero they count as zero. Each hour of computing costs 10 points. Your total lasts until you quit, and nothing is saved.

### Playing a hunt again
A hunt's seed decides its box, so only the verdict shows it. To play that hunt again, pass its seed, as in `tmp/main --seed 3-14159`. The hunts after it are random.

The two numbers must differ. A seed such as 42-42 is refused, since the particle's name would give the box away. One number alone, as in the hunt above, always gives the same box too, but a search could then work that box out from the screen.

## What's proved
The compiler proves these rules for every hunt and any keys. They're about the game's state, and not about how it's drawn, and they don't rule out a crash or a hang.

- **The box is fixed.** Nothing that you do changes what's in it, and opening it gives you that very sample.
- **The box is secret.** Until you open it, nothing that the screen can read depends on what's in it. The seed, and which collisions are signal, are kept back until you decide.
- **A seed's two numbers have separate jobs.** They're never equal. The first alone makes the particle and the practice data, and the second alone decides whether the particle exists. Each hunt after the first draws both afresh. If you give just one, the box follows from it.
- **You get one try.** Only y opens the box, when you're asked, and only c or w decides. No key takes back a purchase, the opening or the decision, or skips to another hunt before the verdict.
- **Survivors are counted exactly.** The order of the limits never changes a count, and another limit never raises one.
- **The score is final.** It comes from the box, your frozen table, your hours and your decision. Given the evidence and the reach, the points are those under Scoring, so a false claim always loses points, and a wrong decision never beats the right one. The total counts each hunt once.
- **You get the data that you pay for,** and you keep it. Hours are spent only when you have them, and press m, or y in its question. Unless it has asked, m only spends them if your table ends up on a page.
- **A page keeps exactly the table that you saved,** until you delete it or take back the save, and loading it sets just that table. The notebook changes neither the box, the practice data nor a verdict.
- **A fair test is fair.** It counts every practice collision that was bought after its page was saved, and none from before. Likewise, m's figure for the fresh data comes from just the collisions that it added.
- **Undoing a step gives back exactly the game before it,** with each page's number and test, however far back you go.
- **Of a question's keys, only y changes your hunt.** While q asks, no other key or timer changes it either. Before the verdict, the game's own keys quit only by y in q's question, or in a window that's too small.

One more rule is checked as each hunt is made: some table has a reach of at least 5σ, as the game works it out. The particle is made commoner until that holds.

## What's only tested
- **What the screen shows is only tested.** That includes the messages, the warnings, and making each count from the right sample and limits. The table, the plots, the notebook and the report are compared with a plain model, and two games with different boxes have to look alike until they're opened.
- **So are the keys, beyond the rules above.** Tests check which row a key edits, that one key makes at most one step, that no key but u puts back an earlier table or page, and where u works. They also check that q asks everywhere, that m asks no more than it must, that Esc and n say no, and that the table's keys are off during the questions before buying and opening.
- **So is the simulation.** Tests check that the particle exists in half of all hunts, that the box and the practice data follow the true odds and aren't repeats, and that games with the particle start like those without it. They also check that the box is shuffled, so that its order doesn't give the signal away.
- **So is the arithmetic** of the true odds, the forecasts and every σ, including the evidence and the reach that you're scored on. Only tests show that making a hunt ends, and that real boxes bear out its 5σ.
- **So is the program's outer loop.** Tests check that a good seed is accepted, that the first hunt's seed is otherwise random and isn't shown early, and that the game is kept from one key to the next.
- **So is the balance.** Robots play many hunts, to check that overfitting loses, that data is worth buying up to a point, and that guessing earns next to nothing.

Indexes and arithmetic that aren't proved safe are checked at run time.

## The code
NOTES.md has the rules that must always hold, and the finer ones. `stet prove` checks the claims, and `stet test --scripts` runs the tests, including test/run.stet, which plays the built program on a terminal.

| In src/ | What they have |
|-|-|
| collision, selection, counts | Measurements, the table of limits, and its survivors |
| process, theory, hunt | The invented particle, its background and their true odds |
| practice, experiment | The practice data, and what's in the box |
| notebook, fair_test | The saved tables, and how they do on later data |
| sigma, forecast, scoring, verdict | Significance and points |
| seed, draws | The numbers that a hunt is made from, and how they're dealt out |
| desk, history | All that the player may know, and the steps that can be taken back |
| game, game_proofs | The sealed box and the actions on it, and the part that exists only to be proved. No other module can see into a sealed box |
| app, message | The interface's state, and what the game last said |
| main, view, keyboard | The terminal, one pass over the screen, and what every key does |
| layout, table_view, summary_view, plot_view, sheet, paint | The table's screen and its parts |
| dialogs, briefing, notebook_view, report | What covers it |

A module's own tests are beside it, in a .tests file of the same name. These others span several modules.

| In src/ | What they have |
|-|-|
| player.tests | The shared helpers, such as names for keys, tables A to D and ways to start a hunt |
| model.tests | A plain model of the figures, which is kept apart from the code that it checks |
| table_model.tests, notebook_model.tests, report_model.tests | The screens against that model |
| keeping.tests, undoing.tests, warning.tests, asking.tests | The notebook's keys, u, the warnings and the questions |
| seal.tests, balance.tests, readme.tests | Two games with different boxes, the robots, and the hunt above |
