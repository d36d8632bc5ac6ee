stet 55 sha384:26ddffcae810c9e652173bd82c143449b901fbec22662ef3d37be99e9c436ea6b13803723d2f2c6d0cbd96cded67af8a

// All that this program may access. If its code needs more, stet check says what to add.
limits src/main.stet
  may run nothing

  // Nothing but the start of a game makes a box, so no hunt or practice sample can consult one.
  only src/game may use src/experiment.Experiment.run

  // A box's seed can follow from a hunt's number, so nothing else deals from one.
  only src/game may use src/draws.stet

  // Practice data only comes through a game, which charges for it.
  only src/game may use src/practice.Practice.new, src/practice.Practice.double

  // Only a game records a step or takes one back.
  only src/game may use src/desk.Desk.record, src/desk.Desk.undo

  // A new function in src/game could see into the box, so it has to be named here to be called.
  only src/game may use src/game.stet except src/game.Game.new, src/game.Game.act, src/game.Game.revealed_seed
  only src/main, src/app may use src/game.Game.new
  only src/main may use src/app.App.new
