// The rules of one hunt. This is the only module that can see into a sealed box.
import random
import ./collision { Collision }
import ./experiment { Experiment }
import ./forecast { Forecast }
import ./hunt { Hunt }
import ./practice { Practice }
import ./selection { Limit, Selection }

// Everything that the player may know.
pub data Desk { hunt: Hunt, practice: Practice, selection: Selection, stage: Stage }

pub fn Desk.forecast(self) -> Forecast {
  forecast.of(@hunt, @practice.signal, @practice.background, @selection)
}

pub type Stage = sealed | opened(Opening)

// The table as it was frozen, and the real sample, with nothing to say which collisions are signal.
pub data Opening { frozen: Selection, recorded: List<Collision> }

pub type Action = set(Limit) | buy_practice | open

pub type Game { pub readonly desk: Desk, box: Experiment }
  // Nothing changes what's in the box.
  claim every method { identical(@box, old @box) }
  // Opening shows that very sample.
  claim if @desk.stage is :opened(opening) { opening.recorded == @box.recorded }

pub fn Game.new(seed: u32) -> Game {
  var rng = random.new(seed)
  hunt = Hunt.new(edit rng)
  practice = Practice.new(hunt.theory, rng.next())
  box = Experiment.run(hunt, rng.next())
  Game.sealing(hunt, practice, box)
}

pub fn Game.sealing(take hunt: Hunt, take practice: Practice, take box: Experiment) -> Game {
  claim identical(result.desk, Desk { hunt, practice, selection: Selection.new(), stage: :sealed })

  Game { desk: Desk { hunt, practice, selection: Selection.new(), stage: :sealed }, box }
}

// An action that the stage doesn't allow does nothing.
pub fn Game.act(edit self, action: Action) {
  // Opening freezes the table as it stands, and nothing else opens the box.
  claim if old @desk.stage is :sealed {
    if action is :open {
      @desk.stage is :opened(opening) and opening.frozen == old @desk.selection
    } else {
      @desk.stage is :sealed
    }
  }

  claim if old @desk.stage is :opened(_) { identical(self, old self) }

  match (@desk.stage, action) {
    (:sealed, :set(limit)) => @desk.selection = @desk.selection.replacing(limit)
    (:sealed, :buy_practice) => @desk.practice.double(@desk.hunt.theory)
    (:sealed, :open) =>
      @desk.stage = :opened(Opening { frozen: @desk.selection, recorded: @box.recorded })
    (:opened(_), _) => {}
  }
}

// Two games that differ only in their boxes look alike after any actions short of opening them.
pub fn box_is_hidden(take a: Game, take b: Game, actions: [Action]) -> ProofOnly<Bool> {
  require a.desk.stage is :sealed, not actions.has(:open)
  proved require identical(a.desk, b.desk)
  claim result

  for action in actions {
    invariant identical(a.desk, b.desk) and a.desk.stage is :sealed

    a.act(action)
    b.act(action)
  }

  proof_only(identical(a.desk, b.desk))
}
