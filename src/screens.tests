// Checks the numbers on each screen against the plain model.
import ./game { Game }
import ./model
import ./player { Player, line_with }

// A player who has loaded the par table, which is tight enough for samples to disagree about it.
fn tuned(seed: u32) -> Player {
  var player = Player.at_table(Game.new(seed))
  player.app.load(player.app.game.desk.hunt.par)
  player
}

test "each doubling tests the table on the new half alone" {
  var player = tuned(each(1, 2, 3))
  for half in [1, 2, 4, 8, 16] {
    screen = player.press("m")
    desk = player.app.game.desk
    (signal, background) = (desk.practice.signal, desk.practice.background)
    (box_signal, limits) = (desk.hunt.box_signal, desk.selection.limits)
    was = model.expected(box_signal, signal[..50 * half], background[..1000 * half], limits)
    fresh = model.expected(box_signal, signal[50 * half..], background[1000 * half..], limits)
    expect line_with(screen, "promised")
      == "Your table promised {was.promise()}. On the fresh data alone, it gives {fresh.promise()}."
  }
}
