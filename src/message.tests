// What the game says, where it shows and what ends it, through the keys.
import ./model
import ./player { line_with, tuned }

test "each doubling tests the table on the new half alone" {
  var player = tuned(each(1, 2, 3))
  for half in [1, 2, 4, 8, 16] {
    screen = player.press("m")
    desk = player.app.game.desk
    (signal, background) = (desk.practice.signal, desk.practice.background)
    (box_signal, limits) = (desk.hunt.box_signal, desk.selection.limits)
    was = model.expected(box_signal, signal[..50 * half], background[..1000 * half], limits)
    fresh = model.expected(box_signal, signal[50 * half..], background[1000 * half..], limits)
    result = match model.passing(background[1000 * half..], limits) {
      1 => "The fresh {fresh.promise()} rests on 1 practice collision."
      support if support < 10 =>
        "The fresh {fresh.promise()} rests on {support} practice collisions."
      else => "On the fresh data alone, it gives {fresh.promise()}."
    }

    expect line_with(screen, "promised") == "Your table promised {was.promise()}. {result}"
  }
}
