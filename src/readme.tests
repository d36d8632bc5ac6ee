// Plays the hunt that README.md shows, so change the two together.
import ./game { Game }
import ./player { Player }
import ./seed { Seed }

test "the hunt in README.md runs as shown" {
  var player = Player.at_briefing(Game.new(Seed { hunt: 2 }))
  steps: List<(Str, List<Str>)> = [
    ("", ["The gloomino may exist"]),
    ("\r", ["Pass every row 50 1,000", "0.7σ"]),
    ("LLLLLL\tHHHH", ["Mass 160 GeV 180 GeV", "1.6σ"]),
    ("j\tLLLLLjjLLLLj\tHHHHHHH", ["Pass every row 35 10", "4.7σ"]),
    ("m", ["Your table promised 4.7σ. The fresh 3.8σ rests on 9 practice collisions."]),
    ("mm", ["On the fresh data alone, it gives 5.1σ."]),
    ("o", ["Its fair promise is 4.9σ."]),
    ("y\r", ["The box has 63. Forecast: 32.5 ± 4.0 background + 31.6 signal", "Fair σ: 3.8σ"]),
    ("c", ["DISCOVERY! The gloomino is real, and you saw it first."]),
    ("", ["5.1σ of evidence +810", "7 hours of computing -70", "Score 740"]),
  ]

  for (keys, said) in steps {
    screen = player.press(keys).words().list().join(" ")
    for text in said { expect screen.contains(text) }
  }
}
