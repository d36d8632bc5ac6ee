import ./player { starting, table_a }

fn meter(tenths: Tenths) -> Text {
  var frame = Frame.new((80, 1))
  frame.put_row(0, 0, meter_runs(tenths))
  frame.text().trim()
}

test meter {
  -12 => "-1.2σ  ···········3·······5············"
  10  => "1.0σ   ████·······3·······5············"
  29  => "2.9σ   ███████████3·······5············"
  52  => "5.2σ   ███████████3███████5█···········"
  123 => "12.3σ  ███████████3███████5████████████"
}

test "the meter's figure is green from 5σ, yellow from 3σ, and otherwise has no color" {
  (keys, figure, style) = each(
    ("", "9.3σ", Style { color: :green, bold: true }),
    ("oy\rw\r", "5.0σ", Style { color: :green, bold: true }),
    ("kxmm", "4.9σ", Style { color: :yellow, bold: true }),
    ("kxkx", "2.8σ", Style { bold: true }),
  )
  var player = starting(4, table_a)
  _ = player.press(keys)
  meter = player.frame().runs()[11]
  expect meter.filter(run => run.text.trim() == figure).map(run => run.style) == [style]
}
