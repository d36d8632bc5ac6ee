fn meter(tenths: Tenths) -> Text {
  var frame = Frame.new((80, 1))
  frame.put_row(0, 0, meter_runs(tenths))
  frame.text().trim()
}

test meter {
  -12 => "-1.2σ  ···········3·······5············"
  10  => "1.0σ   ████·······3·······5············"
  29  => "2.9σ   ███████████3·······5············"
  52  => "5.2σ   ███████████3███████5█···········"
  123 => "12.3σ  ███████████3███████5████████████"
}
