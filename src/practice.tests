test "each doubling costs twice as much as the last, until the time runs out" {
  var rng = random.new(1)
  theory = Theory.invent(edit rng)
  var practice = Practice.new(theory, 2)
  for hours in [1, 2, 4, 8, 16] {
    expect practice.price() == hours
    practice.double(theory)
  }

  expect practice.price() is none
  practice.double(theory)
  expect practice.hours_spent == 31 and practice.background.size == 32_000
}

test "new data isn't a repeat of the old" {
  var rng = random.new(1)
  theory = Theory.invent(edit rng)
  var practice = Practice.new(theory, 2)
  practice.double(theory)
  expect practice.signal[..50] != practice.signal[50..]
  expect practice.background[..1000] != practice.background[1000..]
}
