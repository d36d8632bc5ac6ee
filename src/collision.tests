test "each scale runs between the right ends, in its own unit" {
  ends = Measure.all.map(
    measure => "{measure.title}: {measure.label(0)} to {measure.label(top_reading)}"
  )
  expect ends == [
    "Mass: 100 GeV to 220 GeV",
    "Energy: 0 GeV to 300 GeV",
    "Angle: 0° to 180°",
    "Missing energy: 0 GeV to 120 GeV",
    "Tracks: 2 to 62",
    "Flight path: 0 µm to 600 µm",
  ]
}
