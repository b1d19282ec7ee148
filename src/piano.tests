test "the sensors follow the commands" {
  var piano = Piano(1)
  piano.send(Command { action: :swell, first: 500 })
  expect piano.sense(:loudness) == 127

  piano.send(Command { action: :fade, first: 20, second: 4 })
  piano.send(Command { action: :wait, first: 3 })
  piano.send(Command { action: :wait, first: -9 })
  piano.send(Command { action: :sustain, first: 90 })
  expect piano.sense(:loudness) == 20 and piano.sense(:beat) == 7 and piano.sense(:pedal) == 90
  expect piano.received.map(command => "{command}")
    == ["swell(500)", "fade(20, 4)", "wait(3)", "wait(-9)", "sustain(90)"]
}

fn lever_positions(pianist: u32) -> List<i32> {
  var piano = Piano(pianist), positions = List<i32>()
  for _ in 0..20 {
    positions.push(piano.sense(:lever))
    piano.send(Command { action: :wait, first: 1 })
  }

  positions
}

test "each pianist moves the lever in a way of their own" {
  expect lever_positions(1) == lever_positions(1) and lever_positions(1) != lever_positions(2)
  expect Set.of(lever_positions(1)).size > 10
}
