test "the driver reaches the finish on the branch that was asked for" {
  expect race(:left, (_, _) => {}).stretch == 1
  expect race(:right, (_, _) => {}).stretch == 2
}

test "the driver runs into traffic, and each hit slows the car" {
  var game = Game(each(Side.all)), crashes = 0
  loop {
    was_fast = game.driver.speed == top_speed
    signals = game.play_frame((_, _) => {})
    if signals.is_past_finish { break }
    if signals.hit is none { continue }
    expect game.driver.speed < rough_speed
    if was_fast { crashes += 1 }
  }

  expect crashes > 0
}
