fn Wave.after_ticks(self, ticks: Int, target: Millihertz) -> Wave {
  var later = self
  for _ in 0..ticks { later = later.after_tick(target) }
  later
}

expect grid.after_tick(50_000) == grid

test "a tenth of a hertz gains or loses 36 degrees a second" {
  expect Wave { millihertz: 50_100, phase: 0 }.after_ticks(10, 50_100).lead_over(grid) == 36_000
  expect Wave { millihertz: 49_900, phase: 0 }.after_ticks(10, 49_900).lead_over(grid) == -36_000
}

test "the speed follows the trim at half a hertz a second, and doesn't overshoot" {
  expect grid.after_ticks(10, 52_000).millihertz == 50_500
  expect grid.after_ticks(10, 49_930).millihertz == 49_930
}
