fn Wave.after_ticks(self, ticks: Int, target: Millihertz) -> Wave {
  var later = self
  for _ in 0..ticks { later = later.after_tick(target) }
  later
}

expect grid.after_tick(50_000) == grid

test "a tenth of a hertz gains or loses 36 degrees a second" {
  expect Wave { millihertz: 50_100, phase: 0 }.after_ticks(10, 50_100).lead_over(grid) == 36_000
  expect Wave { millihertz: 49_900, phase: 0 }.after_ticks(10, 49_900).lead_over(grid) == -36_000
}

test "the speed follows the trim at half a hertz a second, and doesn't overshoot" {
  expect grid.after_ticks(10, 52_000).millihertz == 50_500
  expect grid.after_ticks(10, 49_930).millihertz == 49_930
}

test "the window includes its edges, on both sides of zero" {
  Wave { millihertz: each(49_900, 50_100), phase: each(10_000, 350_000) }.check_in_step(grid)
  expect Wave { millihertz: each(49_899, 50_101), phase: 0 }.check_in_step(
    grid
  ) fails :speed_mismatch
}

test "equal speeds aren't enough" {
  expect Wave { millihertz: 50_000, phase: each(10_001, 180_000, 349_999) }.check_in_step(
    grid
  ) fails :phase_mismatch
}
