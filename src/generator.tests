const small_rating = site.GeneratorRating {
  name: "g1",
  kw: 100,
  step_kw: 40,
  start_seconds: 5,
  trim_hz: 50.2,
  tank_litres: 1,
  idle_litres_per_hour: 36,
  full_litres_per_hour: 136,
}

fn Generator.run_for(edit self, ticks: Int) {
  for _ in 0..ticks { @tick() }
}

test "an engine takes its time to start, and a second start doesn't delay it" {
  var set = Generator(small_rating)
  set.start()
  set.run_for(49)
  set.start()
  expect set.engine == :starting(1)
  set.tick()
  expect set.engine == :running(Wave { millihertz: 50_200, phase: 180_000 })
}

test "an engine stops when its tank is dry, and won't start until it's refueled" {
  var set = Generator(small_rating)
  set.start()
  set.run_for(999)
  expect set.engine is :running(_)
  set.tick()
  expect set.engine is :stopped
  expect set.start() fails :no_fuel

  set.refuel()
  set.start()
  expect set.engine is :starting(_)
}

fn online_set() -> Generator {
  var set = Generator(small_rating)
  set.start()
  set.run_for(50)
  set.close_breaker()
  set
}

test "a set needs five seconds after a full block before it can accept another" {
  var set = online_set()
  set.carry(40_000)
  expect set.limit() == 40_000
  set.run_for(49)
  expect set.limit() == 79_200
  set.run_for(100)
  expect set.limit() == 80_000

  set.carry(80_000)
  set.run_for(100)
  expect set.limit() == 100_000
}

test "a set that loses its load has to take it back in blocks" {
  var set = online_set()
  set.carry(40_000)
  set.run_for(50)
  set.carry(0)
  expect set.limit() == 40_000
}

test "a set burns more as its load rises" {
  var set = online_set()
  set.carry(25_000)
  expect set.burn_rate() == 61_000
}
