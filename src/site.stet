// The site file, which describes the equipment. Each number's range is checked as it's read.
import json { Json }
import ./units

pub const max_generators = 32
pub const max_loads = 1_000

pub type Name = Text where is_name(it), "must be 1 to 32 lower-case letters, digits or dashes"
pub type Kilowatts = Int where 1 <= it <= units.max_watts / 1_000
pub type KilowattHours = Int where 0 <= it <= 1_000_000
pub type ReserveSeconds = Int where 0 <= it <= 86_400
pub type StartSeconds = Int where 1 <= it <= 3_600
pub type Litres = Int where 1 <= it <= 1_000_000

pub data GeneratorRating {
  name: Name,
  kw: Kilowatts,
  step_kw: Kilowatts,  // The largest block that it can accept at once.
  start_seconds: StartSeconds,
  trim_hz: units.Hertz,  // Its speed until someone trims it.
  tank_litres: Litres,
  idle_litres_per_hour: Litres,
  full_litres_per_hour: Litres,
}
  where name != "mains", "can't be named mains",
    step_kw <= kw, "can't have a step_kw above its kw",
    idle_litres_per_hour <= full_litres_per_hour, "can't burn more when idle than at full load"

pub data Load { name: Name, kw: Kilowatts }

pub data BatteryRating {
  kwh: KilowattHours,
  inverter_kw: Kilowatts,  // The most that it can give at once.
  charger_kw: Kilowatts,
  // It sheds a load rather than have less than this left for the loads above that one.
  reserve_seconds: ReserveSeconds = 0,
}

pub data Site {
  generators: List<GeneratorRating>,
  battery: BatteryRating,
  loads: List<Load>,  // The most important comes first.
}
  where generators.size <= max_generators, "can't have more than 32 generators",
    are_distinct(generators.map(set => set.name)), "can't have two generators with one name",
    loads.size <= max_loads, "can't have more than 1000 loads",
    are_distinct(loads.map(load => load.name)), "can't have two loads with one name"

pub Site is Json

pub fn GeneratorRating.watts(self) -> units.Watts { @kw * 1_000 }
pub fn GeneratorRating.step_watts(self) -> units.Watts { @step_kw * 1_000 }

// In the units of a Generator's fuel.
pub fn GeneratorRating.tank(self) -> Int { @tank_litres * 1_000 * units.ticks_per_hour }

pub fn Load.watts(self) -> units.Watts { @kw * 1_000 }

pub fn BatteryRating.inverter_watts(self) -> units.Watts { @inverter_kw * 1_000 }
pub fn BatteryRating.charger_watts(self) -> units.Watts { @charger_kw * 1_000 }

// In watt-ticks.
pub fn BatteryRating.capacity(self) -> Int { @kwh * 1_000 * units.ticks_per_hour }

fn is_name(text: Str) -> Bool {
  1 <= text.size <= 32 and text.bytes.all(c => c is 'a'..='z' | '0'..='9' | '-')
}

fn are_distinct(names: [Name]) -> Bool { Set.of(names).size == names.size }
