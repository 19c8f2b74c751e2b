// Sites for Stet to generate.
import ../site { Site }

pub type Power = Int where 200 <= it <= 2_000
pub type Percent = Int where 5 <= it <= 100
pub type StartSeconds = Int where 1 <= it <= 10
pub type TankLitres = Int where 1 <= it <= 10
pub type BatteryKwh = Int where 1 <= it <= 10
pub type Reserve = Int where 0 <= it <= 120

pub data SetLayout {
  kw: Power,
  step_percent: Percent,
  start_seconds: StartSeconds,
  tank_litres: TankLitres,
}

// A generated site. Its tanks and its battery are small enough to run out within a few steps.
pub data Layout {
  sets: [SetLayout; 4],
  load_percents: [Percent; 6],  // Each is of half the sets' combined rating.
  battery_kwh: BatteryKwh,
  inverter_kw: Power,
  charger_kw: Power,
  reserve_seconds: Reserve,
  begins_in_blackout: Bool,
}

pub fn SetLayout.rating(self, name: site.Name) -> site.GeneratorRating {
  site.GeneratorRating {
    name,
    kw: @kw,
    step_kw: (@kw * @step_percent).ceil_div(100),
    start_seconds: @start_seconds,
    trim_hz: 50.1,
    tank_litres: @tank_litres,
    idle_litres_per_hour: 10,
    full_litres_per_hour: 10 + @kw / 10,
  }
}

pub fn Layout.plan(self) -> Site {
  combined_kw = @sets.sum(set => set.kw)
  Site {
    generators: List.filled_by(@sets.size, i => @sets[i].rating("g{i + 1}")),
    battery: site.BatteryRating {
      kwh: @battery_kwh,
      inverter_kw: @inverter_kw,
      charger_kw: @charger_kw,
      reserve_seconds: @reserve_seconds,
    },
    loads: List.filled_by(@load_percents.size, rank => site.Load {
      name: "load-{rank}",
      kw: (combined_kw * @load_percents[rank]).ceil_div(200),
    }),
  }
}
