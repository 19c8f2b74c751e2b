{
  "generators": [
    {
      "name": "g1", "kw": 600, "step_kw": 240, "start_seconds": 10, "trim_hz": 50.2,
      "tank_litres": 1000, "idle_litres_per_hour": 20, "full_litres_per_hour": 160
    },
    {
      "name": "g2", "kw": 600, "step_kw": 240, "start_seconds": 12, "trim_hz": 49.7,
      "tank_litres": 1000, "idle_litres_per_hour": 20, "full_litres_per_hour": 160
    },
    {
      "name": "g3", "kw": 300, "step_kw": 120, "start_seconds": 15, "trim_hz": 50.4,
      "tank_litres": 500, "idle_litres_per_hour": 12, "full_litres_per_hour": 85
    }
  ],
  "battery": { "kwh": 200, "inverter_kw": 1100, "charger_kw": 100, "reserve_seconds": 120 },
  "loads": [
    { "name": "life-safety", "kw": 40 },
    { "name": "network", "kw": 60 },
    { "name": "hall-a", "kw": 300 },
    { "name": "cooling-a", "kw": 200 },
    { "name": "hall-b", "kw": 300 },
    { "name": "cooling-b", "kw": 200 },
    { "name": "offices", "kw": 80 },
    { "name": "car-chargers", "kw": 120 }
  ]
}
