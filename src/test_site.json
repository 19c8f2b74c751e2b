{
  "generators": [
    {
      "name": "g1", "kw": 400, "step_kw": 200, "start_seconds": 5, "trim_hz": 50.0,
      "tank_litres": 100, "idle_litres_per_hour": 18, "full_litres_per_hour": 114
    },
    {
      "name": "g2", "kw": 200, "step_kw": 100, "start_seconds": 10, "trim_hz": 50.5,
      "tank_litres": 10, "idle_litres_per_hour": 9, "full_litres_per_hour": 57
    }
  ],
  "battery": { "kwh": 10, "inverter_kw": 300, "charger_kw": 50, "reserve_seconds": 60 },
  "loads": [
    { "name": "core", "kw": 100 },
    { "name": "hall", "kw": 200 },
    { "name": "office", "kw": 150 }
  ]
}
