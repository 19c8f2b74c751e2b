{
  "battery": { "kwh": 200, "inverter_kw": 1100, "charger_kw": 100, "reserve_seconds": 120 },
  "loads": [
    { "name": "life-safety", "kw": 40 },
    { "name": "network", "kw": 60 },
    { "name": "hall-a", "kw": 300 },
    { "name": "cooling-a", "kw": 200 },
    { "name": "hall-b", "kw": 300 },
    { "name": "cooling-b", "kw": 200 },
    { "name": "offices", "kw": 80 },
    { "name": "car-chargers", "kw": 120 }
  ]
}
