{
  "battery": { "kwh": 10, "inverter_kw": 300, "charger_kw": 50, "reserve_seconds": 60 },
  "loads": [
    { "name": "core", "kw": 100 },
    { "name": "hall", "kw": 200 },
    { "name": "office", "kw": 150 }
  ]
}
