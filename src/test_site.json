{
  "loads": [
    { "name": "core", "kw": 100 },
    { "name": "hall", "kw": 200 },
    { "name": "office", "kw": 150 }
  ]
}
