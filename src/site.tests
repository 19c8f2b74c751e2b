import json

const example: [u8] = embed "../site.json"

// Returns why the example is refused once `from` is replaced with `to`.
fn complaint(from: Str, to: Str) -> Text {
  _ = json.decode_strict<Site>(example.replace(from, to)) catch e { return "{e}" }
  "accepted"
}

test "the example site is read in its order" {
  expect json.decode_strict<Site>(example).loads[2] == Load { name: "hall-a", kw: 300 }
}

test "a battery keeps no reserve unless the file gives one" {
  without = example.replace(`, "reserve_seconds": 120`, "")
  expect json.decode_strict<Site>(without).battery.reserve_seconds == 0
}

test "a site's loads need plain, distinct names and some power" {
  expect complaint("hall-b", "hall-a").contains("two loads with one name")
  expect complaint("hall-b", "hall b").contains("lower-case letters")
  expect complaint(`"kw": 40`, `"kw": 0`).contains("1 to 100000")
}

test "a site's generators need their own names, and a speed that a governor can hold" {
  expect complaint(`"g2"`, `"g1"`).contains("two generators with one name")
  expect complaint(`"g2"`, `"mains"`).contains("can't be named mains")
  expect complaint("50.2", "60").contains("generators[0].trim_hz")
}

test "a generator's figures have to agree with each other" {
  expect complaint(`"step_kw": 120`, `"step_kw": 301`).contains("step_kw above its kw")
  expect complaint(": 85", ": 11").contains("more when idle")
}
