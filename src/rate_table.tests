import ./helpers { sample, sample_with }

// Why the sample table is refused once `before` is replaced by `after`.
fn refusal(before: Str, after: Str) -> Text {
  _ = json.decode_strict<RateTable>(sample_with([(before, after)])) catch e { return "{e}" }
  "accepted"
}

test "a table reads back as it was written" {
  expect json.decode_strict<RateTable>(json.encode(sample())) == sample()
  expect sample().question("claims")?.life_days == 20
  expect sample().question("pets") is none
}

test "bands can't overlap or run backward" {
  expect refusal(`"from": 25`, `"from": 24`).contains("no overlap")
  expect refusal(`"from": 25, "to": 69`, `"from": 25`).contains("no overlap")
  expect refusal(`"to": 69`, `"to": 20`).contains("can't end before it begins")
  expect refusal(`"from": 25`, `"from": 30`) == "accepted"
}

test "a condition has to be one that an earlier question can meet" {
  (before, after) = each(
    (`"question": "born"`, `"question": "nobody"`),
    (`"question": "born"`, `"question": "claims"`),
    (`"question": "use"`, `"question": "business_miles"`),
    (`"question": "use"`, `"question": "born"`),
    (`["business"]`, `["busyness"]`),
    (`["business"]`, `[]`),
    (`{"one_of": ["business"]}`, `{"range": {"from": 1}}`),
  )

  expect refusal(before, after).contains("earlier question")
}

test "ids are plain and distinct" {
  expect refusal(`"id": "plate"`, `"id": "use"`).contains("same id")
  expect refusal(`"id": "plate"`, `"id": "Plate"`).contains("lower-case")
}

test "amounts are exact and in range" {
  expect refusal("800.00", "800.001").contains("base_premium")
  expect refusal("800.00", "0").contains("base_premium")
  expect refusal("1.1275", "0").contains("factor")
  expect refusal("300.00", "9000.01").contains("min_premium")
  expect refusal(`"life_days": 20`, `"life_days": 0`).contains("life_days")
}
