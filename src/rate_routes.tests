import server/scenarios { anonymous, day, move_clock }
import ./helpers { sample, sample_json, sample_with }
import ./scenes { publish_sample, sign_up, underwriter, with_server }

fn in_force() -> Text { underwriter().get("/rate-tables").text_at("in_force") }

test "only an underwriter publishes or reads a table" with scenarios {
  with_server(() => {
    ann = sign_up("ann")
    expect anonymous().post("/rate-tables", sample_json).status() == 401
    expect ann.post("/rate-tables", sample_json).status() == 403
    id = publish_sample()
    expect ann.get("/rate-tables/{id}").status() == 403
    expect underwriter().get("/rate-tables/{id}").body == json.encode(sample())
  })
}

test "a bad or backdated table is refused" with scenarios {
  with_server(() => {
    una = underwriter()
    overlapping = una.post("/rate-tables", sample_with([(`"from": 25`, `"from": 24`)]))
    expect overlapping.status() == 400
    expect overlapping.text_at("field") == "questions[0].answer.bands"
    backdated = una.post("/rate-tables", sample_with([("2027-03-01", "2027-02-28")]))
    expect backdated.text_at("error") == "backdated"
    expect una.get("/rate-tables").int_at("rate_tables.size") == 0
  })
}

test "the table in force has the latest date so far, and is the last published for it"
    with scenarios {
  with_server(() => {
    later = publish_sample([("2027-03-01", "2027-03-03")])
    expect underwriter().get("/rate-tables").json_at("in_force") == "null"
    first = publish_sample()
    expect in_force() == first
    correction = publish_sample([("800.00", "850.00")])
    move_clock(day)
    expect in_force() == correction
    move_clock(day)
    expect in_force() == later
  })
}

test "a table can be withdrawn until its date comes" with scenarios {
  with_server(() => {
    una = underwriter()
    (current, later) = (publish_sample(), publish_sample([("2027-03-01", "2027-03-02")]))
    expect una.post("/rate-tables/{current}/withdraw", "").text_at("error") == "too_late"
    expect una.post("/rate-tables/{later}/withdraw", "").status() == 204
    move_clock(day)
    expect in_force() == current
    expect una.post("/rate-tables/{later}/withdraw", "").status() == 204
  })
}
