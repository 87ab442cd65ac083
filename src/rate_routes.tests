import tasks
import server/scenarios { anonymous, day, move_clock }
import ./helpers { sample, sample_json, sample_with }
import ./scenes {
  older_answers, price, publish_sample, rows, sign_up, start_quote, underwriter, refusal,
  with_server, withdraw_as,
}

fn in_force() -> Text { underwriter().get("/rate-tables").text_at("in_force") }

test "only an underwriter publishes or reads a table" with scenarios {
  with_server(() => {
    ann = sign_up("ann")
    expect anonymous().post("/rate-tables", sample_json).status() == 401
    expect ann.post("/rate-tables", sample_json).status() == 403
    id = publish_sample()
    expect ann.get("/rate-tables/{id}").status() == 403
    expect underwriter().get("/rate-tables/{id}").body == json.encode(sample())
  })
}

test "a bad or backdated table is refused" with scenarios {
  with_server(() => {
    una = underwriter()
    overlapping = una.post("/rate-tables", sample_with([(`"from": 25`, `"from": 24`)]))
    expect overlapping.status() == 400
    expect overlapping.text_at("field") == "questions[0].answer.bands"
    backdated = una.post("/rate-tables", sample_with([("2027-03-01", "2027-02-28")]))
    expect backdated.text_at("error") == "backdated"
    expect una.get("/rate-tables").int_at("rate_tables.size") == 0
  })
}

test "the table in force has the latest date so far, and is the last published for it"
    with scenarios {
  with_server(() => {
    later = publish_sample([("2027-03-01", "2027-03-03")])
    expect underwriter().get("/rate-tables").json_at("in_force") == "null"
    first = publish_sample()
    expect in_force() == first
    correction = publish_sample([("800.00", "850.00")])
    move_clock(day)
    expect in_force() == correction
    move_clock(day)
    expect in_force() == later
  })
}

test "a table can be withdrawn until its date comes" with scenarios {
  with_server(() => {
    una = underwriter()
    (current, later) = (publish_sample(), publish_sample([("2027-03-01", "2027-03-02")]))
    expect withdraw_as(una, current).text_at("error") == "too_late"
    expect withdraw_as(una, later).status() == 204
    move_clock(day)
    expect in_force() == current
    expect withdraw_as(una, later).status() == 204
  })
}

test "tables are listed by page, last published first, and a withdrawn one can still be read"
    with scenarios {
  with_server(() => {
    (una, first) = (underwriter(), publish_sample())
    withdrawn = publish_sample([("2027-03-01", "2027-04-01"), ("800.00", "900.00")])
    last = publish_sample([("2027-03-01", "2027-03-20"), ("800.00", "850.00")])
    expect withdraw_as(una, withdrawn).status() == 204

    page = una.get("/rate-tables?limit=2")
    expect rows(page, "rate_tables", ["id", "withdrawn"]) == ["{last} false", "{withdrawn} true"]
    expect page.text_at("in_force") == first
    rest = una.get("/rate-tables?limit=2&from={page.text_at("next")}")
    expect rows(rest, "rate_tables", ["id"]) == [first] and rest.json_at("next") == "null"
    expect una.get("/rate-tables/{withdrawn}").json_at("base_premium") == "900.00"
    for limit in [0, 201] { expect una.get("/rate-tables?limit={limit}").status() == 400 }

    move_clock(day * 31)
    expect in_force() == last
  })
}

// After the sample table, publishes two mistaken ones for April 1, and then their correction.
fn publish_mistakes() -> (Text, Text, Text) {
  _ = publish_sample()
  mistake = [("2027-03-01", "2027-04-01"), ("800.00", "8.00"), ("300.00", "3.00")]
  correction = [("2027-03-01", "2027-04-01"), ("800.00", "850.00")]
  (publish_sample(mistake), publish_sample(mistake), publish_sample(correction))
}

fn price_in_april() -> Text {
  price(start_quote(sign_up("ann")).back_on("2027-04-01").save(older_answers))
}

test "a correction can't be withdrawn while a table that it replaced would start" with scenarios {
  with_server(() => {
    (_, second, correction) = publish_mistakes()
    una = underwriter()
    listed = una.get("/rate-tables").body
    refused = withdraw_as(una, correction)
    expect refused.status() == 409 and refused.text_at("error") == "replaces_another"
    expect refused.contains("withdraw the earlier ones first")
    expect una.get("/rate-tables").body == listed

    for _ in 0..2 { expect withdraw_as(una, second).status() == 204 }
    expect refusal(withdraw_as(una, correction)) == "409 replaces_another"
    expect price_in_april() == "guaranteed 765.00"
    expect refusal(withdraw_as(underwriter(), correction)) == "409 too_late"
  })
}

test "a correction can be withdrawn once the tables that it replaced have been" with scenarios {
  with_server(() => {
    (first, second, correction) = publish_mistakes()
    for id in [second, first, correction] { expect withdraw_as(underwriter(), id).status() == 204 }
    expect price_in_april() == "guaranteed 720.00"
  })
}

test "when withdrawals race, the mistaken table never starts" with scenarios {
  with_server(() => {
    (_, second, correction) = publish_mistakes()
    (una, ids) = (underwriter(), [second, correction])
    replies = simulate(only: [], () => tasks.map_index(2, at => withdraw_as(una, ids[at])))
    expect replies.map(reply => reply.status()) == [204, 409]
    expect price_in_april() == "guaranteed 765.00"
  })
}
