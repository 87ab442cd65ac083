#!/usr/bin/env python3
"""Sends the largest tables, answers and lists that the limits allow to the built server."""
import datetime
import json
import os
import subprocess
import time
import urllib.error
import urllib.request
from concurrent.futures import ThreadPoolExecutor

PASSWORD = "a long password"
slowest = {}


def call(token, method, path, body=None, status=200):
    headers = {"content-type": "application/json"}
    if token:
        headers["authorization"] = f"Bearer {token}"
    data = None if body is None else json.dumps(body, separators=(",", ":")).encode()
    request = urllib.request.Request(os.environ["URL"] + path, data, headers, method=method)
    began = time.monotonic()
    try:
        reply = urllib.request.urlopen(request, timeout=60)
    except urllib.error.HTTPError as refusal:
        reply = refusal
    text = reply.read()
    route = method + " " + "/".join(path.split("?")[0].split("/")[1::2])
    slowest[route] = max(slowest.get(route, 0), time.monotonic() - began)
    assert reply.status == status, (method, path, reply.status, text[:300])
    return json.loads(text) if text else None


def name(number):
    return f"{number:040}"


def today():
    return str(datetime.datetime.now(datetime.timezone.utc).date())


def table(answer, matches):
    """Has 100 questions, each of which follows up the one before."""
    questions = [
        {"id": name(at), "prompt": "p" * 500, "life_days": 36500, "answer": answer}
        for at in range(100)
    ]
    for at in range(1, 100):
        questions[at]["only_if"] = {"question": name(at - 1), "matches": matches}
    return {
        "effective_from": today(),
        "base_premium": 1000, "min_premium": 0.01, "max_premium": 1000000,
        "guarantee_days": 36500, "questions": questions,
    }


def complete_quote(applicant, shown, value, same_fact):
    """`same_fact` is a second answer, which leaves the guarantee standing."""
    path = "/quotes/" + call(applicant, "POST", "/quotes", status=201)["id"]
    names = [name(at) for at in range(100)]

    def post(route, **body):
        return call(applicant, "POST", f"{path}/{route}", {"rate_table": shown, **body})

    for report in [
        post("answers", answers=dict.fromkeys(names, value)),
        post("answers", answers=dict.fromkeys(names, same_fact)),
        post("reconfirm", questions=names * 30),
        call(applicant, "POST", path + "/guarantee"),
        call(applicant, "GET", path),
    ]:
        assert report["price"] == {"status": "guaranteed", "amount": 1010.05}  # 1000 × 1.0001^100
        assert len(report["standing"]) == 100
    assert len(call(applicant, "GET", path + "?on=9999-12-31")["ask"]) == 100
    return path


def buy_and_cancel(applicant, path):
    order = {"amount": 1010.05, "starts_on": today()}
    policy = call(applicant, "POST", path + "/buy", order, 201)
    assert len(policy["answers"]) == 100
    assert call(applicant, "GET", f"/policies/{policy['id']}") == policy
    assert call(applicant, "GET", path)["standing"] == policy["answers"]
    assert call(applicant, "POST", f"/policies/{policy['id']}/cancel")["cancelled_on"]


def pass_over_everything(una, applicant, answer, matches, value):
    """The chain of follow-ups comes in one by one, and goes again from its far end.

    The quote is declined throughout, so its price is tried at each of those turns.
    """
    rates = {**table(answer, None), "max_premium": 1}
    for at in range(1, 100):
        rates["questions"][at]["only_if"]["matches"] = matches(at)
    call(una, "POST", "/rate-tables", rates, 201)
    path = "/quotes/" + call(applicant, "POST", "/quotes", status=201)["id"]
    answers = {name(at): value(at) for at in range(100)}
    for report in [
        call(applicant, "POST", path + "/answers", {"answers": answers}),
        call(applicant, "POST", path + "/reconfirm", {"questions": list(answers)}),
        call(applicant, "GET", path),
    ]:
        assert report["price"]["status"] == "declined"
        stale_on = report["standing"][0]["stale_on"]
        reason = {"cause": "answer_goes_stale", "question": name(0)}
        assert report["next_change"] == {"on": stale_on, "reasons": [reason]}
    assert call(applicant, "GET", f"{path}?on={stale_on}")["next_change"] is None


def blame_everything(una, applicant, events):
    """Fifty lists lose an event on one day, and each brings in a follow-up that moves the price."""
    rates = {**table(events, None), "guarantee_days": 1}
    for at, question in enumerate(rates["questions"]):
        follows = {"question": name(at - 50), "matches": {"range": {"to": 49}}}
        question["only_if"] = follows if at >= 50 else None
    call(una, "POST", "/rate-tables", rates, 201)
    path = "/quotes/" + call(applicant, "POST", "/quotes", status=201)["id"]
    answers = {name(at): ["2000-01-01"] + [today()] * 49 for at in range(100)}
    call(applicant, "POST", path + "/answers", {"answers": answers})
    reasons = [{"cause": "event_drops_out", "question": name(at)} for at in range(50)]
    report = call(applicant, "GET", path + "?on=2099-01-01")
    assert report["next_change"] == {"on": "2100-01-01", "reasons": reasons}


def end_under_other_questions(una, applicant, choices):
    """Today's table differs from the guarantee's only in the last option of every question."""
    shown = call(una, "POST", "/rate-tables", choices, 201)["id"]
    path = complete_quote(applicant, shown, name(0), name(0))
    call(una, "POST", "/rate-tables", json.loads(json.dumps(choices).replace(name(199), "x")), 201)
    answers = {name(at): name(1) for at in range(100)}
    report = call(applicant, "POST", path + "/answers", {"rate_table": shown, "answers": answers})
    assert [entry["reason"] for entry in report["ask"]] == ["question_changed"]


def withdraw_in_order(una, rates):
    later = {**rates, "effective_from": "9999-01-01"}
    ids = [call(una, "POST", "/rate-tables", later, 201)["id"] for _ in range(3)]
    call(una, "POST", f"/rate-tables/{ids[-1]}/withdraw", status=409)
    for published in ids:
        call(una, "POST", f"/rate-tables/{published}/withdraw", status=204)


def days_ago(days):
    return str(datetime.date.fromisoformat(today()) - datetime.timedelta(days))


def main():
    una = call(None, "POST", "/login", {"name": "una", "password": PASSWORD})["token"]
    ann = call(None, "POST", "/join", {"name": "ann", "password": PASSWORD})["token"]

    options = {name(at): 1.0001 for at in range(200)}
    choices = table({"type": "choice", "options": options}, {"one_of": list(options)})
    published = call(una, "POST", "/rate-tables", choices, 201)["id"]
    assert len(call(una, "GET", f"/rate-tables/{published}")["questions"]) == 100
    buy_and_cancel(ann, complete_quote(ann, published, name(199), name(199)))

    bands = [{"from": at, "to": at, "factor": 1.0001} for at in range(200)]
    events = table({"type": "events", "months": 1200, "bands": bands}, {"range": {"from": 0}})
    published = call(una, "POST", "/rate-tables", events, 201)["id"]
    lists = [["2020-02-29"] * 49 + [too_old] for too_old in ["1900-01-01", "1900-01-02"]]
    with ThreadPoolExecutor(4) as pool:
        paths = list(pool.map(lambda _: complete_quote(ann, published, *lists), range(99)))
        list(pool.map(lambda path: buy_and_cancel(ann, path), paths))

    refused = call(ann, "POST", paths[0] + "/buy", {"amount": 1010.05, "starts_on": today()}, 409)
    assert refused["error"] == "too_many_policies"
    assert len(call(ann, "GET", "/policies?limit=200")["policies"]) == 100

    # A second applicant's policies fill the longest page.
    bob = call(None, "POST", "/join", {"name": "bob", "password": PASSWORD})["token"]
    path = complete_quote(bob, published, *lists)
    for _ in range(100):
        buy_and_cancel(bob, path)

    call(ann, "POST", "/quotes", status=409)
    assert len(call(ann, "GET", "/quotes")["quotes"]) == 100
    call(ann, "DELETE", "/me", {"password": PASSWORD}, 204)
    assert len(call(una, "GET", "/policies?limit=200")["policies"]) == 200

    # These bands have one factor, and the ages run to the end of the calendar.
    ages = [{"from": 50 * at, "to": 50 * at + 49, "factor": 1.0001} for at in range(200)]
    pass_over_everything(
        una, bob, {"type": "years_since", "bands": ages},
        lambda at: {"range": {"from": 1, "to": max(99 - at, 1)}},
        lambda at: days_ago(200 - at),
    )
    pass_over_everything(
        una, bob, {"type": "events", "months": 1200, "bands": bands},
        lambda at: {"range": {"from": 1, "to": 49}},
        lambda at: [days_ago(days) for days in [30000 - at, *range(1000, 1048), 200 + at]],
    )
    blame_everything(una, bob, {"type": "events", "months": 1200, "bands": bands})
    end_under_other_questions(una, bob, choices)
    withdraw_in_order(una, choices)
    print({route: f"{seconds * 1000:.0f} ms" for route, seconds in slowest.items()})


settings = {**os.environ, "UNDERWRITER_NAME": "una", "UNDERWRITER_PASSWORD": PASSWORD}
with subprocess.Popen([os.environ["PROGRAM"]], env=settings, stdout=subprocess.PIPE) as server:
    try:
        assert server.stdout.readline(), "the server didn't start"
        main()
    finally:
        server.terminate()
