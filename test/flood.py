#!/usr/bin/env python3
# One skipper sends the built server all that it will take: the longest notes, for every day that
# counts. The river has to stay readable, and an officer has to be able to discard it all.
# Then the river is filled to the size that README.md says the server can bear.
import datetime
from built_server import Person, running


def flood(officer, today):
    skipper = Person()
    spot_id = officer.call("spots/add", details={"name": "🌊" * 40, "km": "20.0", "note": ""})
    officer.call("people/invite", name="🚢" * 100, email="ann@example.com", role="skipper")
    skipper.accept_invitation("ann@example.com")

    for age in range(31):
        day = str(today - datetime.timedelta(age))
        report = dict(spot_id=spot_id, measured_on=day, depth="2.00", gauge="1.00", note="🌊" * 300)
        for _ in range(100):
            skipper.call("reports/add", report=report)
        skipper.call("reports/add", expected=400, report=report)

    def counted():
        return skipper.call("today/estimate")["profile"]["spots"][0]["report_count"]

    assert counted() == len(skipper.call("logbook/last_month")["entries"]) == 3100
    entries = officer.call("logbook/at_spot", spot_id=spot_id)["entries"]
    skipper.call("reports/correct", expected=400, id=entries[0]["id"], report=report)
    officer.call("discards/discard", ids=[entry["id"] for entry in entries], reason="A flood")
    assert counted() == 0
    return spot_id


# A spot's screen reads three months, so this is 10,000 reports for each. They're as large as they
# can be: every text is at its longest, and each is both withdrawn and discarded. A thousand
# are corrections, which keep their discards.
def fill(officer, spot_id, today):
    longest, author = "🌊" * 300, Person()
    officer.call("account/rename", change={"was": "Navigation officer", "now": "🚢" * 100})
    officer.call("people/invite", name="🚢" * 100, email="bo@example.com", role="officer")
    author.accept_invitation("bo@example.com")
    report = dict(spot_id=spot_id, measured_on=str(today), depth="2.00", gauge="1.00", note=longest)
    officer.call("levels/enter", day=str(today), change={"was": None, "now": "1.20"})
    ids = [author.call("reports/add", report=report) for _ in range(30_000 - 3100 - 1000)]
    for person in author, officer:
        person.call("discards/discard", ids=ids[:1000], reason=longest)
    for i in range(1000):
        ids[i] = author.call("reports/correct", id=ids[i], report={**report, "depth": "2.10"})["id"]
    assert officer.call("today/estimate")["profile"]["spots"][0]["report_count"] == len(ids) - 1000
    assert officer.call("today/estimate")["fall"] == {"level": 1.00, "difference": 0.20}
    low = officer.call("levels/reports_below", day=str(today), level="1.20")
    assert low["count"] == len(ids) - 1000 and [spot["id"] for spot in low["spots"]] == [spot_id]

    days = [str(today + datetime.timedelta(ahead)) for ahead in range(1, 11)]
    empty = [{"day": day, "level": None} for day in days]
    lowest = [{"day": day, "level": "-20.00"} for day in days]
    officer.call("forecasts/enter", change={"was": empty, "now": lowest})
    assert officer.call("today/estimate")["forecasts"] == [-20] * 10
    assert len(officer.call("levels/last_month")["forecasts"]) == 10

    for start in range(0, len(ids), 1000):
        for person in author, officer:
            person.call("discards/discard", ids=ids[start : start + 1000], reason=longest)

    assert officer.call("today/estimate")["profile"]["spots"][0]["report_count"] == 0
    assert len(officer.call("logbook/last_month")["entries"]) == 30_000
    assert len(officer.call("logbook/at_spot", spot_id=spot_id)["entries"]) == 30_000


with running() as (officer, today):
    fill(officer, flood(officer, today), today)
