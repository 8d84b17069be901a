#!/usr/bin/env python3
# A browser that loses its signal before the scripts come shows just the document, which can't
# follow a margin or the river's midnight. So no document may have a depth or a draft in it.
# Only the built server draws screens into its documents, so a scene can't check this.
import pathlib, re
from built_server import Person, running

# Every depth and draft on this river is from 7 m to 8 m, and no level is.
DEPTHS = r"7\.\d\d m|Deepest draft|Today's profile"


# This finds a screen that's added later too.
def screens(spot_id):
    sources = (pathlib.Path(__file__).resolve().parent.parent / "site/src").glob("*.stet")
    paths = [path for file in sources for path in re.findall(r'\sat "(/[^"]*)"', file.read_text())]
    assert {"/", "/reports", "/spots/{id}"} <= set(paths)
    return [re.sub(r"\{\w+\}", spot_id, path) for path in paths] + ["/?pace=60&spare=0"]


def shown_without_scripts(person, address):
    headers = {"cookie": person.cookie, "accept": "text/html", "accept-language": "en-US"}
    person.connection.request("GET", address, headers=headers)
    reply = person.connection.getresponse()
    document = reply.read().decode()
    assert reply.status == 200, (address, reply.status)
    return re.sub(r"<(script|style)\b.*?</\1>", "", document, flags=re.DOTALL)


with running() as (officer, today):
    ann = Person()
    officer.call("people/invite", name="Ann", email="ann@example.com", role="skipper")
    ann.accept_invitation("ann@example.com")
    spot_id = officer.call("spots/add", details={"name": "Alder Bar", "km": "10.0", "note": ""})
    officer.call("levels/enter", day=str(today), change={"was": None, "now": "1.20"})
    report = dict(spot_id=spot_id, measured_on=str(today), depth="7.53", gauge="1.20")
    ann.call("reports/add", report=report)
    ann.call("trips/save", route={"from": spot_id, "to": spot_id, "margin": "0.30"})

    wrong = {}
    for person in ann, officer:
        for address in screens(spot_id):
            if found := set(re.findall(DEPTHS, shown_without_scripts(person, address))):
                wrong[address] = sorted(found)
    assert not wrong, wrong
