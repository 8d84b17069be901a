#!/usr/bin/env python3
# A browser that loses its signal before the scripts come shows just the document, which can't
# follow a margin or the river's midnight. So no document may have a depth or a draft in it.
# Only the built server draws screens into its documents, so a scene can't check this.
import re
from built_server import Person, running


def shown_without_scripts(person, address):
    headers = {"cookie": person.cookie, "accept": "text/html", "accept-language": "en-US"}
    person.connection.request("GET", address, headers=headers)
    reply = person.connection.getresponse()
    document = reply.read().decode()
    assert reply.status == 200, (address, reply.status)
    return re.sub(r"<(script|style)\b.*?</\1>", "", document, flags=re.DOTALL)


with running() as (officer, today):
    ann = Person()
    officer.call("people/invite", name="Ann", email="ann@example.com", role="skipper")
    ann.accept_invitation("ann@example.com")
    spot_id = officer.call("spots/add", details={"name": "Alder Bar", "km": "10.0", "note": ""})
    officer.call("levels/enter", day=str(today), change={"was": None, "now": "1.20"})
    report = dict(spot_id=spot_id, measured_on=str(today), depth="1.50", gauge="1.20")
    ann.call("reports/add", report=report)

    for address in "/", "/reports", f"/spots/{spot_id}":
        shown = shown_without_scripts(ann, address)
        found = re.findall(r"1\.[25]0 m|Deepest draft|Today's profile", shown)
        assert not found, (address, found)
