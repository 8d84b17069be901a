#!/usr/bin/env python3
# One skipper sends the built server all that it will take: the longest notes, for every day that
# counts. The river has to stay readable, and an officer has to be able to discard it all.
import datetime, http.client, json, os, re, subprocess, time

PORT, PASSWORD = int(os.environ["PORT"]), "a-long-password"


class Person:
    def __init__(self):
        self.connection, self.cookie = http.client.HTTPConnection("127.0.0.1", PORT, timeout=30), ""

    def call(self, path, expected=200, **arguments):
        headers = {"content-type": "application/json", "cookie": self.cookie}
        self.connection.request("POST", "/_calls/" + path, json.dumps(arguments), headers)
        reply = self.connection.getresponse()
        body = reply.read()
        assert reply.status == expected, (path, reply.status, body[:200])
        cookies = [value.split(";")[0] for name, value in reply.getheaders() if name == "set-cookie"]
        self.cookie = "; ".join(cookies) or self.cookie
        return json.loads(body)


def logged(pattern):
    for _ in range(300):
        with open("server.log") as log:
            if found := re.search(pattern, log.read(), re.MULTILINE):
                return found[1]
        time.sleep(0.1)
    raise SystemExit(f"the server never logged {pattern}")


def flood():
    logged(r"^ready (\d+)")
    officer, skipper = Person(), Person()
    officer.call("account/sign_in", email="officer@example.com", password=PASSWORD)
    spot_id = officer.call("spots/add", details={"name": "Heron Bar", "km": "20.0", "note": ""})
    officer.call("people/invite", name="🚢" * 100, email="ann@example.com", role="skipper")
    skipper.call("reset/set_password", code=logged(r"/reset#(\w+)\W"), password=PASSWORD)
    skipper.call("account/sign_in", email="ann@example.com", password=PASSWORD)

    # This keeps midnight hours away, whenever the script is run.
    hour = datetime.datetime.now(datetime.timezone.utc).hour
    river = officer.call("river/details")
    noon = {**river, "zone": f"Etc/GMT{hour - 12:+d}"}
    officer.call("river/describe", change={"was": river, "now": noon})
    today = datetime.date.fromisoformat(officer.call("today/estimate")["day"])

    for age in range(31):
        day = str(today - datetime.timedelta(age))
        report = dict(spot_id=spot_id, measured_on=day, depth="2.00", gauge="1.00", note="🌊" * 300)
        for _ in range(100):
            skipper.call("reports/add", report=report)
        skipper.call("reports/add", expected=400, report=report)

    def counted():
        return skipper.call("today/estimate")["profile"]["spots"][0]["report_count"]

    assert counted() == len(skipper.call("logbook/last_month")["entries"]) == 3100
    entries = officer.call("logbook/at_spot", spot_id=spot_id)["entries"]
    officer.call("discards/discard", ids=[entry["id"] for entry in entries], reason="A flood")
    assert counted() == 0


settings = {"ADMIN_EMAIL": "officer@example.com", "ADMIN_PASSWORD": PASSWORD, "SMTP": "log"}
with open("server.log", "w") as log:
    server = subprocess.Popen(
        [os.environ["PROGRAM"]], env={**os.environ, **settings}, stdout=log, stderr=log
    )
try:
    flood()
finally:
    server.terminate()
    server.wait()
