# What the scripts here share: the built server, and people who call it.
import contextlib, datetime, http.client, json, os, re, subprocess, time

PORT, PASSWORD = int(os.environ["PORT"]), "a-long-password"


class Person:
    def __init__(self):
        self.connection, self.cookie = http.client.HTTPConnection("127.0.0.1", PORT, timeout=30), ""

    def call(self, path, expected=200, **arguments):
        headers = {"content-type": "application/json", "cookie": self.cookie}
        self.connection.request("POST", "/_calls/" + path, json.dumps(arguments), headers)
        reply = self.connection.getresponse()
        body = reply.read()
        assert reply.status == expected, (path, reply.status, body[:200])
        cookies = [value.split(";")[0] for name, value in reply.getheaders() if name == "set-cookie"]
        self.cookie = "; ".join(cookies) or self.cookie
        return json.loads(body)

    def accept_invitation(self, email):
        code = logged(rf'to "{email}".*\n.*/reset#(\w+)\W')
        self.call("reset/set_password", code=code, password=PASSWORD)
        self.call("account/sign_in", email=email, password=PASSWORD)


def logged(pattern):
    for _ in range(300):
        with open("server.log") as log:
            if found := re.search(pattern, log.read(), re.MULTILINE):
                return found[1]
        time.sleep(0.1)
    raise SystemExit(f"the server never logged {pattern}")


# Runs the server, and gives its first officer and the river's day.
@contextlib.contextmanager
def running():
    settings = {"ADMIN_EMAIL": "officer@example.com", "ADMIN_PASSWORD": PASSWORD, "SMTP": "log"}
    with open("server.log", "w") as log:
        server = subprocess.Popen(
            [os.environ["PROGRAM"]], env={**os.environ, **settings}, stdout=log, stderr=log
        )
    try:
        logged(r"^ready (\d+)")
        officer = Person()
        officer.call("account/sign_in", email="officer@example.com", password=PASSWORD)

        # This keeps midnight hours away, whenever the script is run.
        hour = datetime.datetime.now(datetime.timezone.utc).hour
        river = officer.call("river/details")
        noon = {**river, "zone": f"Etc/GMT{hour - 12:+d}"}
        officer.call("river/describe", change={"was": river, "now": noon})
        yield officer, datetime.date.fromisoformat(officer.call("today/estimate")["day"])
    finally:
        server.terminate()
        server.wait()
