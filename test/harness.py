"""Starts the built server, and fills it with agents and claims. This file isn't a test."""
import concurrent.futures
import contextlib
import datetime
import http.client
import json
import os
import re
import subprocess
import tempfile
import time
import uuid

MAX_CLAIMS = 50  # the most that the server lets an agent have in a day
PASSWORD = "a-long-password"
PORT = int(os.environ["PORT"])
TODAY = datetime.datetime.now(datetime.timezone.utc).date()
YESTERDAY = str(TODAY - datetime.timedelta(days=1))


class Person:
    def __init__(self):
        self.headers = {}

    def request(self, method, path, body=None, status=200):
        connection = http.client.HTTPConnection("127.0.0.1", PORT, timeout=60)
        extra = {"Content-Type": "application/json", "Idempotency-Key": str(uuid.uuid4())}
        connection.request(method, path, body, {**self.headers, **extra})
        reply = connection.getresponse()
        text = reply.read().decode("utf-8-sig")
        connection.close()
        assert reply.status == status, (path, reply.status, text)
        if cookie := reply.getheader("Set-Cookie"):
            self.headers["Cookie"] = cookie.split(";")[0]
        return text

    def call(self, export, **arguments):
        return json.loads(self.request("POST", f"/_calls/{export}", json.dumps(arguments)))


def wait_for(find):
    for _ in range(600):
        try:
            return find()
        except (OSError, LookupError):
            time.sleep(0.1)
    return find()


def clock(minute):
    return f"{minute // 60:02}:{minute % 60:02}"


def timed(person, export, **arguments):
    began = time.monotonic()
    result = person.call(export, **arguments)
    print(f"{export} took {time.monotonic() - began:.2f} s")
    return result


@contextlib.contextmanager
def running_server():
    """Yields the signed-in admin, and the path of the log that the mail is printed to."""
    with tempfile.TemporaryDirectory() as folder, open(f"{folder}/log", "w") as log:
        settings = {
            "DATA": f"{folder}/data",
            "SMTP": "log",
            "ADMIN_EMAIL": "admin@example.com",
            "ADMIN_PASSWORD": PASSWORD,
        }
        server = subprocess.Popen([os.environ["PROGRAM"]], env={**os.environ, **settings},
                                  stdout=log, stderr=log)
        try:
            admin = Person()
            wait_for(lambda: admin.call("account/sign_in", email="admin@example.com",
                                        password=PASSWORD))
            yield admin, log.name
        finally:
            server.terminate()
            server.wait()


def set_required(admin, required):
    settings = admin.call("center/settings")
    admin.call("center/change_settings",
               change={"was": settings, "now": {**settings, "required": required}})


def add_systems(admin, count):
    for number in range(count):
        admin.call("systems/add", name=f"System {number}")
    return [system["id"] for system in admin.call("systems/list")]


def add_agents(admin, log_path, count):
    """Returns the signed-in agents, by their addresses. Every two of them share a name."""
    emails = [f"agent{number}@example.com" for number in range(count)]
    for number, email in enumerate(emails):
        admin.call("people/invite", name=f"Agent {number // 2}", email=email, role="agent")

    def mailed_code(email):
        with open(log_path) as log:
            return re.findall(re.escape(email) + r".*?/reset#([\w-]+)", log.read(), re.S)[0]

    def join(email):
        agent = Person()
        agent.call("reset/set_password", code=wait_for(lambda: mailed_code(email)), password=PASSWORD)
        agent.call("account/sign_in", email=email, password=PASSWORD)
        return agent

    with concurrent.futures.ThreadPoolExecutor(4) as pool:
        return dict(zip(emails, pool.map(join, emails)))


def draw_claims(rng, system_ids):
    """Yields a full day's claims for one agent, bunched around noon, as `hand_in` takes them."""
    for _ in range(MAX_CLAIMS):
        start = int(min(max(rng.gauss(720, 200), 0), 1300))
        yield rng.choice(system_ids), start, start + rng.randint(1, 90)


def hand_in(agents, day, claims_by_agent):
    def work(email):
        for system_id, start, end in claims_by_agent[email]:
            details = {"system_id": system_id, "start": clock(start), "end": clock(end)}
            agents[email].call("claims/hand_in", date=day, details=details)

    with concurrent.futures.ThreadPoolExecutor(4) as pool:
        list(pool.map(work, claims_by_agent))
