#!/usr/bin/env python3
"""Plays a large outage through the built server, with agents who hand in their claims at once.

Some claims are set aside, and the spreadsheet is then compared with a count that's made here, minute
by minute, as if those had never been handed in.
"""
import collections
import concurrent.futures
import contextlib
import csv
import datetime
import http.client
import json
import os
import random
import re
import subprocess
import tempfile
import time
import uuid

AGENTS = 500
CLAIMS_EACH = 50  # the most that an agent may have in a day
SYSTEMS = 60
REQUIRED = 25
PASSWORD = "a-long-password"
PORT = int(os.environ["PORT"])
TODAY = datetime.datetime.now(datetime.timezone.utc).date()
DAY = str(TODAY - datetime.timedelta(days=1))


class Person:
    def __init__(self):
        self.headers = {}

    def request(self, method, path, body=None, status=200):
        connection = http.client.HTTPConnection("127.0.0.1", PORT, timeout=60)
        extra = {"Content-Type": "application/json", "Idempotency-Key": str(uuid.uuid4())}
        connection.request(method, path, body, {**self.headers, **extra})
        reply = connection.getresponse()
        text = reply.read().decode("utf-8-sig")
        connection.close()
        assert reply.status == status, (path, reply.status, text)
        if cookie := reply.getheader("Set-Cookie"):
            self.headers["Cookie"] = cookie.split(";")[0]
        return text

    def call(self, export, **arguments):
        return json.loads(self.request("POST", f"/_calls/{export}", json.dumps(arguments)))


def wait_for(find):
    for _ in range(600):
        try:
            return find()
        except (OSError, LookupError):
            time.sleep(0.1)
    return find()


def clock(minute):
    return f"{minute // 60:02}:{minute % 60:02}"


def draw_claims(rng, system_ids):
    for _ in range(CLAIMS_EACH):
        start = int(min(max(rng.gauss(720, 200), 0), 1300))
        yield rng.choice(system_ids), start, start + rng.randint(1, 90)


def minute_of(text):
    return int(text[:2]) * 60 + int(text[3:])


def minutes_near_noon(_system_id, start, end):
    return min(end, 780) - max(start, 660)


def supported_by_system(claims_by_agent):
    """Returns an agent's address, a system's id and a minute, for each that's supported."""
    down = collections.defaultdict(set)
    for email, claims in claims_by_agent.items():
        for system_id, start, end in claims:
            for minute in range(start, end):
                down[system_id, minute].add(email)
    return {(email, system_id, minute) for (system_id, minute), emails in down.items()
            if len(emails) >= REQUIRED for email in emails}


def supported_minutes(claims_by_agent):
    """Returns how many different minutes each agent has supported, on any system."""
    excused = {(email, minute) for email, _, minute in supported_by_system(claims_by_agent)}
    return collections.Counter(email for email, _ in excused)


def timed(person, export, **arguments):
    began = time.monotonic()
    result = person.call(export, **arguments)
    print(f"{export} took {time.monotonic() - began:.2f} s")
    return result


@contextlib.contextmanager
def running_server():
    """Yields the signed-in admin, and the path of the log that the mail is printed to."""
    with tempfile.TemporaryDirectory() as folder, open(f"{folder}/log", "w") as log:
        settings = {
            "DATA": f"{folder}/data",
            "SMTP": "log",
            "ADMIN_EMAIL": "admin@example.com",
            "ADMIN_PASSWORD": PASSWORD,
        }
        server = subprocess.Popen([os.environ["PROGRAM"]], env={**os.environ, **settings},
                                  stdout=log, stderr=log)
        try:
            admin = Person()
            wait_for(lambda: admin.call("account/sign_in", email="admin@example.com",
                                        password=PASSWORD))
            yield admin, log.name
        finally:
            server.terminate()
            server.wait()


def set_required(admin, required):
    settings = admin.call("center/settings")
    admin.call("center/change_settings",
               change={"was": settings, "now": {**settings, "required": required}})


def add_systems(admin, count):
    for number in range(count):
        admin.call("systems/add", name=f"System {number}")
    return [system["id"] for system in admin.call("systems/list")]


def add_agents(admin, log_path, count):
    """Returns the signed-in agents, by their addresses. Every two of them share a name."""
    emails = [f"agent{number}@example.com" for number in range(count)]
    for number, email in enumerate(emails):
        admin.call("people/invite", name=f"Agent {number // 2}", email=email, role="agent")

    def mailed_code(email):
        with open(log_path) as log:
            return re.findall(re.escape(email) + r".*?/reset#([\w-]+)", log.read(), re.S)[0]

    def join(email):
        agent = Person()
        agent.call("reset/set_password", code=wait_for(lambda: mailed_code(email)), password=PASSWORD)
        agent.call("account/sign_in", email=email, password=PASSWORD)
        return agent

    with concurrent.futures.ThreadPoolExecutor(4) as pool:
        return dict(zip(emails, pool.map(join, emails)))


def hand_in(agents, day, claims_by_agent):
    def work(email):
        for system_id, start, end in claims_by_agent[email]:
            details = {"system_id": system_id, "start": clock(start), "end": clock(end)}
            agents[email].call("claims/hand_in", date=day, details=details)

    with concurrent.futures.ThreadPoolExecutor(4) as pool:
        list(pool.map(work, claims_by_agent))


def play(admin, log_path):
    set_required(admin, REQUIRED)
    system_ids = add_systems(admin, SYSTEMS)
    agents = add_agents(admin, log_path, AGENTS)
    rng = random.Random(1)
    claims_by_agent = {email: list(draw_claims(rng, system_ids)) for email in agents}
    hand_in(agents, DAY, claims_by_agent)

    timed(admin, "days/close", seen={"date": DAY, "required": REQUIRED})

    # Three agents each have a claim from the busiest hours set aside, and the last is restored.
    everyone = admin.call("people/list")
    supported = supported_minutes(claims_by_agent)
    *doubted, promoted = [person for person in everyone if person["email"] in supported][:4]
    for person in doubted:
        claims = claims_by_agent[person["email"]]
        position = max(range(CLAIMS_EACH), key=lambda at: minutes_near_noon(*claims[at]))
        claim = {"date": DAY, "agent_id": person["id"], "number": position + 1, "rulings": 0}
        timed(admin, "days/set_aside", seen=claim, reason="Took calls then")
        if person is doubted[-1]:
            timed(admin, "days/restore", seen={**claim, "rulings": 1})
        else:
            del claims[position]

    at_first, supported = supported, supported_minutes(claims_by_agent)
    assert supported != at_first
    stale = json.dumps({"seen": {"date": DAY, "revision": 0}})
    refusal = admin.request("POST", "/_calls/days/accept_supported", stale, status=400)
    assert "Look at the supported minutes again" in refusal

    admin.call("people/set_role", id=promoted["id"], role="reviewer")
    seen = {"date": DAY, "revision": timed(admin, "sheet/get", date=DAY)["revision"]}
    refusal = agents[promoted["email"]].request(
        "POST", "/_calls/days/accept_supported", json.dumps({"seen": seen}), status=403)
    assert "Some of these minutes are your own" in refusal

    timed(admin, "days/accept_supported", seen=seen)
    assert len(timed(admin, "people/namesakes")) == AGENTS
    report = timed(admin, "report/get", month=DAY[:7])
    assert sum(row["set_aside"] for row in report["agents"]) == 2
    assert timed(admin, "evidence/for_remainders", date=DAY)
    assert len(timed(admin, "evidence/all_claims", date=DAY)) == AGENTS * CLAIMS_EACH

    spreadsheet = admin.request("GET", f"/excused.csv?month={DAY[:7]}")
    assert admin.request("GET", f"/excused.csv?month={DAY[:7]}") == spreadsheet
    ids = {system["name"]: system["id"] for system in admin.call("systems/list")}
    accepted, excused = supported_by_system(claims_by_agent), collections.Counter()
    free_from = collections.Counter()
    for row in csv.DictReader(spreadsheet.splitlines()):
        email, system_id = row["Email"], ids[row["System"]]
        start, end = minute_of(row["From"]), minute_of(row["Until"])
        assert all((email, system_id, minute) in accepted for minute in range(start, end)), row
        assert (email, system_id, end) not in accepted and start >= free_from[email], row
        free_from[email] = end
        excused[email] += int(row["Minutes"])
    assert excused and excused == supported


if __name__ == "__main__":
    with running_server() as started:
        play(*started)
