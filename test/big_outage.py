#!/usr/bin/env python3
"""Plays a large outage through the built server, with agents who hand in their claims at once.

Some claims are set aside, and the spreadsheet is then compared with a count that's made here, minute
by minute, as if those had never been handed in.
"""
import collections
import csv
import json
import random

import harness
from harness import MAX_CLAIMS, YESTERDAY, timed

AGENTS = 500
SYSTEMS = 60
REQUIRED = 25


def minute_of(text):
    return int(text[:2]) * 60 + int(text[3:])


def minutes_near_noon(_system_id, start, end):
    return min(end, 780) - max(start, 660)


def supported_by_system(claims_by_agent):
    """Returns an agent's address, a system's id and a minute, for each that's supported."""
    down = collections.defaultdict(set)
    for email, claims in claims_by_agent.items():
        for system_id, start, end in claims:
            for minute in range(start, end):
                down[system_id, minute].add(email)
    return {(email, system_id, minute) for (system_id, minute), emails in down.items()
            if len(emails) >= REQUIRED for email in emails}


def supported_minutes(claims_by_agent):
    """Returns how many different minutes each agent has supported, on any system."""
    excused = {(email, minute) for email, _, minute in supported_by_system(claims_by_agent)}
    return collections.Counter(email for email, _ in excused)


def play(admin, log_path):
    harness.set_required(admin, REQUIRED)
    system_ids = harness.add_systems(admin, SYSTEMS)
    agents = harness.add_agents(admin, log_path, AGENTS)
    rng = random.Random(1)
    claims_by_agent = {email: list(harness.draw_claims(rng, system_ids)) for email in agents}
    harness.hand_in(agents, YESTERDAY, claims_by_agent)

    timed(admin, "days/close", seen={"date": YESTERDAY, "required": REQUIRED})

    # Three agents each have a claim from the busiest hours set aside, and the last is restored.
    everyone = admin.call("people/list")
    supported = supported_minutes(claims_by_agent)
    *doubted, promoted = [person for person in everyone if person["email"] in supported][:4]
    for person in doubted:
        claims = claims_by_agent[person["email"]]
        position = max(range(MAX_CLAIMS), key=lambda at: minutes_near_noon(*claims[at]))
        claim = {"date": YESTERDAY, "agent_id": person["id"], "number": position + 1, "rulings": 0}
        timed(admin, "days/set_aside", seen=claim, reason="Took calls then")
        if person is doubted[-1]:
            timed(admin, "days/restore", seen={**claim, "rulings": 1})
        else:
            del claims[position]

    at_first, supported = supported, supported_minutes(claims_by_agent)
    assert supported != at_first
    stale = json.dumps({"seen": {"date": YESTERDAY, "revision": 0}})
    refusal = admin.request("POST", "/_calls/days/accept_supported", stale, status=400)
    assert "Look at the supported minutes again" in refusal

    admin.call("people/set_role", id=promoted["id"], role="reviewer")
    seen = {"date": YESTERDAY, "revision": timed(admin, "sheet/get", date=YESTERDAY)["revision"]}
    refusal = agents[promoted["email"]].request(
        "POST", "/_calls/days/accept_supported", json.dumps({"seen": seen}), status=403)
    assert "Some of these minutes are your own" in refusal

    timed(admin, "days/accept_supported", seen=seen)
    assert len(timed(admin, "people/namesakes")) == AGENTS
    report = timed(admin, "report/get", month=YESTERDAY[:7])
    assert sum(row["set_aside"] for row in report["agents"]) == 2
    assert timed(admin, "evidence/for_remainders", date=YESTERDAY)
    assert len(timed(admin, "evidence/all_claims", date=YESTERDAY)) == AGENTS * MAX_CLAIMS

    spreadsheet = admin.request("GET", f"/excused.csv?month={YESTERDAY[:7]}")
    assert admin.request("GET", f"/excused.csv?month={YESTERDAY[:7]}") == spreadsheet
    ids = {system["name"]: system["id"] for system in admin.call("systems/list")}
    accepted, excused = supported_by_system(claims_by_agent), collections.Counter()
    free_from = collections.Counter()
    for row in csv.DictReader(spreadsheet.splitlines()):
        email, system_id = row["Email"], ids[row["System"]]
        start, end = minute_of(row["From"]), minute_of(row["Until"])
        assert all((email, system_id, minute) in accepted for minute in range(start, end)), row
        assert (email, system_id, end) not in accepted and start >= free_from[email], row
        free_from[email] = end
        excused[email] += int(row["Minutes"])
    assert excused and excused == supported


with harness.running_server() as started:
    play(*started)
