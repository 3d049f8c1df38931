#!/usr/bin/env python3
"""Sets aside and restores a claim that decides how all of a day's 300,000 stretches are cut.

Closing such a day takes most of the memory that a request may have, and restoring mustn't take more.
Its spreadsheet has to fit too.
"""
import random

import harness
from harness import MAX_CLAIMS, YESTERDAY, timed

ALL_DAY = 485  # These agents are one too few to back each other.
FLICKERING = 15  # Each of these makes up the number for some single minutes.
MINUTES_EACH = 20
SYSTEMS = 60

with harness.running_server() as (admin, log_path):
    harness.set_required(admin, ALL_DAY + 1)
    phones, *others = harness.add_systems(admin, SYSTEMS)
    agents = harness.add_agents(admin, log_path, ALL_DAY + FLICKERING)
    emails, rng = list(agents), random.Random(1)
    claims = {email: [(phones, 0, 1439), *harness.draw_claims(rng, others)][:MAX_CLAIMS]
              for email in emails[:ALL_DAY]}
    for number, email in enumerate(emails[ALL_DAY:]):
        starts = range(number * 100, number * 100 + 2 * MINUTES_EACH, 2)
        claims[email] = [(phones, start, start + 1) for start in starts if start < 1439]
    harness.hand_in(agents, YESTERDAY, claims)
    timed(admin, "days/close", seen={"date": YESTERDAY, "required": ALL_DAY + 1})

    def supported():
        return admin.call("sheet/get", date=YESTERDAY)["totals"]["backed"]

    agent_id = next(it["id"] for it in admin.call("people/list") if it["email"] == emails[0])
    claim = {"date": YESTERDAY, "agent_id": agent_id, "number": 1}
    timed(admin, "days/set_aside", seen={**claim, "rulings": 0}, reason="Took calls then")
    assert supported() == 0
    timed(admin, "days/restore", seen={**claim, "rulings": 1})
    assert supported() == FLICKERING * MINUTES_EACH * (ALL_DAY + 1)

    admin.call("days/accept_supported", seen={"date": YESTERDAY, "revision": 2})
    rows = admin.request("GET", f"/excused.csv?month={YESTERDAY[:7]}").splitlines()[1:]
    assert len(rows) == FLICKERING * MINUTES_EACH * (ALL_DAY + 1)
    assert all(row.endswith('"1","System 0"') for row in rows)
