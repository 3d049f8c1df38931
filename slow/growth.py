#!/usr/bin/env python3
"""Checks that the time of each call for a day's review grows no faster than the day's claims.

It takes a few minutes and compares times, so run it by hand on a quiet machine:

    stet build && PROGRAM=tmp/main PORT=8090 slow/growth.py
"""
import itertools
import pathlib
import random
import sys
import time

sys.path.insert(0, str(pathlib.Path(__file__).parent.parent / "test"))
import harness

AGENTS = 400
GROWTH = 4  # The large day has this many times the small day's agents.
SLACK = 2  # Work that's quadratic would need a slack of 4.
TOO_QUICK_TO_COMPARE = 0.1  # seconds


def review_times(agents_count, systems_count, required):
    with harness.running_server() as (admin, log_path):
        harness.set_required(admin, required)
        system_ids = harness.add_systems(admin, systems_count)
        agents = harness.add_agents(admin, log_path, agents_count)
        rng, day, month = random.Random(1), harness.YESTERDAY, harness.YESTERDAY[:7]

        # Short claims seldom run together, so they make the most stretches.
        def draw():
            start = rng.randrange(1430)
            return rng.choice(system_ids), start, start + rng.randint(1, 5)

        claims = {email: [draw() for _ in range(harness.MAX_CLAIMS)] for email in agents}
        harness.hand_in(agents, day, claims)

        # A day with nothing supported never waits, so none of its claims can be set aside.
        agent_id = next(it["id"] for it in admin.call("people/list") if it["email"] in agents)
        claim = {"date": day, "agent_id": agent_id, "number": 1}
        rulings = [] if required == AGENTS else [
            ("days/set_aside", {"seen": {**claim, "rulings": 0}, "reason": "Took calls then"}),
            ("days/restore", {"seen": {**claim, "rulings": 1}}),
        ]

        times = {}
        for export, arguments in [
            ("days/close", {"seen": {"date": day, "required": required}}),
            *rulings,
            ("days/accept_supported", {"seen": {"date": day, "revision": len(rulings)}}),
            ("sheet/get", {"date": day}),
            ("evidence/for_remainders", {"date": day}),
            ("evidence/all_claims", {"date": day}),
            ("people/namesakes", {}),
            ("queue/to_do", {}),
            ("queue/overview", {"chosen": month}),
            ("report/get", {"month": month}),
            ("excused.csv", None),
        ]:
            began = time.monotonic()
            if arguments is None:
                admin.request("GET", f"/{export}?month={month}")
            else:
                admin.call(export, **arguments)
            times[export] = time.monotonic() - began
        return times


def compare(title, small, large):
    """Returns whether no call has grown too much."""
    print(title)
    too_slow = [export for export in small
                if large[export] > GROWTH * SLACK * max(small[export], TOO_QUICK_TO_COMPARE)]
    for export in small:
        verdict = "GROWS TOO FAST" if export in too_slow else ""
        print(f"  {export}: {small[export]:.2f} s, then {large[export]:.2f} s {verdict}")
    return not too_slow


# A larger center has more systems too. With 2 required nearly everything is supported, and with
# AGENTS nothing is.
verdicts = [
    compare(
        f"{small_systems} and then {large_systems} systems, {required} required",
        review_times(AGENTS // GROWTH, small_systems, required),
        review_times(AGENTS, large_systems, required),
    )
    for (small_systems, large_systems), required
    in itertools.product([(1, 1), (8, 8 * GROWTH)], [2, AGENTS])
]
sys.exit(0 if all(verdicts) else 1)
