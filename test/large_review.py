#!/usr/bin/env python3
"""Reviews large days in Chromium, and times each step until its result has been painted.

Whatever a day's shape, and whatever is unfolded, the page may only draw so much of it at once.
"""
import datetime
import os
import random
import sys
import time

import chromium
import harness
import take_turns

# In seconds. These leave room for a machine that's running the other scripts too.
TO_OPEN = 8
TO_ACT = 5

# A browser draws this many in about a second. Any of these days has several times as many, in full.
MAX_ELEMENTS = 25_000


def close_day(admin, agents, day, system_ids, claims_each, longest, required):
    rng = random.Random(1)

    def draw():
        start = rng.randint(7 * 60, 21 * 60 + 40)
        return rng.choice(system_ids), start, start + rng.randint(1, longest)

    harness.set_required(admin, required)
    harness.hand_in(agents, day, {email: [draw() for _ in range(claims_each)] for email in agents})
    admin.call("days/close", seen={"date": day, "required": required})


def review(tab, admin, day):
    count = admin.call("queue/summary", date=day)["remainders_waiting"]
    print(f"{day} has {count} remainders")

    def step(title, limit, act, selector, text):
        began = time.monotonic()
        act()
        tab.wait_to_show(selector, text)
        took = time.monotonic() - began
        elements = tab.run("document.querySelectorAll('*').length")
        print(f"  {title} took {took:.1f} s, and left {elements} elements", flush=True)
        assert elements < MAX_ELEMENTS, f"{title} left {elements} elements"
        assert took < limit, title

    address = f"http://127.0.0.1:{harness.PORT}/review/{day}"
    step("opening", TO_OPEN, lambda: tab.send("Page.navigate", url=address),
         ".card .muted", f"0 of {count} decided")
    step("showing a system's agents", TO_ACT, lambda: tab.click(".system > .ghost"),
         ".system:not(:has(> .ghost))", "Agent")
    step("showing it as text", TO_ACT, lambda: tab.click(".as-text > button"), ".as-text li", "agent")
    step("showing the claims", TO_ACT, lambda: tab.click("#claims-heading"), "#claims[open] td", "Agent")
    step("accepting the supported minutes", TO_ACT, lambda: tab.click(".supported .primary"),
         ".day-totals h2", "excused")

    step("going to a page in the middle", TO_ACT, lambda: tab.type(".row:has(+ .remainders) input", "50"),
         "[role=status]", f"4,901–5,000 of {count:,} remainders")

    # Names sort as text, so this is the last of them.
    step("reaching the last remainder", TO_ACT, lambda: tab.click(".remainders + * .pagination-page"),
         ".remainders > li:last-child .who", "Agent 99")
    assert any(f"–{count:,} of {count:,} remainders" in text for text in tab.texts("[role=status]"))
    step("accepting it", TO_ACT, lambda: tab.click(".remainders [aria-label^=Accept]"),
         ".card .muted", f"1 of {count} decided")
    assert tab.texts(".remainders > li:last-child .outcome") == ["Accepted by a reviewer"]


if chromium.PATH is None:
    with open(os.environ["SKIP_FILE"], "w") as reason:
        reason.write("Chromium wasn't found.")
    sys.exit()

with take_turns.turn(), harness.running_server() as (admin, log_path):
    system_ids = harness.add_systems(admin, 60)
    agents = harness.add_agents(admin, log_path, 500)
    days = [str(harness.TODAY - datetime.timedelta(days=ago)) for ago in (1, 2, 3)]
    close_day(admin, agents, days[0], system_ids[:40], claims_each=20, longest=20, required=8)
    close_day(admin, agents, days[1], system_ids, claims_each=50, longest=90, required=25)
    close_day(admin, agents, days[2], system_ids[:1], claims_each=20, longest=20, required=110)

    with chromium.open_tab() as tab:
        name, value = admin.headers["Cookie"].split("=", 1)
        tab.send("Network.setCookie", name=name, value=value, url=f"http://127.0.0.1:{harness.PORT}")
        for day in days:
            review(tab, admin, day)
