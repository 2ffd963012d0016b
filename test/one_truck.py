#!/usr/bin/env python3
"""Settles large crews that worked from one truck: two by themselves, and then several at once."""
import os
import random
import time
from concurrent.futures import ThreadPoolExecutor

from client import ADMIN, add, call, minute, server, user

POLES = int(os.environ.get("POLES", 300))
PARTS = [f"PART-{number}" for number in range(30)]


def work(number, draws_once=False):
    """Before every tenth pole the crew draws for eleven, unless it draws it all before the first."""
    books = f"/crews/{add(ADMIN, '/crews', name=f'Crew {number}', cooperative='BOHECO I')}"
    jobs = [add(engineer, f"/lines/{line}/jobs", number=f"WO-{number}-{job}") for job in range(4)]
    every = POLES if draws_once else 10
    for index, job in enumerate(random.Random(number).choices(jobs, k=POLES)):
        if index % every == 0:
            drawn = dict.fromkeys(PARTS, every * 11 // 10)
            add(keeper, f"{books}/issues", slip=f"I-{number}-{index}", job_id=job, at=minute(2 * index), parts=drawn)
        pole = add(engineer, f"/jobs/{job}/poles", tag=f"P-{index}", assemblies={"C1": 1})
        add(engineer, f"{books}/builds", pole_id=pole, at=minute(2 * index + 1), assemblies={"C1": 1})
    add(keeper, f"{books}/returns", slip=f"R-{number}", at=minute(2 * POLES), new=dict.fromkeys(PARTS, POLES // 10))
    return books


def settle(books, seconds=10):
    def in_time(method, path, *rest, token=None):
        started = time.monotonic()
        reply = call(token or engineer, method, f"{books}/{path}", *rest)
        assert POLES > 300 or time.monotonic() - started < seconds, (method, path)
        return reply

    before = in_time("GET", "statement")
    assert not before["is_cleared"]
    for _ in ("first", "replacement"):
        draft = in_time("GET", "draft-settlement")
        settlement = f"settlements/{in_time('POST', 'settlements', {'version': draft['version']})['id']}"
        assert draft["is_cleared"] and in_time("GET", "statement")["is_cleared"]

    recorded = in_time("GET", settlement)
    assert recorded["placings"] == draft["placings"]
    assert [{name: one[name] for name in draft["transfers"][0]} for one in recorded["transfers"]] == draft["transfers"]

    # A slip that the settlement rests on can be made earlier, but can't come after its poles.
    lent = draft["transfers"][0]
    for at, status in [(minute(-1), 204), (lent["used_at"], 409), (lent["drawn_at"], 204)]:
        in_time("POST", f"entries/{lent['issue_id']}/correct-time", {"at": at, "reason": "A guess"}, status, token=keeper)
        assert in_time("GET", "statement")["is_cleared"]

    in_time("POST", f"{settlement}/void", {"reason": "Too soon"}, 204)
    assert in_time("GET", "statement") == before


with server():
    engineer, keeper = user("engineer"), user("storekeeper")
    for part in PARTS:
        add(engineer, "/parts", code=part, name=part, unit="pc")
    add(engineer, "/assemblies", code="C1", name="Three phase", parts=dict.fromkeys(PARTS, 1))
    line = add(engineer, "/lines", name="Feeder 1")

    settle(work(0, draws_once=True))

    # The proposals alone can't clear this crew.
    mixed = work(1)
    assert all(row["proposed"] < row["unexplained"] for row in call(keeper, "GET", f"{mixed}/statement")["unaccounted"])
    settle(mixed)

    with ThreadPoolExecutor(3) as pool:
        list(pool.map(lambda number: settle(work(number), seconds=30), range(2, 5)))
