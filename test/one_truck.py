#!/usr/bin/env python3
"""Settles large crews that worked from one truck: two by themselves, and then several at once."""
import functools
import math
import os
import random
from concurrent.futures import ThreadPoolExecutor

from client import in_time, minute, server
from large_crews import Crew, Office

POLES = int(os.environ.get("POLES", 300))


def work(seed, draws_once=False):
    """Before every tenth pole the crew draws for eleven, unless it draws it all before the first."""
    crew = Crew(office, jobs=4)
    every = POLES if draws_once else 10
    for index, job in enumerate(random.Random(seed).choices(crew.jobs, k=POLES)):
        if index % every == 0:
            crew.draw(every * 11 // 10, job)
        crew.report_pole(job)
    crew.give_back(POLES // 10, None)
    return crew


def settle(crew, seconds=10):
    timed = functools.partial(in_time, seconds=seconds if POLES <= 300 else math.inf)

    before = timed(crew.read, "statement")
    assert not before["is_cleared"]
    for _ in ("first", "replacement"):
        draft = timed(crew.read, "draft-settlement")
        settlement = f"settlements/{timed(crew.accept, draft)}"
        assert draft["is_cleared"] and timed(crew.read, "statement")["is_cleared"]

    recorded = timed(crew.read, settlement)
    assert recorded["placings"] == draft["placings"]
    assert [{name: one[name] for name in draft["transfers"][0]} for one in recorded["transfers"]] == draft["transfers"]

    # A slip that the settlement rests on can be made earlier, but can't come after its poles.
    lent = draft["transfers"][0]
    for at, status in [(minute(-1), 204), (lent["used_at"], 409), (lent["drawn_at"], 204)]:
        timed(crew.correct, lent["issue_id"], at, status)
        assert timed(crew.read, "statement")["is_cleared"]

    timed(crew.void, crew.engineer, settlement)
    assert timed(crew.read, "statement") == before


with server():
    office = Office()
    settle(work(0, draws_once=True))

    # The proposals alone can't clear this crew.
    mixed = work(1)
    assert all(row["proposed"] < row["unexplained"] for row in mixed.read("statement")["unaccounted"])
    settle(mixed)

    with ThreadPoolExecutor(3) as pool:
        list(pool.map(lambda seed: settle(work(seed), seconds=30), range(2, 5)))
