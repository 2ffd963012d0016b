#!/usr/bin/env python3
"""Runs the built server through a typhoon's worth of paperwork, from many clients at once, and then
through the largest requests that it accepts."""
import os
from concurrent.futures import ThreadPoolExecutor

from client import ADMIN, add, call, minute, server, user

CREWS, JOBS, POLES = 8, 4, int(os.environ.get("POLES", 25))  # Each crew's jobs, and each job's poles.


def at_once(work, items):
    with ThreadPoolExecutor(CREWS) as pool:
        return list(pool.map(work, items))


def typhoon(engineer, keeper):
    parts = [f"PART-{number}" for number in range(20)]
    for part in parts:
        add(engineer, "/parts", code=part, name=part, unit="pc")
    add(engineer, "/assemblies", code="C1", name="Three phase", parts=dict.fromkeys(parts, 2))
    line = add(engineer, "/lines", name="Feeder 1")

    # A crew draws everything on its first job, with one of each part to spare, and leaves one pole.
    def work(number):
        crew = add(ADMIN, "/crews", name=f"Crew {number}", cooperative="BOHECO I")
        leader = user("crew_leader", crew_id=crew)
        jobs = [add(engineer, f"/lines/{line}/jobs", number=f"WO-{crew}-{job}") for job in range(JOBS)]
        poles = [
            add(engineer, f"/jobs/{job}/poles", tag=f"P-{pole}", assemblies={"C1": 1})
            for job in jobs for pole in range(POLES)
        ]
        for at, pole in enumerate(poles[:-1]):
            add(leader, f"/crews/{crew}/builds", pole_id=pole, at=minute(at + 1), assemblies={"C1": 1})
        drawn = dict.fromkeys(parts, 2 * len(poles) - 1)
        add(keeper, f"/crews/{crew}/issues", slip=f"I-{crew}", job_id=jobs[0], at=minute(0), parts=drawn)
        return crew, jobs[0]

    # Only one part is closed out, since each proposal takes a request.
    def close_out(crew_and_job):
        crew, job = crew_and_job
        proposals = call(engineer, "GET", f"/crews/{crew}/proposals")["proposals"]
        assert len(proposals) == len(parts) * ((JOBS - 1) * POLES - 1)
        for proposal in proposals:
            if proposal["part"] == parts[0]:
                accepted = {name: proposal[name] for name in ("part", "quantity", "issue_id", "build_id")}
                add(engineer, f"/crews/{crew}/transfers", **accepted)
        add(keeper, f"/crews/{crew}/returns", slip=f"R-{crew}", job_id=job, at=minute(9999), new={parts[0]: 1})

        left = call(keeper, "GET", f"/crews/{crew}/statement")["unaccounted"]
        assert sorted(row["part"] for row in left) == sorted(parts[1:])
        assert all(row["charged"] - 1 == row["unexplained"] == row["proposed"] for row in left)

    at_once(close_out, at_once(work, range(CREWS)))
    needs = call(keeper, "GET", f"/lines/{line}/needs")
    assert (needs["poles"], needs["poles_left"]) == (CREWS * JOBS * POLES, CREWS)
    assert [row["to_draw"] for row in needs["parts"]] == [2 * CREWS] + [CREWS] * (len(parts) - 1)


def settle_and_void(engineer, books, moves):
    draft = call(engineer, "GET", f"{books}/draft-settlement")
    settlement = f"{books}/settlements/{add(engineer, f'{books}/settlements', version=draft['version'])}"
    assert len(draft[moves]) == len(call(engineer, "GET", settlement)[moves]) == 200
    call(engineer, "POST", f"{settlement}/void", {"reason": "🌀" * 1000}, 204)


def largest_requests(engineer, keeper):
    parts = [f"{number:040}" for number in range(50 * 200)]
    at_once(lambda part: add(engineer, "/parts", code=part, name="ñ" * 100, unit="pc"), parts)
    assemblies = {f"{number:040}": 1000 for number in range(50)}
    for number, code in enumerate(assemblies):
        add(engineer, "/assemblies", code=code, name=code, parts=dict.fromkeys(parts[number::50], 10**6))
    swaps = [{"part": part, "substitute": parts[-1], "quantity": 10**6} for part in parts[:200]]
    for swap in swaps:
        call(engineer, "PUT", f"/parts/{swap['part']}/substitutes/{swap['substitute']}")

    line = add(engineer, "/lines", name="The largest")
    job, other_job = (add(engineer, f"/lines/{line}/jobs", number=number) for number in "AB")
    pole = add(engineer, f"/jobs/{job}/poles", tag="P", assemblies=assemblies)
    books = f"/crews/{add(ADMIN, '/crews', name='The largest', cooperative='CEBECO II')}"
    most = dict.fromkeys(parts[:200], 10**6)
    issues = [add(keeper, f"{books}/issues", slip=slip, job_id=other_job, at=minute(0), parts=most) for slip in "ABCD"]
    add(keeper, f"{books}/returns", slip="A", job_id=other_job, at=minute(1), new=most, salvaged=most)
    add(ADMIN, f"{books}/write-offs", slip="A", job_id=other_job, at=minute(1), parts=most, reason="🌀" * 1000)
    call(keeper, "POST", f"{books}/entries/{issues[0]}/void", {"reason": "Entered twice"}, 204)

    # The return and the write-off need two of the three slips that are left.
    for issue, at, status in [(issues[1], 2, 204), (issues[2], 2, 409), (issues[1], 0, 204)]:
        call(keeper, "POST", f"{books}/entries/{issue}/correct-time", {"at": minute(at), "reason": "🌀" * 1000}, status)
    assert len(call(keeper, "GET", f"{books}/entries/{issues[1]}")["corrections"]) == 2
    assert len(call(keeper, "GET", f"/lines/{line}/needs")["parts"]) == len(parts)

    report = {"pole_id": pole, "at": minute(2), "assemblies": assemblies, "substitutions": swaps, "reused": most}
    build = add(engineer, f"{books}/builds", **report)
    assert len(call(keeper, "GET", f"{books}/entries/{build}")["movements"]) == len(parts) + 200
    assert len(call(keeper, "GET", f"{books}/statement")["unaccounted"]) == len(parts)
    assert len(call(keeper, "GET", f"{books}/proposals")["proposals"]) == 200
    assert len(call(keeper, "GET", "/assemblies")["items"]) == 51
    settle_and_void(engineer, books, "transfers")
    call(engineer, "POST", f"{books}/entries/{build}/void", {"reason": "Too good to be true"}, 204)
    truck = add(keeper, f"{books}/returns", slip="T", at=minute(1), new=most, salvaged=most)
    settle_and_void(engineer, books, "placings")
    call(keeper, "POST", f"{books}/entries/{truck}/void", {"reason": "Another crew's"}, 204)

    # Built a minute sooner, the pole leaves nothing in hand for the return, or for another.
    add(engineer, f"{books}/builds", **{**report, "at": minute(1)})
    doubtful = call(keeper, "GET", f"{books}/statement")["doubtful_returns"]
    assert {row["part"]: row["quantity"] for row in doubtful} == most
    again = {"slip": "B", "job_id": other_job, "at": minute(3), "new": most}
    assert call(keeper, "POST", f"{books}/returns", again, 409)["code"] == "not_in_hand"


with server():
    office = user("engineer"), user("storekeeper")
    typhoon(*office)
    largest_requests(*office)
