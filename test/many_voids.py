#!/usr/bin/env python3
"""A leader reports one pole and voids the report, over and over. The office has to be able to read
the books afterward. The server gets little memory, so that this takes seconds and not minutes."""
from client import ADMIN, add, call, minute, server, user

with server(STET_MEMORY="64M"):
    engineer, keeper = user("engineer"), user("storekeeper")
    crew = add(ADMIN, "/crews", name="Alpha", cooperative="BOHECO I")
    leader, books = user("crew_leader", crew_id=crew), f"/crews/{crew}"

    parts = [f"{number:040}" for number in range(10 * 200)]
    for part in parts:
        add(engineer, "/parts", code=part, name=part, unit="pc")
    assemblies = {f"A{number}": 1 for number in range(10)}
    for number, code in enumerate(assemblies):
        add(engineer, "/assemblies", code=code, name=code, parts=dict.fromkeys(parts[number::10], 1))

    line = add(engineer, "/lines", name="Feeder 1")
    job, other_job = (add(engineer, f"/lines/{line}/jobs", number=number) for number in "AB")
    pole = add(engineer, f"/jobs/{job}/poles", tag="P", assemblies=assemblies)
    add(keeper, f"{books}/issues", slip="I", job_id=other_job, at=minute(0), parts={parts[0]: 1})

    paths = [f"{books}/statement", f"{books}/proposals", f"/lines/{line}/needs"]
    before = [call(keeper, "GET", path) for path in paths]
    for _ in range(120):
        build = add(leader, f"{books}/builds", pole_id=pole, at=minute(1), assemblies=assemblies)
        call(leader, "POST", f"{books}/entries/{build}/void", {"reason": "Again"}, 204)

    assert [call(keeper, "GET", path) for path in paths] == before
