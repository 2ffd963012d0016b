#!/usr/bin/env python3
"""Calls every route that sums a crew's books, on long books of each shape. They're all of one part,
so work that grows with the square of a part's lines runs out of time. README.md's limits were
measured with more ROUNDS or PARTS."""
import os

from client import ADMIN, add, call, minute, run_sql, server
from large_crews import PARTS, Crew, Office

ROUNDS = int(os.environ.get("ROUNDS", 12_000))
parts = PARTS[:int(os.environ.get("PARTS", 1))]


def insert_rounds(crew, drawn_on, built_on, credit, credited_on):
    """In round n, the crew draws 2 of each part, puts up 1, and returns or loses 1. Each job is given
    in SQL, as a number from 0 to 99."""
    run_sql(f"""
        alter table entry disable trigger user;
        alter table movement disable trigger user;
        insert into job (line_id, number) select {crew.line}, 'J-{crew.id}-' || n from generate_series(2, 99) n;
        insert into pole (job_id, tag) select id, 'P' from job where line_id = {crew.line};
        with added as (
          insert into entry (crew_id, job_id, kind, at, pole_id, recorded_by)
          select {crew.id}, {crew.jobs[0]} + job, kind, '{minute(1)}'::timestamptz + (3 * n + turn) * interval '1 min',
            (select id from pole where job_id = {crew.jobs[0]} + job and kind = 'build_report'), 1
          from generate_series(0, {ROUNDS - 1}) n, lateral (values
            (1, 'issue_slip', {drawn_on}), (2, 'build_report', {built_on}), (3, '{credit}', {credited_on})
          ) papers (turn, kind, job)
          returning id, kind)
        insert into movement (entry_id, crew_id, part, kind, quantity)
        select id, {crew.id}, part, moved, quantity from added join (values
          ('issue_slip', 'issued', 2), ('build_report', 'installed', 1),
          ('return_slip', 'returned', 1), ('write_off', 'written_off', 1)
        ) lines (kind, moved, quantity) using (kind), unnest(array{parts}) part order by id;
        alter table entry enable trigger user;
        alter table movement enable trigger user""")
    crew.minutes += 3 * ROUNDS


def use_every_route(crew, first_slip, minutes):
    job, one_of_each = crew.jobs[0], dict.fromkeys(parts, 1)
    crew.correct(first_slip, minute(minutes))
    crew.void(crew.keeper, f"entries/{crew.draw(1, job, parts)}")
    crew.draw(3, job, parts)
    crew.slip(crew.keeper, "returns", job, new=one_of_each)
    crew.slip(crew.keeper, "returns", None, new=one_of_each)
    crew.slip(ADMIN, "write-offs", job, parts=one_of_each, reason="Lost")
    transfer = {"part": parts[0], "quantity": 1, "issue_id": first_slip, "build_id": first_slip}
    call(crew.engineer, "POST", f"{crew.books}/transfers", transfer, 409)
    call(crew.engineer, "GET", f"/lines/{crew.line}/needs")
    for what in ("statement", "proposals"):
        crew.read(what)
    assert [row["charged"] for row in crew.read("draft-settlement")["unaccounted"]] == [1] * len(parts)


with server():
    office = Office()
    for shape in [
        ("0", "0", "return_slip", "null::int"),
        ("0", "1", "return_slip", "0"),
        ("0", "0", "write_off", "0"),
        ("n % 100", "(n + 1) % 99", "return_slip", "null::int"),  # Each job both lends and borrows.
    ]:
        crew = Crew(office)
        first_slip = crew.draw(1, crew.jobs[0], parts)
        insert_rounds(crew, *shape)
        add(crew.engineer, f"/jobs/{crew.jobs[0]}/poles", tag="UNBUILT", assemblies={"C1": 1})
        use_every_route(crew, first_slip, minutes=0)
        settlement = f"settlements/{crew.settle()}"
        use_every_route(crew, first_slip, minutes=-1)
        crew.read(settlement)
        crew.void(crew.engineer, settlement)
