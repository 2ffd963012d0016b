#!/usr/bin/env python3
"""Closes out crews that made very many returns. Each return reads all of its crew's books, so most
are put straight into the database. With ENTER_ALL=1 the server gets them all, which takes minutes."""
import os

from client import in_time, minute, run_sql, server
from large_crews import PARTS, Crew, Office


def insert_returns(crew, job, times):
    run_sql(f"""
        alter table movement disable trigger user;
        with added as (
          insert into entry (crew_id, job_id, kind, at, slip, recorded_by)
          select {crew.id}, {job or 'null'}, 'return_slip', at, 'R-{crew.id}-' || number, 1
          from unnest(array{times}::timestamptz[]) with ordinality as made (at, number) returning id)
        insert into movement (entry_id, crew_id, part, kind, quantity)
        select id, {crew.id}, part, 'returned', 1 from added, unnest(array{PARTS}) as part order by id;
        alter table movement enable trigger user""")


def make_rounds(crew, count, returns_on):
    """In each round, the crew draws 2 of each part, reports a pole and returns the rest."""
    skipped = []
    for left in range(count, 0, -1):
        crew.draw(2, crew.jobs[0])
        crew.report_pole(crew.jobs[0])
        if left == 1:
            insert_returns(crew, returns_on, skipped)
        if left == 1 or os.environ.get("ENTER_ALL"):
            in_time(crew.give_back, 1, returns_on)
        else:
            crew.minutes += 1
            skipped.append(minute(crew.minutes))


def settle_truck_returns():
    crew = Crew(office)
    make_rounds(crew, 1000, returns_on=None)
    assert in_time(crew.read, "draft-settlement")["is_cleared"]
    crew.settle()
    assert crew.read("statement")["is_cleared"]


def amend_books(rounds, is_settled):
    crew = Crew(office)
    job = crew.jobs[0]
    first = crew.draw(100, job)
    make_rounds(crew, rounds, returns_on=None if is_settled else job)
    last = crew.draw(1, job)
    in_time(crew.read, "draft-settlement")
    if is_settled:
        crew.settle()

    in_time(crew.correct, first, minute(0))
    in_time(crew.write_off, 1, job)
    in_time(crew.void, crew.keeper, f"entries/{last}")
    assert [row["charged"] for row in crew.read("statement")["unaccounted"]] == [99] * len(PARTS)


with server():
    office = Office()
    settle_truck_returns()
    amend_books(700, is_settled=True)
    amend_books(1200, is_settled=False)
