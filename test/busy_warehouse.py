#!/usr/bin/env python3
"""Settles a large crew, and replaces its settlement, while other crews' paperwork comes in."""
import contextlib
import os
import threading
from concurrent.futures import ThreadPoolExecutor

from client import add, minute, server
from large_crews import Crew, Office

POLES = int(os.environ.get("POLES", 600))


@contextlib.contextmanager
def meanwhile(paperwork, pause):
    """Keeps entering paperwork for a new crew, all of which has to be taken."""
    crew, done = Crew(office), threading.Event()

    def repeat():
        while not done.is_set():
            paperwork(crew)
            done.wait(pause)

    with ThreadPoolExecutor(1) as pool:
        entering = pool.submit(repeat)
        try:
            yield
        finally:
            done.set()
        entering.result()


def settle_and_replace(crew):
    for _ in ("first", "replacement"):
        crew.settle()
        assert crew.read("statement")["is_cleared"]


def every_kind_of_write(crew):
    """Has each route that writes a crew's books, and leaves the crew cleared."""
    job, other_job = crew.jobs
    slip, report = crew.draw(4, job), crew.report_pole(other_job)
    crew.correct(slip, minute(crew.minutes - 1.5))
    transfer = add(crew.engineer, f"{crew.books}/transfers", part="PART-0", quantity=1, issue_id=slip, build_id=report)
    crew.void(crew.engineer, f"transfers/{transfer}")
    crew.void(crew.keeper, f"entries/{crew.draw(1, job)}")
    crew.give_back(1, job)
    crew.give_back(1, None)
    crew.write_off(1, job)
    crew.void(crew.engineer, f"settlements/{crew.settle()}")
    settle_and_replace(crew)


with server():
    office = Office()
    large = Crew(office)
    large.draw(POLES, large.jobs[0])
    for _ in range(POLES):
        large.report_pole(large.jobs[1])

    with meanwhile(lambda crew: crew.draw(1, crew.jobs[0], ["BOLT"]), pause=2):
        settle_and_replace(large)
    with meanwhile(lambda crew: crew.report_pole(crew.jobs[0]), pause=1):
        settle_and_replace(large)

    # No write of another crew's gets in the way, and nor does adding crews, lines, jobs and poles.
    with meanwhile(every_kind_of_write, pause=0), meanwhile(lambda _: every_kind_of_write(Crew(office)), pause=0):
        large.void(large.engineer, f"settlements/{large.settle()}")
        settle_and_replace(large)
