#!/usr/bin/env python3
"""Settles a large crew, and replaces its settlement, while other crews' paperwork comes in."""
import contextlib
import os
import threading
from concurrent.futures import ThreadPoolExecutor

from client import server
from large_crews import Crew, Office

POLES = int(os.environ.get("POLES", 600))


@contextlib.contextmanager
def meanwhile(paperwork, pause):
    """Keeps entering paperwork for a new crew, all of which has to be taken."""
    crew, done = Crew(office), threading.Event()

    def repeat():
        while not done.is_set():
            paperwork(crew)
            done.wait(pause)

    with ThreadPoolExecutor(1) as pool:
        entering = pool.submit(repeat)
        try:
            yield
        finally:
            done.set()
        entering.result()


def settle_and_replace(crew):
    for _ in ("first", "replacement"):
        crew.settle()
        assert crew.read("statement")["is_cleared"]


with server():
    office = Office()
    large = Crew(office)
    large.draw(POLES, large.jobs[0])
    for _ in range(POLES):
        large.report_pole(large.jobs[1])

    with meanwhile(lambda crew: crew.draw(1, crew.jobs[0], ["BOLT"]), pause=2):
        settle_and_replace(large)
    with meanwhile(lambda crew: crew.report_pole(crew.jobs[0]), pause=1):
        settle_and_replace(large)
