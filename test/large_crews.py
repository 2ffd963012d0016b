"""Paperwork for crews whose poles each have one assembly of 30 parts, one of each."""
import itertools

from client import ADMIN, add, call, minute, user

PARTS = [f"PART-{number}" for number in range(30)]
numbers = itertools.count(1)


class Office:
    def __init__(self):
        self.engineer, self.keeper = user("engineer"), user("storekeeper")
        for part in PARTS + ["BOLT"]:
            add(self.engineer, "/parts", code=part, name=part, unit="pc")
        add(self.engineer, "/assemblies", code="C1", name="Three phase", parts=dict.fromkeys(PARTS, 1))


class Crew:
    """A new crew, with its jobs on a line of its own. Each of its papers is a minute after the last."""

    def __init__(self, office, jobs=2):
        self.engineer, self.keeper, name = office.engineer, office.keeper, str(next(numbers))
        self.id = add(ADMIN, "/crews", name=name, cooperative="BOHECO I")
        self.books, self.minutes = f"/crews/{self.id}", 0
        self.line = add(self.engineer, "/lines", name=name)
        self.jobs = [add(self.engineer, f"/lines/{self.line}/jobs", number=f"WO-{name}-{job}") for job in range(jobs)]

    def enter(self, token, route, **paper):
        self.minutes += 1
        return add(token, f"{self.books}/{route}", at=minute(self.minutes), **paper)

    def slip(self, token, route, job, **rest):
        return self.enter(token, route, slip=f"S-{next(numbers)}", job_id=job, **rest)

    def draw(self, count, job, parts=PARTS):
        return self.slip(self.keeper, "issues", job, parts=dict.fromkeys(parts, count))

    def give_back(self, count, job):
        return self.slip(self.keeper, "returns", job, new=dict.fromkeys(PARTS, count))

    def write_off(self, count, job):
        return self.slip(ADMIN, "write-offs", job, parts=dict.fromkeys(PARTS, count), reason="Lost")

    def report_pole(self, job):
        pole = add(self.engineer, f"/jobs/{job}/poles", tag=f"P-{next(numbers)}", assemblies={"C1": 1})
        return self.enter(self.engineer, "builds", pole_id=pole, assemblies={"C1": 1})

    def correct(self, slip, at, status=204):
        correction = {"at": at, "reason": "A wrong guess"}
        call(self.keeper, "POST", f"{self.books}/entries/{slip}/correct-time", correction, status)

    def void(self, token, what):
        call(token, "POST", f"{self.books}/{what}/void", {"reason": "A mistake"}, 204)

    def read(self, what):
        return call(self.engineer, "GET", f"{self.books}/{what}")

    def accept(self, draft):
        return add(self.engineer, f"{self.books}/settlements", version=draft["version"])

    def settle(self):
        return self.accept(self.read("draft-settlement"))
