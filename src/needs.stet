// What's still needed to finish a line.
part lemmas/needs

import error
import json { Json }
import sql { Row }
import server/db { Tx }
import server/http
import server/row
import server/verbs { Verbs }
import ./access { User }
import ./bills { Approval, Tally, count_of }
import ./borrowing { Transfer, lent, surplus }
import ./catalog
import ./entries
import ./ledger { Movement }
import ./plan { Line }

pub fn add_routes(edit router: http.Router<Text>) {
  router.query("GET /lines/:line_id/needs", show_needs)
}

data Needs is Json { poles: Int, poles_left: Int, assemblies: Tally, parts: List<Need> }

// Substitutes in hand are shown, but don't lower `to_draw`, since using one is the crew's choice
// and it may stand in for several parts.
data Need { part: Text, needed: Int, with_crews: Int, to_draw: Int, substitutes_with_crews: Tally }

data PoleCounts is Row { poles: Int, poles_left: Int }
data Unbuilt is Row { assembly: Text, count: Int }

fn show_needs(user: User, edit tx: Tx, line_id: Int) -> Needs {
  line = error.found(tx.find<Line>(access.lines(user), line_id))
  job_ids = tx.all<Int>("select id from {access.jobs(user)} where line_id = {line.id}")
  tasks = access.progress(user).where(
    "pole_id in (select pole.id from {access.poles(user)} where pole.job_id = any({job_ids}))"
  )
  counts = row.required(tx.one<PoleCounts>("""
    select count(distinct pole_id) as poles,
      count(distinct pole_id) filter (where built < planned) as poles_left
    from {tasks}
    """))
  unbuilt = tx.all<Unbuilt>("""
    select assembly, sum(planned - built)::bigint as count from {tasks}
    where built < planned group by assembly order by assembly
    """)

  assemblies = Map.of(unbuilt, left => (copy left.assembly, left.count))
  parts = parts_needed(user, edit tx, job_ids, catalog.expand(user, edit tx, assemblies))
  Needs { poles: counts.poles, poles_left: counts.poles_left, assemblies, parts }
}

fn parts_needed(user: User, edit tx: Tx, job_ids: [Int], needed: Tally) -> List<Need> {
  parts = needed.keys()
  approvals = catalog.approvals(user, edit tx, parts)
  held = held_on_jobs(
    user,
    edit tx,
    job_ids,
    parts + approvals.map(approval => copy approval.substitute),
  )
  needs_of(needed, held, approvals)
}

fn needs_of(needed: Tally, held: Tally, approvals: [Approval]) -> List<Need> {
  // Each part that's needed is listed once, and no other is.
  claim result.size == needed.size
    and every part, _ in needed { result.any(need => need.part == part) }
  claim every need in result {
    needed.get(need.part) == need.needed and need.with_crews == count_of(held, need.part)
  }

  // Drawing `to_draw` finishes the line, and drawing any less doesn't.
  claim every need in result {
    need.to_draw >= 0 and need.with_crews + need.to_draw >= need.needed
  }

  claim every need in result {
    need.to_draw == 0 or need.with_crews + need.to_draw == need.needed
  }

  needed.keys().sorted().map(part => Need {
    part,
    needed: needed[part],
    with_crews: count_of(held, part),
    to_draw: max(needed[part] - count_of(held, part), 0),
    substitutes_with_crews: Map.of(
      approvals.filter(approval => approval.part == part),
      approval => (copy approval.substitute, count_of(held, approval.substitute)),
    ),
  })
}

// How many of each of `parts` the crews should still have for these jobs.
fn held_on_jobs(user: User, edit tx: Tx, job_ids: [Int], parts: [Text]) -> Tally {
  jobs = Set.of(job_ids)
  var held = Tally()
  for books in access.books_on_jobs(user, edit tx, job_ids) {
    add_crew(edit held, entries.books_by_part(books, edit tx, parts), jobs)
  }

  held
}

fn add_crew(edit held: Tally, by_part: Map<Text, List<Movement>>, jobs: Set<Int>) {
  claim every part, book in by_part {
    count_of(held, part) == count_of(old held, part) + in_hand(book, jobs)
  }

  claim every part: Text {
    by_part.has(part) or count_of(held, part) == count_of(old held, part)
  }

  for part, book in by_part { held.get_or_insert(part, 0) += in_hand(book, jobs) }
}

spec fn charged_on(book: [Movement], job_ids: [Int]) -> Int {
  job_ids.sum(job_id => max(surplus(book, job_id), 0))
}

spec fn lent_from(transfers: [Transfer], job_ids: [Int]) -> Int {
  job_ids.sum(job_id => lent(transfers, :on_job(job_id)))
}

// What's proposed for transfer is still charged to its job, but is already up on another's pole.
fn in_hand(book: [Movement], jobs: Set<Int>) -> Int {
  claim result == charged_on(book, jobs.keys()) - lent_from(borrowing.propose(book), jobs.keys())

  // A line never counts on more than a crew is charged with, and a crew's deficit never makes it
  // draw more than it needs.
  claim 0 <= result <= charged_on(book, jobs.keys())

  accounts = book.group_by(movement => movement.job_id)
  var charged = 0
  spec var done = List<Int>()
  for job_id, account in accounts {
    invariant every other: Int {
      done.has(other) == (accounts.has(other) and not _rest.has(other))
    }

    invariant charged == charged_so_far(book, jobs.keys(), done)

    prove account == book.filter(movement => movement.job_id == job_id)
    proof one_more_job(book, jobs.keys(), done, job_id)
    if jobs.has(job_id) { charged += ledger.balance(account).charged }
    spec done = done + [job_id]
  }

  prove every job_id in jobs.keys() { done.has(job_id) or surplus(book, job_id) == 0 } by {
    prove done.has(job_id) or every movement in book { movement.job_id != job_id }
  }

  prove charged == charged_on(book, jobs.keys())
  proposals = borrowing.propose(book)
  proof lent_job_by_job(proposals, jobs.keys())
  prove every job_id in jobs.keys() {
    0 <= lent(proposals, :on_job(job_id)) <= max(surplus(book, job_id), 0)
  }

  from_here = proposals.filter(transfer => jobs.has(transfer.issue.job_id))
  prove every transfer in proposals {
    jobs.has(transfer.issue.job_id) == jobs.keys().has(transfer.issue.job_id)
  }

  prove from_here.sum(transfer => transfer.quantity) == lent_from(proposals, jobs.keys())
  charged - from_here.sum(transfer => transfer.quantity)
}
