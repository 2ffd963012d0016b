// What's still needed to finish a line.
part lemmas/needs

import error
import json { Json }
import sql { Row }
import server/db { Tx }
import server/http
import server/row
import server/verbs { Verbs }
import ./access { User }
import ./bills { Approval, Tally, count_of }
import ./borrowing { Transfer, borrowed, lent }
import ./catalog
import ./ledger { Movement, account_of, surplus }
import ./loading
import ./plan { Line }

pub fn add_routes(edit router: http.Router<Text>) {
  router.query("GET /lines/:line_id/needs", show_needs)
}

data Needs is Json { poles: Int, poles_left: Int, assemblies: Tally, parts: List<Need> }

// Substitutes in hand are shown, but don't lower `to_draw`, since using one is the crew's choice
// and it may stand in for several parts. Nor does `unexplained` raise it, since the books can't say
// whose parts those were.
data Need {
  part: Text,
  needed: Int,
  with_crews: Int,
  to_draw: Int,
  unexplained: Int,
  substitutes_with_crews: Tally,
}

// What crews would have over on a line's jobs, and be short of, if all proposals were accepted.
data Totals { held: Tally = Map(), unexplained: Tally = Map() }

data PoleCounts is Row { poles: Int, poles_left: Int }
data Unbuilt is Row { assembly: Text, count: Int }

fn show_needs(user: User, edit tx: Tx, line_id: Int) -> Needs {
  line = error.found(tx.find<Line>(access.lines(user), line_id))
  job_ids = tx.all<Int>("select id from {access.jobs(user)} where line_id = {line.id}")
  tasks = access.progress(user).where(
    "pole_id in (select pole.id from {access.poles(user)} where pole.job_id = any({job_ids}))"
  )
  counts = row.required(tx.one<PoleCounts>("""
    select count(distinct pole_id) as poles,
      count(distinct pole_id) filter (where built < planned) as poles_left
    from {tasks}
    """))
  unbuilt = tx.all<Unbuilt>("""
    select assembly, sum(planned - built)::bigint as count from {tasks}
    where built < planned group by assembly order by assembly
    """)

  assemblies = Map.of(unbuilt, left => (copy left.assembly, left.count))
  parts = parts_needed(user, edit tx, job_ids, catalog.expand(user, edit tx, assemblies))
  Needs { poles: counts.poles, poles_left: counts.poles_left, assemblies, parts }
}

fn parts_needed(user: User, edit tx: Tx, job_ids: [Int], needed: Tally) -> List<Need> {
  parts = needed.keys()
  approvals = catalog.approvals(user, edit tx, parts)
  totals = totals_on_jobs(
    user,
    edit tx,
    job_ids,
    parts + approvals.map(approval => copy approval.substitute),
  )
  needs_of(needed, totals, approvals)
}

fn needs_of(needed: Tally, totals: Totals, approvals: [Approval]) -> List<Need> {
  // Each part that's needed is listed once, and no other is.
  claim result.size == needed.size
    and every part, _ in needed { result.any(need => need.part == part) }
  claim every need in result {
    needed.get(need.part) == need.needed
      and need.with_crews == count_of(totals.held, need.part)
      and need.unexplained == count_of(totals.unexplained, need.part)
  }

  // `to_draw` is the least that makes up what's needed, if crews hold all that they're taken to.
  claim every need in result {
    need.to_draw >= 0 and need.with_crews + need.to_draw >= need.needed
  }

  claim every need in result {
    need.to_draw == 0 or need.with_crews + need.to_draw == need.needed
  }

  needed.keys().sorted().map(part => Need {
    part,
    needed: needed[part],
    with_crews: count_of(totals.held, part),
    to_draw: max(needed[part] - count_of(totals.held, part), 0),
    unexplained: count_of(totals.unexplained, part),
    substitutes_with_crews: Map.of(
      approvals.filter(approval => approval.part == part),
      approval => (copy approval.substitute, count_of(totals.held, approval.substitute)),
    ),
  })
}

fn totals_on_jobs(user: User, edit tx: Tx, job_ids: [Int], parts: [Text]) -> Totals {
  jobs = Set.of(job_ids.map(id => some(id)))
  var totals = Totals {}
  for books in access.books_on_jobs(user, edit tx, job_ids) {
    add_crew(edit totals, loading.books_by_part(books, edit tx, parts), jobs)
  }

  totals
}

fn add_crew(edit totals: Totals, by_part: Map<Text, List<Movement>>, jobs: Set<Int?>) {
  claim every part, book in by_part {
    (held, unexplained) = after_proposals(book, jobs)
    count_of(totals.held, part) == count_of(old totals.held, part) + held
      and count_of(totals.unexplained, part) == count_of(old totals.unexplained, part) + unexplained
  }

  claim every part: Text {
    if not by_part.has(part) {
      count_of(totals.held, part) == count_of(old totals.held, part)
        and count_of(totals.unexplained, part) == count_of(old totals.unexplained, part)
    }
  }

  for part, book in by_part {
    (held, unexplained) = after_proposals(book, jobs)
    totals.held.get_or_insert(part, 0) += held
    totals.unexplained.get_or_insert(part, 0) += unexplained
  }
}

spec fn charged_on(book: [Movement], job_ids: [Int?]) -> Int {
  job_ids.sum(job_id => max(surplus(book, job_id), 0))
}

spec fn lent_from(transfers: [Transfer], job_ids: [Int?]) -> Int {
  job_ids.sum(job_id => lent(transfers, :on_job(job_id)))
}

spec fn unexplained_on(book: [Movement], job_ids: [Int?]) -> Int {
  job_ids.sum(job_id => max(-surplus(book, job_id), 0))
}

spec fn borrowed_by(transfers: [Transfer], job_ids: [Int?]) -> Int {
  job_ids.sum(job_id => borrowed(transfers, :on_job(job_id)))
}

// Returns what one crew holds for these jobs, and what's unexplained on them. What's proposed for
// transfer is neither, since it's already up on the pole that it explains.
fn after_proposals(book: [Movement], jobs: Set<Int?>) -> (Int, Int) {
  claim result.0 == charged_on(book, jobs.keys()) - lent_from(borrowing.propose(book), jobs.keys())

  // A line never counts on more than a crew is charged with, and a crew's deficit never makes it
  // draw more than it needs.
  claim 0 <= result.0 <= charged_on(book, jobs.keys())

  claim result.1
    == unexplained_on(book, jobs.keys()) - borrowed_by(borrowing.propose(book), jobs.keys())

  // One crew's figure never hides another's.
  claim 0 <= result.1 <= unexplained_on(book, jobs.keys())

  accounts = ledger.by_job(book)
  var charged = 0, unexplained = 0
  spec var done = List<Int?>()
  for job_id, account in accounts {
    invariant every other: Int? {
      done.has(other) == (accounts.has(other) and not _rest.has(other))
    }

    invariant charged == charged_so_far(book, jobs.keys(), done)
    invariant unexplained == unexplained_so_far(book, jobs.keys(), done)

    prove account == account_of(book, job_id)
    proof one_more_job(book, jobs.keys(), done, job_id)
    if jobs.has(job_id) {
      balance = ledger.balance(account)
      charged += balance.charged
      unexplained += balance.unexplained
    }

    spec done = done + [job_id]
  }

  prove every job_id in jobs.keys() { done.has(job_id) or surplus(book, job_id) == 0 } by {
    prove done.has(job_id) or every movement in book { movement.job_id != job_id }
  }

  prove charged == charged_on(book, jobs.keys())
  proposals = borrowing.propose(book)
  proof lent_job_by_job(proposals, jobs.keys())
  prove every job_id in jobs.keys() {
    0 <= lent(proposals, :on_job(job_id)) <= max(surplus(book, job_id), 0)
  }

  from_here = proposals.filter(transfer => jobs.has(transfer.issue.job_id))
  prove every transfer in proposals {
    jobs.has(transfer.issue.job_id) == jobs.keys().has(transfer.issue.job_id)
  }

  prove from_here.sum(transfer => transfer.quantity) == lent_from(proposals, jobs.keys())
  proof borrowed_job_by_job(proposals, jobs.keys())
  prove every job_id in jobs.keys() {
    0 <= borrowed(proposals, :on_job(job_id)) <= max(-surplus(book, job_id), 0)
  }

  to_here = proposals.filter(transfer => jobs.has(transfer.install.job_id))
  prove every transfer in proposals {
    jobs.has(transfer.install.job_id) == jobs.keys().has(transfer.install.job_id)
  }

  prove to_here.sum(transfer => transfer.quantity) == borrowed_by(proposals, jobs.keys())
  (
    charged - from_here.sum(transfer => transfer.quantity),
    unexplained - to_here.sum(transfer => transfer.quantity),
  )
}
