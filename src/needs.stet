// What's still needed to finish a line.
import error
import json { Json }
import sql { Row }
import server/db { Tx }
import server/http
import server/row
import server/verbs { Verbs }
import ./access { User }
import ./bills { Tally, count_of }
import ./borrowing
import ./catalog
import ./entries
import ./ledger { Movement }
import ./plan { Line }

pub fn add_routes(edit router: http.Router<Text>) {
  router.query("GET /lines/:line_id/needs", show_needs)
}

data Needs is Json { poles: Int, poles_left: Int, assemblies: Tally, parts: List<Need> }

// Substitutes in hand are shown, but don't lower `to_draw`, since using one is the crew's choice
// and it may stand in for several parts.
data Need { part: Text, needed: Int, with_crews: Int, to_draw: Int, substitutes_with_crews: Tally }

data PoleCounts is Row { poles: Int, poles_left: Int }
data Unbuilt is Row { assembly: Text, count: Int }

fn show_needs(user: User, edit tx: Tx, line_id: Int) -> Needs {
  line = error.found(tx.find<Line>(access.lines(user), line_id))
  job_ids = tx.all<Int>("select id from {access.jobs(user)} where line_id = {line.id}")
  tasks = access.progress(user).where(
    "pole_id in (select pole.id from {access.poles(user)} where pole.job_id = any({job_ids}))"
  )
  counts = row.required(tx.one<PoleCounts>("""
    select count(distinct pole_id) as poles,
      count(distinct pole_id) filter (where built < planned) as poles_left
    from {tasks}
    """))
  unbuilt = tx.all<Unbuilt>("""
    select assembly, sum(planned - built)::bigint as count from {tasks}
    where built < planned group by assembly order by assembly
    """)

  assemblies = Map.of(unbuilt, left => (copy left.assembly, left.count))
  parts = parts_needed(user, edit tx, job_ids, catalog.expand(user, edit tx, assemblies))
  Needs { poles: counts.poles, poles_left: counts.poles_left, assemblies, parts }
}

fn parts_needed(user: User, edit tx: Tx, job_ids: [Int], needed: Tally) -> List<Need> {
  parts = needed.keys().sorted()
  approvals = catalog.approvals(user, edit tx, parts)
  held = held_on_jobs(
    user,
    edit tx,
    job_ids,
    parts + approvals.map(approval => copy approval.substitute),
  )
  parts.map(part => Need {
    part,
    needed: needed[part],
    with_crews: count_of(held, part),
    to_draw: max(needed[part] - count_of(held, part), 0),
    substitutes_with_crews: Map.of(
      approvals.filter(approval => approval.part == part),
      approval => (copy approval.substitute, count_of(held, approval.substitute)),
    ),
  })
}

// How many of each of `parts` the crews should still have for these jobs.
fn held_on_jobs(user: User, edit tx: Tx, job_ids: [Int], parts: [Text]) -> Tally {
  jobs = Set.of(job_ids)
  var held = Tally()
  for books in access.books_on_jobs(user, edit tx, job_ids) {
    for part, book in entries.books_by_part(books, edit tx, parts) {
      held.get_or_insert(part, 0) += in_hand(book, jobs)
    }
  }

  held
}

// What's proposed for transfer is still charged to its job, but is already up on another's pole.
fn in_hand(book: [Movement], jobs: Set<Int>) -> Int {
  accounts =
    book.filter(movement => jobs.has(movement.job_id)).group_by(movement => movement.job_id)
  charged = accounts.values().sum(account => ledger.balance(account).charged)
  lent = borrowing.propose(book).filter(transfer => jobs.has(transfer.issue.job_id))
  charged - lent.sum(transfer => transfer.quantity)
}
