// Stock that goes out to crews, comes back, or is lost.
import json { Json }
import server/db { Tx }
import server/http { Created }
import server/verbs { Verbs }
import ./access { LockedBooks }
import ./catalog
import ./fields { Added, Code, Parts, Reason }
import ./loading
import ./recording { NewEntry, items_of }

pub fn add_routes(edit router: http.Router<Text>) {
  router.change("POST /crews/:crew_id/issues", record_issue)
  router.with(loading.more_cpu_time, group => {
    group.change("POST /crews/:crew_id/returns", record_return)
    group.change("POST /crews/:crew_id/write-offs", record_write_off)
  })
}

data Issue is Json { slip: Code, job_id: Int, at: Moment, parts: Parts }

fn record_issue(locked: LockedBooks, edit tx: Tx, issue: Issue) -> Created<Added> {
  catalog.check_parts(locked.books.user, edit tx, "parts", issue.parts.keys())
  entry = NewEntry { kind: :issue_slip, job_id: issue.job_id, at: issue.at, slip: issue.slip }
  Created(recording.record(locked, edit tx, entry, items_of(:issued, issue.parts)))
}

// There's no plain `parts`, so the storekeeper has to say which are new stock.
data Return is Json {
  slip: Code,
  job_id: Int?,  // A truck return has none.
  at: Moment,
  new: Parts = Map(),
  salvaged: Parts = Map(),
}

fn record_return(locked: LockedBooks, edit tx: Tx, given: Return) -> Created<Added> {
  catalog.check_parts(locked.books.user, edit tx, "new", given.new.keys())
  catalog.check_parts(locked.books.user, edit tx, "salvaged", given.salvaged.keys())
  entry = NewEntry { kind: :return_slip, job_id: given.job_id, at: given.at, slip: given.slip }
  items = items_of(:returned, given.new) + items_of(:salvaged, given.salvaged)
  Created(recording.record(locked, edit tx, entry, items))
}

data WriteOff is Json { slip: Code, job_id: Int, at: Moment, parts: Parts, reason: Reason }

fn record_write_off(locked: LockedBooks, edit tx: Tx, loss: WriteOff) -> Created<Added> {
  catalog.check_parts(locked.books.user, edit tx, "parts", loss.parts.keys())
  entry = NewEntry {
    kind: :write_off,
    job_id: loss.job_id,
    at: loss.at,
    slip: loss.slip,
    reason: loss.reason,
  }

  Created(recording.record(locked, edit tx, entry, items_of(:written_off, loss.parts)))
}
