// Stock that goes out to crews.
import json { Json }
import server/db { Tx }
import server/http { Created }
import server/verbs { Verbs }
import ./access { Books }
import ./catalog
import ./entries { NewEntry, items_of }
import ./fields { Added, Code, Parts }

pub fn add_routes(edit router: http.Router<Text>) {
  router.change("POST /crews/:crew_id/issues", record_issue)
}

data Issue is Json { slip: Code, job_id: Int, at: Moment, parts: Parts }

fn record_issue(books: Books, edit tx: Tx, issue: Issue) -> Created<Added> {
  catalog.check_parts(books.user, edit tx, "parts", issue.parts.keys())
  entry = NewEntry { kind: :issue_slip, job_id: issue.job_id, at: issue.at, slip: issue.slip }
  Created(entries.record(books, edit tx, entry, items_of(:issued, issue.parts)))
}
