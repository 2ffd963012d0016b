// The service proposes transfers, and an engineer accepts them. A proposal isn't stored, so it
// always follows the latest paperwork.
import error
import json { Json }
import sql { Row }
import server/db { Page, Tx }
import server/http { Created }
import server/row
import server/verbs { Verbs }
import ./access { Books, LockedBooks }
import ./borrowing
import ./fields { Added, Code, Paging }
import ./ledger { Amount }
import ./loading

pub fn add_routes(edit router: http.Router<Text>) {
  router.query("GET /crews/:crew_id/proposals", list_proposals)
  router.change("POST /crews/:crew_id/transfers", accept_transfer)
  router.query("GET /crews/:crew_id/transfers", list_transfers)
}

// A transfer that isn't on record yet, as the proposals or a draft show it.
pub data Proposal is Json {
  part: Text,
  quantity: Int,
  issue_id: Int,
  build_id: Int,
  from_job_id: Int?,
  to_job_id: Int?,
  drawn_at: Moment,
  used_at: Moment,
}

pub fn proposal_of(transfer: borrowing.Transfer) -> Proposal {
  borrowing.Transfer { issue, install, quantity } = transfer
  Proposal {
    part: issue.part,
    quantity,
    issue_id: issue.entry_id,
    build_id: install.entry_id,
    from_job_id: issue.job_id,
    to_job_id: install.job_id,
    drawn_at: issue.at,
    used_at: install.at,
  }
}

data Proposals is Json { proposals: List<Proposal> }

fn list_proposals(books: Books, edit tx: Tx) -> Proposals {
  var proposals = List<Proposal>()
  for _, book in loading.books_by_part(books, edit tx) {
    proposals.append(borrowing.propose(book).map(proposal_of))
  }

  Proposals { proposals }
}

type Moved = Amount where it >= 1

data NewTransfer is Json { part: Code, quantity: Moved, issue_id: Int, build_id: Int }

// The engineer may take less than was proposed, or name another slip that has parts to spare.
fn accept_transfer(locked: LockedBooks, edit tx: Tx, new: NewTransfer) -> Created<Added> {
  transfers = access.editable_transfers(locked)
  by_part = loading.books_by_part(locked.books, edit tx, [Text(new.part)])
  largest = borrowing.largest_transfer(by_part.get(new.part) else [], new.issue_id, new.build_id)
    else fail error.conflict(
      "that slip has no surplus that explains a deficit in that report",
      code: "not_explained",
    )

  if new.quantity > largest.quantity {
    fail error.conflict(
      "that slip explains only {largest.quantity} in that report",
      code: "not_explained",
    )
  }

  Created(row.required(tx.execute_one<Added>("""
    insert into {transfers} (crew_id, part, quantity, issue_id, build_id, recorded_by)
    values ({locked.books.crew_id}, {new.part}, {new.quantity}, {new.issue_id}, {new.build_id},
      {locked.books.user.id})
    returning id
    """)))
}

// A transfer that's on record, whether it's single or a settlement's, live or void.
pub data TransferRow is Json, Row {
  id: Int,
  part: Text,
  quantity: Int,
  issue_id: Int,
  build_id: Int,
  settlement_id: Int?,
  recorded_by: Int,
  recorded_at: Moment,
  voided_by: Int?,
  voided_at: Moment?,
  void_reason: Text?,
}

fn list_transfers(books: Books, edit tx: Tx, paging: Paging) -> Page<TransferRow> {
  tx.page<TransferRow>(access.transfers(books), "id", paging.page())
}
