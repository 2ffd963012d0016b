// A settlement records all of a crew's transfers and placings at once. Its draft isn't stored: the
// same books always give the same one.
import json { Json }
import server/db { Tx }
import server/http
import server/row
import server/verbs { Verbs }
import ./access { Books }
import ./entries
import ./ledger { Movement }
import ./placings { Placing }
import ./settling
import ./statements { Unaccounted }
import ./transfers { Proposal, proposal_of }

pub fn add_routes(edit router: http.Router<Text>) {
  router.with(entries.time_to_sort, group => {
    group.query("GET /crews/:crew_id/draft-settlement", show_draft)
  })
}

// ## Drafts

data Draft is Json {
  version: Text,
  transfers: List<Proposal>,
  placings: List<Placing>,
  unaccounted: List<Unaccounted>,
  is_cleared: Bool,
}

fn show_draft(books: Books, edit tx: Tx) -> Draft {
  var moved = List<Proposal>(), placed = List<Placing>(), after = Map<Text, List<Movement>>()
  for part, book in entries.books_by_part(books, edit tx) {
    moves = settling.draft(book)
    moved.append(moves.transfers.map(proposal_of))
    placed.extend(moves.placings)
    after[part] = settling.settled(book, moves)
  }

  statement = statements.statement_of(after)
  Draft {
    version: version_of(books, edit tx),
    transfers: moved,
    placings: placed,
    unaccounted: statement.unaccounted,
    is_cleared: statement.is_cleared,
  }
}

// Nothing is deleted and a void is final, so this count rises with each change to the crew's books.
// The greatest id wouldn't do, since rows aren't always committed in the order of their ids.
fn version_of(books: Books, edit tx: Tx) -> Text {
  changes = row.required(tx.one<Int>("""
    select (select count(*) + count(voided_at) from {access.entries(books)})
      + (select count(*) + count(voided_at) from {access.transfers(books)})
    """))

  "{books.crew_id}-{changes}"
}
