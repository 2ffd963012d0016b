// Loads a crew's books from its rows, as the movements that the sums work on.
import sql { Row }
import server/db { Tx }
import server/http
import ./access { Books, LiveMovement }
import ./ledger { Amount, Kind, Movement }
import ./placings { Placing, with_placings }

// The usual 250 ms is too little for most routes that sum long books. Proposals, single transfers
// and a line's needs go without this, and README.md's limits were measured that way.
pub const more_cpu_time = http.Options { cpu: 2s }

// A crew can have 100,000 transfers, so this has only the columns that the sums need.
data TransferQuantity is Row { part: Text, issue_id: Int, build_id: Int, quantity: Amount }

// All that the ledger counts for a crew, by part and in order of their codes. It's for every part,
// unless `only` lists some.
pub fn books_by_part(books: Books, edit tx: Tx, only: [Text]? = none) -> Map<Text, List<Movement>> {
  var by_part = load_books(books, edit tx, access.transfers(books), only)
  live = tx.all<Placing>("select * from {access.live_placings(books)}")
  for part, placed in live.group_by(placing => copy placing.part) {
    if edit by_part.get(part) is some(book) { book = with_placings(book, placed) }
  }

  by_part
}

// The same, as if the crew's live settlement were void.
pub fn unsettled_books(
  books: Books,
  edit tx: Tx,
  only: [Text]? = none,
) -> Map<Text, List<Movement>> {
  load_books(books, edit tx, access.transfers(books).where("settlement_id is null"), only)
}

fn load_books(
  books: Books,
  edit tx: Tx,
  take transfers: sql.Rows<access.Transfers>,
  only: [Text]?,
) -> Map<Text, List<Movement>> {
  if only is some(parts) { transfers = transfers.where("part = any({parts})") }
  transferred =
    by_movement(tx.all<TransferQuantity>("select * from {transfers} where voided_at is null"))
  lines = tx.all<LiveMovement>("select * from {access.live_movements(books, only)} order by part")

  var by_part = Map<Text, List<Movement>>()
  for LiveMovement { entry_id, job_id, at, part, kind, quantity } in lines {
    by_part.get_or_insert(part, []).push(Movement {
      entry_id,
      crew_id: books.crew_id,
      job_id,
      part,
      kind,
      at,
      quantity,
      transferred: transferred.get((copy part, entry_id, kind)) else 0,
    })
  }

  by_part
}

// Each transfer counts at both of its ends.
fn by_movement(transfers: [TransferQuantity]) -> Map<(Text, Int, Kind), Int> {
  var totals = Map<(Text, Int, Kind), Int>()
  for TransferQuantity { part, issue_id, build_id, quantity } in transfers {
    totals.get_or_insert((copy part, issue_id, :issued), 0) += quantity
    totals.get_or_insert((copy part, build_id, :installed), 0) += quantity
  }

  totals
}
