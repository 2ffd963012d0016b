// A crew's paperwork, as it reads back. Each slip or report is an entry, whose lines are movements
// of parts. recording.stet adds them.
import error
import format
import json { Json }
import sql { Row }
import server/db { Page, Tx }
import server/http
import server/verbs { Verbs }
import ./access { Books, EntryKind }
import ./bills { Substitution, Tally }
import ./fields { Paging }
import ./ledger { Amount, Kind }

pub fn add_routes(edit router: http.Router<Text>) {
  router.query("GET /crews/:crew_id/entries", list_entries)
  router.query("GET /crews/:crew_id/entries/:entry_id", show_entry)
}

pub data Entry is Json, Row {
  id: Int,
  kind: EntryKind,
  job_id: Int?,
  at: Moment,
  slip: Text?,
  pole_id: Int?,
  reason: Text?,
  recorded_by: Int,
  recorded_at: Moment,
  voided_by: Int?,
  voided_at: Moment?,
  void_reason: Text?,
}

// One line of an entry.
pub data Item is Json, Row { part: Text, kind: Kind, quantity: Amount }

// Fails with 404 unless the entry is this crew's.
pub fn find(books: Books, edit tx: Tx, entry_id: Int) -> Entry {
  error.found(tx.find<Entry>(access.entries(books), entry_id))
}

fn list_entries(books: Books, edit tx: Tx, paging: Paging) -> Page<Entry> {
  tx.page<Entry>(access.entries(books), "id", paging.page())
}

data Built is Row { assembly: Text, count: Int }

data Correction is Json {
  from: Moment,
  to: Moment,
  reason: Text,
  recorded_by: Int,
  recorded_at: Moment,
}

Correction is Row {
  from as "from_at"
  to as "to_at"
}

data EntryInFull is Json {
  entry: format.Flat<Entry>,
  movements: List<Item>,
  assemblies: Tally,
  substitutions: List<Substitution>,
  corrections: List<Correction>,
}

fn show_entry(books: Books, edit tx: Tx, entry_id: Int) -> EntryInFull {
  entry = find(books, edit tx, entry_id)
  built = tx.all<Built>(
    "select * from {access.work(books)} where entry_id = {entry_id} order by assembly"
  )
  EntryInFull {
    entry: format.Flat(entry),
    movements: tx.all<Item>(
      "select * from {access.movements_in(books, entry_id)} order by part, kind"
    ),
    assemblies: Map.of(built, work => (copy work.assembly, work.count)),
    substitutions: tx.all<Substitution>("""
      select * from {access.substitutions(books)}
      where entry_id = {entry_id} order by part, substitute
      """),
    corrections: tx.all<Correction>(
      "select * from {access.corrections(books)} where entry_id = {entry_id} order by id"
    ),
  }
}
