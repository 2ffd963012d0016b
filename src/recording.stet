// Adds a slip or a report to a crew's books. Every entry is saved here.
import error
import sql { Row }
import server/db { Tx }
import ./access { EntryKind, LockedBooks }
import ./credits
import ./entries { Item }
import ./fields { Added }
import ./ledger { Kind, Movement }
import ./plan { Job }

pub data NewEntry {
  kind: EntryKind,
  job_id: Int?,
  at: Moment,
  slip: Text? = none,
  pole_id: Int? = none,
  reason: Text? = none,
}

data MovementRow is Row { entry_id: Int, crew_id: Int, item: Item }

pub fn items_of(kind: Kind, parts: fields.Parts) -> List<Item> {
  parts.map((part, quantity) => Item { part, kind, quantity })
}

pub fn record(locked: LockedBooks, edit tx: Tx, new: NewEntry, items: [Item]) -> Added {
  books = locked.books
  editable = access.editable_entries(locked, new.kind)
  if items.is_empty() { fail error.bad_request("it has to list at least one part") }
  fields.check_not_in_future(new.at)
  if new.job_id is some(job_id) and tx.find<Job>(access.jobs(books.user), job_id) is none {
    fail fields.invalid("job_id", "names no job")
  }

  added = tx.execute_one<Added>("""
    insert into {editable} (crew_id, job_id, kind, at, slip, pole_id, reason, recorded_by)
    values ({books.crew_id}, {new.job_id}, {new.kind}, {new.at}, {new.slip}, {new.pole_id},
      {new.reason}, {books.user.id})
    on conflict do nothing returning id
    """)

  // A slip is known by its number, and a report by its crew, its pole and its time.
  entry = added else fail fields.taken(if new.slip is none { "at" } else { "slip" })

  // The entry is saved before it's judged, so that a slip that's entered twice is refused as a
  // repeat, and because its id orders the returns of one moment. Its lines are saved afterward, so
  // that the books it's judged against don't have them yet. A refusal rolls it all back.
  credited = new.credits_among(items, entry.id, books.crew_id)
  match new.kind {
    :return_slip => credits.check_return(books, edit tx, credited)
    :write_off => credits.check_write_off(books, edit tx, credited)
    :issue_slip | :build_report => {}
  }

  rows = items.map(item => MovementRow { entry_id: entry.id, crew_id: books.crew_id, item })
  _ = tx.insert_all(access.editable_movements(locked, new.kind), rows)
  entry
}

fn NewEntry.credits_among(self, items: [Item], entry_id: Int, crew_id: Int) -> List<Movement> {
  items.filter(item => item.kind.is_credit()).map(Item { part, kind, quantity } => {
    Movement { entry_id, crew_id, job_id: @job_id, part, kind, at: @at, quantity }
  })
}
