// Crew leaders report what they built, and the parts follow from that.
import error
import json { Json }
import sql { Row }
import server/db { Tx }
import server/http { Created }
import server/verbs { Verbs }
import ./access { Books, LockedBooks }
import ./bills { Substitution, Tally }
import ./catalog
import ./entries { Item }
import ./fields { Added, Assemblies, Parts }
import ./ledger { Kind }
import ./recording { NewEntry }

pub fn add_routes(edit router: http.Router<Text>) {
  router.change("POST /crews/:crew_id/builds", record_build)
}

type Substitutions = List<Substitution> where it.size <= 200, "can have at most 200 substitutions"

data Report is Json {
  pole_id: Int,
  at: Moment,
  assemblies: Assemblies,
  substitutions: Substitutions = [],
  reused: Parts = Map(),  // Old parts that went back up in place of new ones.
}

data WorkRow is Row { entry_id: Int, crew_id: Int, pole_id: Int, assembly: Text, count: Int }
data SubstitutionRow is Row { entry_id: Int, crew_id: Int, made: Substitution }

fn record_build(locked: LockedBooks, edit tx: Tx, report: Report) -> Created<Added> {
  books = locked.books
  (work, substitutions) = (access.editable_work(locked), access.editable_substitutions(locked))
  job_id = access.lock_pole(books.user, edit tx, report.pole_id)
    else fail fields.invalid("pole_id", "names no pole")

  if report.assemblies.is_empty() { fail fields.invalid("assemblies", "can't be empty") }
  catalog.check_assemblies(books.user, edit tx, "assemblies", report.assemblies.keys())
  check_against_plan(books, edit tx, report)

  items = parts_used(books, edit tx, report)
  new = NewEntry { kind: :build_report, job_id, at: report.at, pole_id: report.pole_id }
  entry = recording.record(locked, edit tx, new, items)

  _ = tx.insert_all(work, report.assemblies.map((assembly, count) => {
    WorkRow { entry_id: entry.id, crew_id: books.crew_id, pole_id: report.pole_id, assembly, count }
  }))

  _ = tx.insert_all(substitutions, report.substitutions.map(made => {
    SubstitutionRow { entry_id: entry.id, crew_id: books.crew_id, made }
  }))

  Created(entry)
}

// The database has this rule too, but can't say which assembly breaks it.
fn check_against_plan(books: Books, edit tx: Tx, report: Report) {
  tasks = tx.all<access.Progress>(
    "select * from {access.progress(books.user)} where pole_id = {report.pole_id}"
  )
  for assembly, count in report.assemblies {
    left = tasks.sum(task => if task.assembly == assembly { task.planned - task.built } else { 0 })
    if count > left {
      problem =
        error.conflict("the pole's plan has only {left} left to build", code: "more_than_planned")
      fail error.with_field(problem, "assemblies.{assembly}")
    }
  }
}

fn parts_used(books: Books, edit tx: Tx, report: Report) -> List<Item> {
  assemblies = Map.of_pairs(report.assemblies.map((code, count) => (Text(code), Int(count))))
  reused = Map.of_pairs(report.reused.map((code, quantity) => (Text(code), Int(quantity))))
  standard = catalog.expand(books.user, edit tx, assemblies)
  approvals =
    catalog.approvals(books.user, edit tx, report.substitutions.map(made => Text(made.part)))
  new = bills.new_stock(
    bills.substitute(standard, report.substitutions, approvals),
    reused,
  ) catch e {
    fail refuse(e)
  }

  items_in(:installed, new) + recording.items_of(:reused, report.reused)
}

fn items_in(kind: Kind, parts: Tally) -> List<Item> {
  parts.filter_map((part, quantity) => if quantity == 0 {
    none
  } else {
    Item { part, kind, quantity }
  })
}

fn refuse(mismatch: bills.Mismatch) -> error.Error {
  match mismatch {
    :not_approved(index) => error.with_field(
      error.conflict("isn't approved", code: "not_approved"),
      "substitutions[{index}]",
    )
    :more_than_standard(index) =>
      fields.invalid("substitutions[{index}]", "replaces more than the assemblies call for")
    :more_than_put_up(part) => fields.invalid("reused.{part}", "is more than was put up")
  }
}
