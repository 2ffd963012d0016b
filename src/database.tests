// Sends plain statements, as a faulty handler or another program might, to test the rules that the
// database keeps by itself.
import keys
import sql
import tasks
import server/db
import server/scenarios
import server/test_db
import ./scene { added, new_storm, with_server }

with scenarios
with keys.Keys, keys.KeyChecks = scene.server_keys()

// What `send` returns for a trigger's own `raise`, which only credits_are_backed has.
const unbacked: Str = "P0001: it failed"

// Returns "saved", or else the database's reason.
fn send(statement: sql.Statement) -> Text {
  with db.Pool = db.new_pool(), db.Db = test_db.of_scene() {
    _ = db.execute(statement) catch e { return "{e.code}: {e}" }
  }

  "saved"
}

fn transfer(part: Str, quantity: Int, issue_id: Int, build_id: Int) -> Text {
  send("""
    insert into transfer (crew_id, part, quantity, issue_id, build_id, recorded_by)
    values (1, {part}, {quantity}, {issue_id}, {build_id}, 1)
    """)
}

// Returns or writes off bolts on job 1.
fn credit(kind: Str, quantity: Int, at_hour: Int) -> Text {
  entry_kind = if kind == "returned" { "return_slip" } else { "write_off" }
  send("""
    with added as (
      insert into entry (crew_id, job_id, kind, at, recorded_by)
      values (1, 1, {entry_kind}, {scene.hour(at_hour)}::text::timestamptz, 1) returning id)
    insert into movement (entry_id, crew_id, part, kind, quantity)
    select id, 1, 'BOLT', {kind}, {quantity} from added
    """)
}

fn void_entry(id: Int) -> Text {
  send("update entry set voided_by = 1, voided_at = now(), void_reason = 'Oops' where id = {id}")
}

fn void_transfers() -> Text {
  send("""
    update transfer set voided_by = 1, voided_at = now(), void_reason = 'Oops'
    where voided_at is null
    """)
}

test "the database keeps transfers within their slip and their report" {
  with_server(() => {
    storm = new_storm()
    small = added(storm.issue("I-1", 1, 8, `{"BOLT":2,"ARM":1}`))
    large = storm.draw(10, job: 1, hour: 7)
    own = storm.draw(1, job: 2, hour: 9)
    build = added(storm.build(2, 10, `{"A1":3}`))

    expect transfer("BOLT", 3, small, build).contains("transfer_within_its_slip")
    expect transfer("PIN", 1, small, build).contains("transfer_within_its_slip")
    expect transfer("BOLT", 7, large, build).contains("transfer_within_its_report")
    expect transfer("ARM", 1, small, build).contains("transfer_within_its_report")
    expect transfer("BOLT", 1, own, build).contains("entries_of_two_jobs")

    // Earlier transfers count, until they're void.
    expect transfer("BOLT", 2, small, build) == "saved"
    expect transfer("BOLT", 1, small, build).contains("transfer_within_its_slip")
    expect transfer("BOLT", 5, large, build).contains("transfer_within_its_report")
    expect transfer("BOLT", 4, large, build) == "saved"
    expect void_transfers() == "saved"
    expect transfer("BOLT", 2, small, build) == "saved"
  })
}

test "the database keeps a live transfer from naming a void entry" {
  is_issue = each(true, false)
  with_server(() => {
    storm = new_storm()
    issue = storm.draw(10, job: 1, hour: 8)
    build = added(storm.build(2, 10, `{"A1":3}`))
    entry = if is_issue { issue } else { build }

    expect transfer("BOLT", 1, issue, build) == "saved"
    expect void_entry(entry).contains("void_entry_is_in_no_live_transfer")
    expect void_transfers() == "saved" and void_entry(entry) == "saved"
    expect transfer("BOLT", 1, issue, build).contains("transfer_joins_live_entries")
  })
}

test "the database keeps returns, write-offs and transfers within what had been issued" {
  kind = each("returned", "written_off")
  with_server(() => {
    storm = new_storm()
    first = added(storm.issue("I-1", 1, 8, `{"BOLT":4,"PIN":9}`))
    second = storm.draw(6, job: 1, hour: 10)
    build = added(storm.build(2, 12, `{"A1":3}`))

    // Another job's bolts, another crew's and salvage don't count.
    _ = storm.draw(9, job: 2, hour: 1)
    _ = added(storm.with_new_crew("Bravo").issue("I-4", 1, 1, `{"BOLT":9}`))
    _ = added(storm.give_back("R-1", 1, 1, `{}`, salvaged: `{"BOLT":9}`))

    expect credit(kind, 1, 7) == unbacked
    expect credit(kind, 5, 9) == unbacked
    expect credit(kind, 3, 8) == "saved"
    expect transfer("BOLT", 2, first, build) == unbacked
    expect void_entry(first) == unbacked

    // An earlier credit can't take what a later one needs, or what's lent.
    expect transfer("BOLT", 2, second, build) == "saved"
    expect credit(kind, 6, 11) == unbacked
    expect credit(kind, 5, 11) == "saved"
    expect credit(kind, 1, 9) == unbacked
    expect void_transfers() == "saved" and credit(kind, 1, 9) == "saved"
  })
}

fn add_settlement() -> Text {
  send("insert into settlement (crew_id, recorded_by) values (1, 1)")
}

// These two add to the live settlement.
fn place(quantity: Int, return_id: Int, job_id: Int) -> Text {
  send("""
    insert into placement (settlement_id, crew_id, return_id, job_id, part, quantity)
    select id, 1, {return_id}, {job_id}, 'BOLT', {quantity} from settlement where voided_at is null
    """)
}

fn lend(quantity: Int, issue_id: Int, build_id: Int) -> Text {
  send("""
    insert into transfer (settlement_id, crew_id, part, quantity, issue_id, build_id, recorded_by)
    select id, 1, 'BOLT', {quantity}, {issue_id}, {build_id}, 1 from settlement where voided_at is null
    """)
}

fn void_settlement() -> Text {
  send("""
    update settlement set voided_by = 1, voided_at = now(), void_reason = 'Oops'
    where voided_at is null
    """)
}

test "the database keeps placings within their truck return, and within what their job had drawn" {
  with_server(() => {
    storm = new_storm()
    issue = storm.draw(4, job: 1, hour: 8)
    _ = storm.draw(9, job: 2, hour: 8)
    _ = storm.draw(9, job: 1, hour: 11)
    own = storm.hand_back(1, job: 2, hour: 9)
    truck = added(storm.give_back("R-2", none, 10, `{"BOLT":5}`, salvaged: `{"BOLT":9}`))
    build = added(storm.build(2, 12, `{"A1":3}`))

    expect add_settlement() == "saved" and add_settlement() == "23505: it already exists"
    expect place(1, own, 2).contains("placing_within_its_truck_return")
    expect place(5, truck, 1) == unbacked and place(4, truck, 1) == "saved"
    expect place(2, truck, 2).contains("placing_within_its_truck_return")

    expect credit("returned", 1, 9) == unbacked and void_entry(issue) == unbacked
    expect transfer("BOLT", 1, issue, build) == unbacked and lend(1, issue, build) == unbacked
    expect void_entry(truck).contains("void_entry_is_in_no_placing")
    expect send("update placement set quantity = 1").contains("placing_is_final")
    expect send("delete from placement").contains("placing_is_kept")

    // A void settlement's placings don't count.
    expect void_settlement() == "saved" and credit("returned", 1, 9) == "saved"
    expect void_entry(truck) == "saved" and add_settlement() == "saved"
    expect place(1, truck, 2).contains("placing_within_its_truck_return")
  })
}

test "the database lets a settlement be voided only whole, and keeps it" {
  with_server(() => {
    storm = new_storm()
    _ = storm.draw(4, job: 1, hour: 8)
    _ = added(storm.build(2, 12, `{"A1":3}`))
    id = added(storm.settle())

    expect void_settlement().contains("settlement_is_only_voided_whole")
    expect void_transfers().contains("transfer_stays_with_its_settlement")
    expect send("update transfer set settlement_id = null").contains("transfer_stays_with")
    expect storm.void(storm.engineer, "settlements/{id}").status() == 204
    expect send("update settlement set void_reason = 'Other'").contains("is_only_voided_whole")

    expect add_settlement() == "saved"
    expect send("delete from settlement where id <> {id}").contains("settlement_is_kept")
  })
}

// Sets an entry's time, and records a correction of it, which may tell another story.
fn set_time(id: Int, at_hour: Int, recorded: (Int, Int)) -> Text {
  (from, to) = (scene.hour(recorded.0), scene.hour(recorded.1))
  send("""
    with recorded as (
      insert into correction (crew_id, entry_id, from_at, to_at, reason, recorded_by)
      values (1, {id}, {from}::text::timestamptz, {to}::text::timestamptz, 'Oops', 1))
    update entry set at = {scene.hour(at_hour)}::text::timestamptz where id = {id}
    """)
}

fn correct(id: Int, from: Int, to: Int) -> Text { set_time(id, to, recorded: (from, to)) }

test "the database changes only a live slip's time, and only with a true record, which it keeps" {
  with_server(() => {
    storm = new_storm()
    issue = storm.draw(4, job: 1, hour: 8)
    build = added(storm.build(2, 12, `{"A1":3}`))
    salvage = added(storm.give_back("R-1", 1, 12, `{}`, salvaged: `{"BOLT":9}`))
    unrecorded = "entry_is_only_voided_or_corrected"

    expect send("update entry set at = at - {1h} where id = {issue}").contains(unrecorded)
    expect set_time(issue, 7, recorded: (9, 7)).contains(unrecorded)
    expect set_time(issue, 8, recorded: (8, 7)).contains("correction_times_a_live_slip")
    for id in [build, salvage] {
      expect correct(id, 12, 11).contains("correction_times_a_live_slip")
    }

    // An earlier record of the same change doesn't count again.
    expect correct(issue, 8, 7) == "saved" and correct(issue, 7, 8) == "saved"
    expect send("update entry set at = at - {1h} where id = {issue}").contains(unrecorded)

    expect send("update correction set reason = 'Other'").contains("correction_is_final")
    expect send("delete from correction").contains("correction_is_kept")
    expect void_entry(issue) == "saved"
    expect correct(issue, 8, 7).contains("correction_times_a_live_slip")
  })
}

test "the database keeps a corrected slip before its transfers' reports, and in time for its credits" {
  with_server(() => {
    storm = new_storm()
    issue = storm.draw(4, job: 1, hour: 8)
    build = added(storm.build(2, 10, `{"A1":3}`))
    truck = storm.hand_back(1, job: none, hour: 9)

    expect transfer("BOLT", 1, issue, build) == "saved"
    expect correct(issue, 8, 10) == "23514: a value is invalid"  // The trigger's check_violation.
    expect correct(issue, 8, 9) == "saved"
    expect void_transfers() == "saved" and credit("written_off", 1, 11) == "saved"
    expect correct(issue, 9, 12) == unbacked and correct(issue, 9, 11) == "saved"

    expect correct(issue, 11, 8) == "saved"
    expect add_settlement() == "saved" and place(1, truck, 1) == "saved"
    expect correct(issue, 8, 10) == unbacked and correct(issue, 8, 9) == "saved"
  })
}

test "the database keeps credits backed against writes that overlap and take no lock" {
  rivals: List<sql.Statement> = [
    """
      insert into transfer (settlement_id, crew_id, part, quantity, issue_id, build_id, recorded_by)
      values (1, 1, 'BOLT', 4, 1, 2, 1)
      """,
    """
      insert into placement (settlement_id, crew_id, return_id, job_id, part, quantity)
      values (1, 1, 3, 1, 'BOLT', 1)
      """,
  ]

  with_server(() => {
    storm = new_storm()
    _ = storm.draw(4, job: 1, hour: 8)
    _ = added(storm.build(2, 10, `{"A1":2}`))
    _ = storm.hand_back(1, job: none, hour: 9)
    expect add_settlement() == "saved"
    outcomes = simulate(only: [], () => tasks.map_index(2, index => {
      with db.Pool = db.new_pool(), db.Db = test_db.of_scene() {
        _ = db.read_committed(tx => tx.execute_and_count(rivals[index])) catch e {
          return "{e.code}: {e}"
        }
      }

      "saved"
    }))

    expect outcomes.sorted() == [unbacked, "saved"]
  })
}
