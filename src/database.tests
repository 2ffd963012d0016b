// Sends plain statements, as a faulty handler or another program might, to test the rules that the
// database keeps by itself.
import keys
import sql
import server/db
import server/scenarios
import server/test_db
import ./scene { added, new_storm, with_server }

with scenarios
with keys.Keys, keys.KeyChecks = scene.server_keys()

// Returns "saved", or else the database's reason.
fn send(statement: sql.Statement) -> Text {
  with db.Pool = db.new_pool(), db.Db = test_db.of_scene() {
    _ = db.execute(statement) catch e { return "{e}" }
  }

  "saved"
}

fn transfer(part: Str, quantity: Int, issue_id: Int, build_id: Int) -> Text {
  send("""
    insert into transfer (crew_id, part, quantity, issue_id, build_id, recorded_by)
    values (1, {part}, {quantity}, {issue_id}, {build_id}, 1)
    """)
}

fn void_entry(id: Int) -> Text {
  send("update entry set voided_by = 1, voided_at = now(), void_reason = 'Oops' where id = {id}")
}

fn void_transfers() -> Text {
  send("""
    update transfer set voided_by = 1, voided_at = now(), void_reason = 'Oops'
    where voided_at is null
    """)
}

test "the database keeps transfers within their slip and their report" {
  with_server(() => {
    storm = new_storm()
    small = added(storm.issue("I-1", 1, 8, `{"BOLT":2,"ARM":1}`))
    large = added(storm.issue("I-2", 1, 9, `{"BOLT":10}`))
    own = added(storm.issue("I-3", 2, 9, `{"BOLT":1}`))
    build = added(storm.build(2, 10, `{"A1":3}`))

    expect transfer("BOLT", 3, small, build).contains("transfer_within_its_slip")
    expect transfer("PIN", 1, small, build).contains("transfer_within_its_slip")
    expect transfer("BOLT", 7, large, build).contains("transfer_within_its_report")
    expect transfer("ARM", 1, small, build).contains("transfer_within_its_report")
    expect transfer("BOLT", 1, own, build).contains("entries_of_two_jobs")

    // Earlier transfers count, until they're void.
    expect transfer("BOLT", 2, small, build) == "saved"
    expect transfer("BOLT", 1, small, build).contains("transfer_within_its_slip")
    expect transfer("BOLT", 5, large, build).contains("transfer_within_its_report")
    expect transfer("BOLT", 4, large, build) == "saved"
    expect void_transfers() == "saved"
    expect transfer("BOLT", 2, small, build) == "saved"
  })
}

test "the database keeps a live transfer from naming a void entry" {
  is_issue = each(true, false)
  with_server(() => {
    storm = new_storm()
    issue = added(storm.issue("I-1", 1, 8, `{"BOLT":10}`))
    build = added(storm.build(2, 10, `{"A1":3}`))
    entry = if is_issue { issue } else { build }

    expect transfer("BOLT", 1, issue, build) == "saved"
    expect void_entry(entry).contains("void_entry_is_in_no_transfer")
    expect void_transfers() == "saved" and void_entry(entry) == "saved"
    expect transfer("BOLT", 1, issue, build).contains("transfer_joins_live_entries")
  })
}
