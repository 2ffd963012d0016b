import keys
import server/db
import server/scenarios
import server/test_db
import ./scene { added, new_storm, new_storm_of_bolts, report, with_server }

with scenarios
with keys.Keys, keys.KeyChecks = scene.server_keys()

test "a void slip stays on record, and its number can be entered again" {
  with_server(() => {
    storm = new_storm()
    entry = "entries/{added(storm.issue("I-1", 1, 8, `{"BOLT":100}`))}"
    expect storm.void(storm.crew.leader, entry).status() == 403
    expect storm.void(storm.keeper, entry).status() == 204
    expect storm.void(storm.keeper, entry).text_at("code") == "already_void"
    _ = added(storm.issue("I-1", 1, 8, `{"BOLT":10}`))
    expect storm.owes("BOLT") == (10, 0)

    voided = storm.crew.leader.get(storm.path(entry))
    expect voided.text_at("void_reason") == "Misread the slip" and voided.int_at("voided_by") == 3
    expect voided.int_at("movements.0.quantity") == 100
  })
}

test "a void report gives back its parts and its place in the plan" {
  with_server(() => {
    storm = new_storm()
    _ = storm.draw(6, job: 2, hour: 8)
    expect storm.void(storm.crew.leader, "entries/{added(storm.build(2, 10, `{"A1":3}`))}").status()
      == 204
    expect storm.owes("BOLT") == (6, 0)
    _ = added(storm.build(2, 10, `{"A1":2}`))
    expect storm.keeper.get("/jobs/2/poles").json_at("items.0.built") == `{"A1":2}`
  })
}

test "a leader can void an engineer's report, which then shows who did each" {
  with_server(() => {
    storm = new_storm_of_bolts()
    _ = storm.draw(5, job: 1, hour: 7)
    with_reused = report(1, 9, `{"B1":5},"reused":{"BOLT":3}`)
    entry = "entries/{added(storm.engineer.post(storm.path("builds"), with_reused))}"
    expect storm.owes("BOLT") == (3, 0)

    expect storm.void(storm.crew.leader, entry).status() == 204
    _ = storm.put_up(5, job: 1, hour: 9)
    expect storm.is_cleared()

    (voided, engineer_id, leader_id) = (storm.keeper.get(storm.path(entry)), 2, 4)
    expect voided.int_at("recorded_by") == engineer_id and voided.int_at("voided_by") == leader_id
  })
}

test "an entry can't be voided while something else rests on it" {
  with_server(() => {
    storm = new_storm()
    issue = storm.draw(10, job: 1, hour: 8)
    build = added(storm.build(2, 10, `{"A1":3}`))
    transfer = "transfers/{added(storm.transfer("BOLT", 6, issue, build))}"
    returned = storm.hand_back(4, job: 1, hour: 11)

    expect storm.void(storm.crew.leader, "entries/{build}").text_at("code") == "in_use"
    expect storm.void(storm.keeper, transfer).status() == 403
    expect storm.void(storm.engineer, transfer).status() == 204
    expect storm.void(storm.engineer, transfer).text_at("code") == "already_void"
    expect storm.owes("BOLT") == (6, 6) and storm.proposals().int_at("proposals.size") == 1

    expect storm.void(storm.keeper, "entries/{issue}").text_at("code") == "in_use"
    for id in [returned, issue, build] {
      expect storm.void(if id == build { storm.engineer } else { storm.keeper }, "entries/{id}")
          .status()
        == 204
    }

    expect storm.statement().int_at("accounts.size") == 0
  })
}

test "the database itself refuses to lose paperwork, or to take a transfer that's out of order" {
  with_server(() => {
    storm = new_storm()
    _ = storm.draw(10, job: 1, hour: 8)
    _ = added(storm.build(2, 10, `{"A1":3}`))
    _ = storm.draw(10, job: 1, hour: 10)
    _ = added(storm.transfer("BOLT", 6, 1, 2))

    with db.Pool = db.new_pool(), db.Db = test_db.of_scene() {
      // Connect first. With this many migrations, a scene refuses new connections after
      // `read_rows`.
      _ = db.one<Int>("select 1")
      before = test_db.read_rows()
      expect db.execute("update entry set job_id = 2 where id = 1") fails error.Error {
        cause: :rejected,
        ..,
      }

      expect db.execute("update movement set kind = 'returned'") fails error.Error {
        cause: :rejected,
        ..,
      }

      expect db.execute("update transfer set quantity = 1") fails error.Error {
        cause: :rejected,
        ..,
      }

      expect db.execute("update work set count = 1") fails error.Error { cause: :rejected, .. }
      expect db.execute("delete from movement") fails error.Error { cause: :rejected, .. }
      expect db.execute("delete from transfer") fails error.Error { cause: :rejected, .. }
      expect db.execute("delete from work") fails error.Error { cause: :rejected, .. }
      expect db.execute("""
        insert into transfer (crew_id, part, quantity, issue_id, build_id, recorded_by)
        values (1, 'BOLT', 1, 3, 2, 1)
        """) fails error.Error { cause: :rejected, .. }

      expect test_db.read_rows() == before
    }
  })
}
