import keys
import tasks
import server/scenarios
import ./scene { Storm, added, new_storm, with_server }

with scenarios
with keys.Keys, keys.KeyChecks = scene.server_keys()

test "parts borrowed between jobs are proposed, and move once an engineer accepts" {
  with_server(() => {
    storm = new_storm()
    build = added(storm.build(2, 10, `{"A1":3}`))
    issue = added(storm.issue("I-1", 1, 8, `{"BOLT":10,"PIN":2}`))
    expect storm.proposals().int_at("proposals.size") == 2
    expect storm.proposals().json_at("proposals.0")
      == `{"part":"BOLT","quantity":6,"issue_id":2,"build_id":1,"from_job_id":1,`
        + `"to_job_id":2,"drawn_at":"2027-02-28T00:00:00.000Z","used_at":"2027-02-28T02:00:00.000Z"}`
    expect storm.statement().json_at("unaccounted.1")
      == `{"part":"PIN","charged":2,"unexplained":3,"proposed":2,"unplaced":0}`

    expect Storm { ..storm, engineer: storm.crew.leader }.transfer("BOLT", 6, issue, build).status()
      == 403
    expect storm.transfer("BOLT", 7, issue, build).text_at("code") == "not_explained"
    expect storm.transfer("BOLT", 0, issue, build).status() == 400
    for quantity in [4, 2] { _ = added(storm.transfer("BOLT", quantity, issue, build)) }
    expect storm.transfer("BOLT", 1, issue, build).status() == 409

    statement = storm.statement()
    expect statement.int_at("accounts.0.transferred_out") == 6
      and statement.int_at("accounts.2.transferred_in") == 6
    expect storm.owes("BOLT") == (4, 0) and storm.owes("PIN") == (2, 3)
    expect storm.proposals().int_at("proposals.size") == 1
    expect storm.keeper.get(storm.path("transfers")).int_at("items.size") == 2
  })
}

test "parts that were drawn too late, or by another crew, or salvaged, can't be transferred" {
  with_server(() => {
    storm = new_storm()
    bravo = storm.with_new_crew("Bravo")
    build = added(storm.build(2, 10, `{"A1":1}`))
    for source in [
      storm.draw(9, job: 1, hour: 10),
      storm.draw(9, job: 1, hour: 11),
      bravo.draw(9, job: 1, hour: 8),
      added(storm.give_back("R-1", 1, 8, `{}`, salvaged: `{"BOLT":9}`)),
    ] {
      for crew in [storm, bravo] {
        expect crew.proposals().int_at("proposals.size") == 0
        expect crew.transfer("BOLT", 1, source, build).status() == 409
      }
    }
  })
}

test "a surplus isn't transferred twice, or transferred and returned, at once" {
  with_server(() => {
    storm = new_storm()
    issue = storm.draw(2, job: 1, hour: 8)
    builds = [10, 11].map(hour => added(storm.build(2, hour, `{"A1":1}`)))
    statuses = tasks.map_index(3, index => {
      if index == 2 { return storm.give_back("R-1", 1, 12, `{"BOLT":2}`).status() }
      storm.transfer("BOLT", 2, issue, builds[index]).status()
    })

    expect statuses.sorted() == [201, 409, 409]
    expect storm.owes("BOLT") == (0, if statuses[2] == 201 { 4 } else { 2 })
  })
}

test "a retry doesn't transfer twice, even if a reply is lost" {
  with_server(() => {
    storm = new_storm()
    (issue, build) = (storm.draw(6, job: 1, hour: 8), added(storm.build(2, 10, `{"A1":3}`)))
    retrying = Storm { ..storm, engineer: storm.engineer.with_header("idempotency-key", "k") }
    _ = simulate(only: [:lost_reply], () => retrying.transfer("BOLT", 2, issue, build))
    expect retrying.transfer("BOLT", 2, issue, build).status() == 201
    expect storm.owes("BOLT") == (4, 4)
  })
}

test "times are compared across offsets, to the microsecond, and however old" {
  with_server(() => {
    storm = new_storm()
    _ = added(storm.build(2, 10, `{"A1":3}`))  // That's 02:00 in UTC.
    for index, (at, proposals) in [
      ("2027-02-27T21:00:00-05:00", 0),
      ("2027-02-28T01:59:59.999999Z", 1),
      ("0001-01-01T00:00:00Z", 2),
    ] {
      body = scene.slip("I-{index}", 1, 8, `"parts":{"BOLT":1}`).replace(scene.hour(8), at)
      _ = added(storm.keeper.post(storm.path("issues"), body))
      expect storm.proposals().int_at("proposals.size") == proposals
    }
  })
}
