import keys
import tasks
import server/scenarios
import ./scene { added, conflict, new_crew, new_storm, new_storm_of_bolts, slip, with_server }

with scenarios
with keys.Keys, keys.KeyChecks = scene.server_keys()

test "an issue is charged to its crew and its job" {
  with_server(() => {
    storm = new_storm()
    expect storm.statement().body
      == `{"is_cleared":true,"unaccounted":[],"doubtful_returns":[],"accounts":[]}`
    id = added(storm.issue("I-1", 2, 8, `{"PIN":3,"BOLT":10}`))
    _ = storm.draw(5, job: 1, hour: 7)

    statement = storm.statement()
    expect statement.json_at("is_cleared") == "false"
    expect storm.owes("BOLT") == (15, 0) and storm.owes("PIN") == (3, 0)
    expect statement.int_at("accounts.1.job_id") == 2
      and statement.int_at("accounts.1.charged") == 10

    entry = storm.keeper.get(storm.path("entries/{id}"))
    expect entry.text_at("slip") == "I-1" and entry.text_at("at") == "2027-02-28T00:00:00.000Z"
    expect entry.json_at("movements.0") == `{"part":"BOLT","kind":"issued","quantity":10}`
    expect storm.keeper.get(storm.path("entries")).int_at("items.size") == 2
  })
}

test "an issue names a real job, real parts and a time that has passed" {
  with_server(() => {
    storm = new_storm()
    expect storm.issue("I-1", 9, 8, `{"BOLT":1}`).text_at("field") == "job_id"
    expect storm.issue("I-1", 1, 8, `{"NUT":1}`).text_at("field") == "parts.NUT"
    expect storm.issue("I-1", 1, 8, `{}`).status() == 400
    expect storm.issue("I-1", 1, 8, `{"BOLT":-1}`).status() == 400

    body = slip("I-1", 1, 8, `"parts":{"BOLT":1}`)
    expect storm.keeper.post(storm.path("issues"), body.replace("2027", "2028")).text_at("field")
      == "at"
    expect storm.owes("BOLT") == (0, 0)
  })
}

test "a slip that's entered twice at once is charged once, to one crew" {
  with_server(() => {
    storm = new_storm()
    storms = [storm, storm.with_new_crew("Bravo")]
    statuses = tasks.map_index(2, index => storms[index].issue("I-1", 1, 8, `{"BOLT":4}`).status())
    expect statuses.sorted() == [201, 409]
    expect storms.sum(one => one.owes("BOLT").0) == 4
  })
}

test "only a storekeeper issues, and a leader can't see another crew's books" {
  with_server(() => {
    (storm, bravo) = (new_storm(), new_crew("Bravo"))
    id = storm.draw(4, job: 1, hour: 8)
    for client in [storm.crew.leader, storm.engineer, scene.manager()] {
      expect client.post(storm.path("issues"), slip("I-2", 1, 8, `"parts":{"BOLT":1}`)).status()
        == 403
    }

    expect bravo.leader.get(storm.path("statement")).status() == 404
    expect bravo.leader.get("/crews/{bravo.id}/entries/{id}").status() == 404
    expect storm.keeper.get("/crews/9/statement").status() == 404
  })
}

test "returns and write-offs clear a crew, and salvage doesn't" {
  with_server(() => {
    storm = new_storm()
    _ = storm.draw(10, job: 1, hour: 8)
    _ = added(storm.give_back("R-1", 1, 9, `{}`, salvaged: `{"BOLT":25,"ARM":1}`))
    expect storm.owes("BOLT") == (10, 0) and storm.owes("ARM") == (0, 0)

    _ = added(storm.give_back("R-2", 1, 9, `{"BOLT":7}`, salvaged: `{"BOLT":2}`))
    _ = added(storm.write_off("W-1", 1, 10, `{"BOLT":3}`))
    statement = storm.statement()
    expect statement.json_at("is_cleared") == "true"
    expect ["returned", "written_off", "salvaged"].map(
      name => statement.int_at("accounts.1.{name}")
    ) == [7, 3, 27]
  })
}

test "a slip is refused whole if the crew didn't hold one of its parts" {
  with_server(() => {
    storm = new_storm()
    _ = added(storm.issue("I-1", 1, 8, `{"BOLT":10,"PIN":1}`))

    too_many = storm.give_back("R-1", 1, 9, `{"BOLT":10,"PIN":2}`)
    expect too_many.status() == 409 and too_many.text_at("field") == "new.PIN"
    expect storm.give_back("R-1", 2, 9, `{"BOLT":1}`).text_at("code") == "more_than_charged"
    expect storm.give_back("R-1", 1, 7, `{"BOLT":1}`).text_at("code") == "not_yet_drawn"
    expect storm.write_off("W-1", 1, 9, `{"BOLT":11}`).text_at("field") == "parts.BOLT"
    expect storm.owes("BOLT") == (10, 0)
    expect storm.give_back("R-1", 1, 9, `{"BOLT":10}`).status() == 201
  })
}

test "the same parts can't be returned and written off at once" {
  with_server(() => {
    storm = new_storm()
    _ = storm.draw(10, job: 1, hour: 8)
    statuses = tasks.map_index(3, index => {
      if index == 0 { return storm.write_off("W-1", 1, 9, `{"BOLT":6}`).status() }
      storm.give_back("R-{index}", 1, 9, `{"BOLT":6}`).status()
    })

    expect statuses.sorted() == [201, 409, 409]
    expect storm.owes("BOLT") == (4, 0)
  })
}

test "new stock can't come back at a time when the crew had put all of it up" {
  with_server(() => {
    storm = new_storm_of_bolts()
    _ = storm.draw(5, job: 1, hour: 7)
    _ = storm.put_up(5, job: 1, hour: 9)
    _ = storm.draw(5, job: 1, hour: 13)
    expect conflict(storm.give_back("R-1", 1, 11, `{"BOLT":5}`)) == "not_in_hand new.BOLT"

    _ = added(storm.give_back("R-1", 1, 11, `{}`, salvaged: `{"BOLT":5}`))
    expect storm.owes("BOLT") == (5, 0)

    _ = storm.hand_back(5, job: 1, hour: 13)
    expect storm.statement().json_at("doubtful_returns") == "[]" and storm.is_cleared()
  })
}

test "a crew isn't cleared on such a return if its report comes in last" {
  with_server(() => {
    storm = new_storm_of_bolts()
    _ = storm.draw(5, job: 1, hour: 7)
    _ = storm.draw(5, job: 1, hour: 13)
    _ = storm.hand_back(5, job: 1, hour: 11)
    _ = storm.put_up(5, job: 1, hour: 9)
    expect not storm.is_cleared()
  })
}

test "what's in hand is counted over all of a crew's jobs" {
  with_server(() => {
    storm = new_storm_of_bolts()
    _ = storm.draw(5, job: 1, hour: 7)
    _ = storm.put_up(3, job: 2, hour: 9)
    expect conflict(storm.give_back("R-1", 1, 11, `{"BOLT":6}`)) == "more_than_charged new.BOLT"
    expect conflict(storm.give_back("R-1", 1, 11, `{"BOLT":3}`)) == "not_in_hand new.BOLT"
    _ = added(storm.give_back("R-1", 1, 11, `{"BOLT":2}`))
  })
}

test "a return that wasn't in hand is refused whole, and its other parts' refusals come first" {
  with_server(() => {
    storm = new_storm_of_bolts()
    _ = added(storm.issue("I-1", 1, 7, `{"ARM":1,"BOLT":5}`))
    _ = added(storm.issue("I-2", 1, 13, `{"PIN":1}`))
    _ = storm.put_up(5, job: 2, hour: 9)
    before = storm.statement().body
    for (new, refusal) in [
      (`{"ARM":1,"BOLT":1}`, "not_in_hand new.BOLT"),
      (`{"BOLT":1,"PIN":1}`, "not_yet_drawn new.PIN"),
      (`{"BOLT":1,"PIN":2}`, "more_than_charged new.PIN"),
    ] {
      expect conflict(storm.give_back("R-1", 1, 11, new, salvaged: `{"PIN":1}`)) == refusal
    }

    expect storm.statement().body == before
  })
}

test "a late report makes a return doubtful, until the return is put right" {
  with_server(() => {
    storm = new_storm_of_bolts()
    _ = storm.draw(5, job: 1, hour: 7)
    id = added(storm.give_back("R-1", 1, 11, `{"BOLT":5}`))
    _ = storm.draw(5, job: 1, hour: 13)
    _ = storm.put_up(3, job: 1, hour: 9)
    _ = storm.hand_back(2, job: 1, hour: 14)
    expect storm.statement().json_at("unaccounted") == "[]" and not storm.is_cleared()
    expect storm.statement().json_at("doubtful_returns")
      == `[{"entry_id":2,"part":"BOLT","quantity":3}]`

    expect storm.void(storm.keeper, "entries/{id}").status() == 204
    _ = added(storm.give_back("R-1", 1, 11, `{"BOLT":2}`, salvaged: `{"BOLT":3}`))
    expect storm.statement().json_at("doubtful_returns") == "[]" and storm.owes("BOLT") == (3, 0)
  })
}

test "doubtful returns are listed by entry and then by part, whatever their times" {
  with_server(() => {
    storm = new_storm()
    _ = added(storm.issue("I-1", 1, 7, `{"BOLT":4,"PIN":2}`))
    _ = added(storm.give_back("R-1", 1, 12, `{"PIN":1,"BOLT":3}`))
    _ = added(storm.give_back("R-2", 1, 11, `{"PIN":1,"BOLT":1}`))
    _ = added(storm.build(1, 9, `{"A1":2}`))
    expect storm.statement().json_at("doubtful_returns")
      == `[{"entry_id":2,"part":"BOLT","quantity":3},{"entry_id":2,"part":"PIN","quantity":1},`
        + `{"entry_id":3,"part":"BOLT","quantity":1},{"entry_id":3,"part":"PIN","quantity":1}]`
  })
}

test "a return can't make a later one doubtful" {
  with_server(() => {
    storm = new_storm_of_bolts()
    _ = storm.draw(10, job: 1, hour: 7)
    _ = storm.put_up(5, job: 1, hour: 9)
    _ = storm.hand_back(5, job: 1, hour: 12)
    _ = storm.draw(5, job: 1, hour: 13)
    expect conflict(storm.give_back("R-2", 1, 11, `{"BOLT":1}`)) == "not_in_hand new.BOLT"
  })
}

test "a pole that was built with nothing in hand takes nothing from a later issue" {
  with_server(() => {
    storm = new_storm_of_bolts()
    _ = storm.put_up(5, job: 1, hour: 6)
    _ = storm.draw(3, job: 2, hour: 7)
    _ = storm.hand_back(3, job: 2, hour: 8)
    expect storm.statement().json_at("doubtful_returns") == "[]" and storm.owes("BOLT") == (0, 5)
  })
}

test "a write-off is taken even if the crew had nothing in hand" {
  with_server(() => {
    storm = new_storm_of_bolts()
    _ = storm.draw(5, job: 1, hour: 7)
    _ = storm.put_up(5, job: 1, hour: 9)
    _ = storm.draw(5, job: 1, hour: 13)
    _ = added(storm.write_off("W-1", 1, 11, `{"BOLT":5}`))
    expect storm.is_cleared()
  })
}

test "two jobs can't both return the crew's last parts at once" {
  with_server(() => {
    storm = new_storm_of_bolts()
    for job in [1, 2] { _ = storm.draw(5, job: job, hour: 7) }
    _ = storm.put_up(5, job: 1, hour: 9)
    _ = storm.draw(5, job: 1, hour: 13)
    statuses = simulate(only: [], () => {
      tasks.map_index(
        2,
        index => storm.give_back("R-{index}", index + 1, 11, `{"BOLT":5}`).status(),
      )
    })

    expect statuses.sorted() == [201, 409]
    expect storm.statement().json_at("doubtful_returns") == "[]"
  })
}

test "a truck return is limited only by what's in hand, and its new stock stays charged" {
  with_server(() => {
    storm = new_storm_of_bolts()
    _ = storm.draw(4, job: 1, hour: 7)
    _ = storm.draw(6, job: 2, hour: 8)
    _ = storm.put_up(3, job: 2, hour: 9)
    expect conflict(storm.give_back("R-1", none, 12, `{"BOLT":8}`)) == "not_in_hand new.BOLT"
    id = added(storm.give_back("R-1", none, 12, `{"BOLT":7}`, salvaged: `{"BOLT":2}`))
    entry = storm.keeper.get(storm.path("entries/{id}"))
    expect entry.text_at("slip") == "R-1" and not entry.contains("job_id")

    statement = storm.statement()
    expect not storm.is_cleared()
    expect statement.json_at("unaccounted")
      == `[{"part":"BOLT","charged":7,"unexplained":0,"proposed":0,"unplaced":7}]`
    expect statement.json_at("accounts.2")
      == `{"part":"BOLT","issued":0,"transferred_in":0,"installed":0,"returned":0,`
        + `"transferred_out":0,"written_off":0,"charged":0,"unexplained":0,"reused":0,"salvaged":2}`
  })
}

test "an issue or a write-off still has to name its job" {
  with_server(() => {
    storm = new_storm()
    expect storm.issue("I-1", none, 7, `{"BOLT":4}`).status() == 400
    expect storm.write_off("W-1", none, 7, `{"BOLT":4}`).status() == 400
  })
}

test "the same parts can't come back on a job's return and a truck return at once" {
  with_server(() => {
    storm = new_storm()
    _ = storm.draw(5, job: 1, hour: 7)
    jobs: List<Int?> = [1, none, none]
    statuses = tasks.map_index(
      3,
      index => storm.give_back("R-{index}", jobs[index], 9, `{"BOLT":5}`).status(),
    )
    expect statuses.sorted() == [201, 409, 409]
  })
}

test "parts that came back on a truck return can't be written off too" {
  with_server(() => {
    storm = new_storm()
    _ = storm.draw(5, job: 1, hour: 7)
    _ = storm.hand_back(3, job: none, hour: 10)
    expect conflict(storm.write_off("W-1", 1, 11, `{"BOLT":6}`)) == "more_than_charged parts.BOLT"
    for parts in [`{"BOLT":5}`, `{"BOLT":3}`] {
      expect conflict(storm.write_off("W-1", 1, 11, parts)) == "already_returned parts.BOLT"
    }

    _ = added(storm.write_off("W-1", 1, 11, `{"BOLT":2}`))
    _ = added(storm.settle())
    expect storm.is_cleared()
  })
}

test "a job can write off parts that were drawn too late for a truck return" {
  with_server(() => {
    storm = new_storm()
    _ = storm.draw(5, job: 1, hour: 7)
    _ = storm.draw(5, job: 2, hour: 12)
    _ = storm.hand_back(5, job: none, hour: 10)
    expect conflict(storm.write_off("W-1", 1, 13, `{"BOLT":5}`)) == "already_returned parts.BOLT"
    _ = added(storm.write_off("W-1", 2, 13, `{"BOLT":5}`))
    _ = added(storm.settle())
    expect storm.is_cleared()
  })
}

test "a write-off of returned parts is refused whole, and its other refusals come first" {
  with_server(() => {
    storm = new_storm()
    _ = added(storm.issue("I-1", 1, 7, `{"ARM":2,"BOLT":5}`))
    _ = added(storm.issue("I-2", 1, 13, `{"PIN":1}`))
    _ = storm.hand_back(5, job: none, hour: 10)
    _ = added(storm.write_off("W-1", 1, 11, `{"ARM":1}`))
    before = storm.statement().body
    for (number, parts, refusal) in [
      ("W-2", `{"ARM":1,"BOLT":1}`, "already_returned parts.BOLT"),
      ("W-2", `{"BOLT":1,"PIN":1}`, "not_yet_drawn parts.PIN"),
      ("W-2", `{"BOLT":1,"PIN":2}`, "more_than_charged parts.PIN"),
      ("W-1", `{"BOLT":1}`, "already_exists slip"),
    ] {
      expect conflict(storm.write_off(number, 1, 11, parts)) == refusal
    }

    expect storm.statement().body == before
  })
}

test "a write-off goes by the live settlement for what's unplaced, but not for the shortfall" {
  with_server(() => {
    storm = new_storm_of_bolts()
    _ = storm.draw(4, job: 1, hour: 7)
    _ = storm.draw(2, job: 2, hour: 9)
    _ = storm.hand_back(2, job: none, hour: 10)
    expect storm.draft().int_at("placings.0.job_id") == 1
    _ = added(storm.settle())

    // A new draft could place R-1 on job 2, so job 1 has enough for this return and a write-off.
    early = storm.hand_back(2, job: none, hour: 8)
    _ = added(storm.write_off("W-1", 1, 11, `{"BOLT":2}`))
    expect conflict(storm.write_off("W-2", 2, 11, `{"BOLT":1}`)) == "already_returned parts.BOLT"

    // With nothing unplaced, a write-off may raise the shortfall.
    expect storm.void(storm.keeper, "entries/{early}").status() == 204
    _ = storm.put_up(2, job: 1, hour: 8)
    _ = added(storm.write_off("W-2", 2, 11, `{"BOLT":1}`))
  })
}

test "two jobs can't both write off, at once, the parts that a truck return could be from" {
  with_server(() => {
    storm = new_storm()
    for job in [1, 2] { _ = storm.draw(5, job: job, hour: 7) }
    _ = storm.hand_back(5, job: none, hour: 10)
    statuses = simulate(only: [], () => {
      tasks.map_index(
        2,
        index => storm.write_off("W-{index}", index + 1, 11, `{"BOLT":5}`).status(),
      )
    })

    expect statuses.sorted() == [201, 409]
  })
}
