import keys
import tasks
import time
import server/scenarios { Reply }
import server/test_db
import ./scene {
  Storm, added, bad_field, bolts, conflict, manager, new_storm_of_bolts, with_server,
}

with scenarios
with keys.Keys, keys.KeyChecks = scene.server_keys()

fn read_entry(storm: Storm, id: Int) -> Reply { storm.crew.leader.get(storm.path("entries/{id}")) }

// The hour of the scene's day that's at a path in a reply.
fn hour_at(reply: Reply, path: Str) -> Int {
  hours = List.filled_by(24, hour => time.parse(scene.hour(hour)))
  hours.find(time.parse(reply.text_at(path))) else panic("it's a whole hour of that day")
}

// An entry's hour, and those that each of its corrections is from and to.
fn history(storm: Storm, id: Int) -> (Int, List<(Int, Int)>) {
  entry = read_entry(storm, id)
  corrections = List.filled_by(entry.int_at("corrections.size"), index => {
    (hour_at(entry, "corrections.{index}.from"), hour_at(entry, "corrections.{index}.to"))
  })

  (hour_at(entry, "at"), corrections)
}

// Returns the reply to a request that has to change no row.
fn without_effect(request: fn() -> Reply) -> Reply {
  before = test_db.read_rows()
  reply = request()
  expect test_db.read_rows() == before
  reply
}

test "a corrected slip keeps its id and number, and can then explain a pole" {
  with_server(() => {
    storm = new_storm_of_bolts()
    (slip, report) = (storm.draw(4, job: 1, hour: 19), storm.put_up(4, job: 2, hour: 9))
    expect storm.proposals().json_at("proposals") == "[]"
    for id in [slip, report] { expect read_entry(storm, id).json_at("corrections") == "[]" }

    scenarios.wait(1h)
    expect storm.correct(slip, 7, "morning").status() == 204
    listed = storm.keeper.get(storm.path("entries"))
    expect listed.int_at("items.size") == 2 and listed.int_at("items.0.id") == slip
    expect listed.text_at("items.0.slip") == "I-1-1-19" and hour_at(listed, "items.0.at") == 7
    expect not listed.contains("corrections")

    entry = read_entry(storm, slip)
    expect history(storm, slip) == (7, [(19, 7)]) and entry.text_at("slip") == "I-1-1-19"
    expect entry.text_at("corrections.0.reason") == "morning"
    expect entry.int_at("corrections.0.recorded_by") == 3
    expect entry.text_at("recorded_at").starts_with("2027-03-01T09:")
    expect entry.text_at("corrections.0.recorded_at").starts_with("2027-03-01T10:")

    proposed = storm.proposals()
    expect proposed.int_at("proposals.size") == 1 and hour_at(proposed, "proposals.0.drawn_at") == 7
    expect ["quantity", "from_job_id", "to_job_id"].map(
      name => proposed.int_at("proposals.0.{name}")
    ) == [4, 1, 2]
    _ = added(storm.transfer("BOLT", 4, slip, report))
    expect storm.is_cleared()
  })
}

test "a slip that a return rests on can be corrected, though it can't be voided" {
  with_server(() => {
    storm = new_storm_of_bolts()
    slip = storm.draw(10, job: 1, hour: 19)
    _ = storm.put_up(4, job: 2, hour: 9)
    _ = storm.hand_back(6, job: 1, hour: 20)
    expect storm.void(storm.keeper, "entries/{slip}").text_at("code") == "in_use"
    expect storm.correct(slip, 7).status() == 204

    statement = storm.statement()
    expect ["job_id", "issued", "returned", "charged"].map(
      name => statement.int_at("accounts.0.{name}")
    ) == [1, 10, 6, 4]
    expect storm.proposals().int_at("proposals.0.quantity") == 4
  })
}

test "a slip can be corrected again and again under a live transfer" {
  with_server(() => {
    storm = new_storm_of_bolts()
    (slip, report) = (storm.draw(4, job: 1, hour: 7), storm.put_up(4, job: 2, hour: 9))
    _ = added(storm.transfer("BOLT", 4, slip, report))
    expect storm.correct(slip, 6).status() == 204
    expect storm.correct_to(slip, "2027-02-28T06:30:00+08:00").status() == 204
    expect not storm.keeper.get(storm.path("transfers")).contains("void") and storm.is_cleared()

    entry = read_entry(storm, slip)
    expect entry.int_at("corrections.size") == 2
    expect ["0.from", "0.to", "1.from", "1.to"].map(path => entry.text_at("corrections.{path}"))
      == ["23:00", "22:00", "22:00", "22:30"].map(utc => "2027-02-27T{utc}:00.000Z")
  })
}

test "a slip stays before each report that it lends to, until that transfer is void" {
  is_settled = each(false, true)
  with_server(() => {
    storm = new_storm_of_bolts()
    slip = storm.draw(4, job: 1, hour: 7)
    reports = [11, 9].map(hour => storm.put_up(2, job: 2, hour: hour))
    lent = if is_settled {
      "settlements/{added(storm.settle())}"
    } else {
      "transfers/{reports.map(report => added(storm.transfer("BOLT", 2, slip, report)))[1]}"
    }

    for hour in [9, 10, 12] {
      expect conflict(without_effect(() => storm.correct(slip, hour))) == "in_use"
    }

    expect storm.correct_to(slip, "2027-02-28T08:59:59.999999+08:00").status() == 204
    expect storm.is_cleared()

    expect storm.void(storm.engineer, lent).status() == 204
    expect storm.correct(slip, 10).status() == 204
  })
}

test "a slip can be as late as its job's return or write-off, but no later" {
  is_lost = each(false, true)
  with_server(() => {
    storm = new_storm_of_bolts()
    slip = storm.draw(5, job: 1, hour: 7)
    _ = if is_lost {
      added(storm.write_off("W-1", 1, 10, bolts(5)))
    } else {
      storm.hand_back(5, job: 1, hour: 10)
    }

    expect conflict(without_effect(() => storm.correct(slip, 11))) == "in_use"
    expect history(storm, slip) == (7, [])
    expect storm.correct(slip, 10).status() == 204 and storm.is_cleared()
  })
}

test "another slip can cover a return, but not with parts that it lent" {
  with_server(() => {
    storm = new_storm_of_bolts()
    (first, second) = (storm.draw(5, job: 1, hour: 6), storm.draw(5, job: 1, hour: 7))
    _ = storm.hand_back(5, job: 1, hour: 10)
    expect storm.correct(second, 11).status() == 204
    expect storm.correct(second, 7).status() == 204

    _ = added(storm.transfer("BOLT", 1, first, storm.put_up(1, job: 2, hour: 12)))
    expect conflict(without_effect(() => storm.correct(second, 11))) == "in_use"
  })
}

test "a correction may make a truck return doubtful, but may not uncover its placing" {
  with_server(() => {
    storm = new_storm_of_bolts()
    slip = storm.draw(5, job: 1, hour: 7)
    _ = storm.hand_back(5, job: none, hour: 10)
    expect storm.correct(slip, 11).status() == 204
    expect storm.statement().json_at("doubtful_returns")
      == `[{"entry_id":2,"part":"BOLT","quantity":5}]`
    expect storm.correct(slip, 8).status() == 204
    expect storm.statement().json_at("doubtful_returns") == "[]"

    expect storm.draft().json_at("placings")
      == `[{"return_id":2,"job_id":1,"part":"BOLT","quantity":5}]`
    _ = added(storm.settle())
    settlements = storm.keeper.get(storm.path("settlements")).body
    expect conflict(without_effect(() => storm.correct(slip, 11))) == "in_use"
    expect storm.correct(slip, 6).status() == 204 and storm.is_cleared()
    expect storm.keeper.get(storm.path("settlements")).body == settlements
  })
}

test "a correction outdates a draft, even if it's undone, and a settlement shows the new time" {
  with_server(() => {
    storm = new_storm_of_bolts()
    slip = storm.draw(4, job: 1, hour: 7)
    _ = storm.put_up(4, job: 2, hour: 9)
    stale = storm.draft()
    for hour in [8, 7] {
      expect storm.correct(slip, hour).status() == 204
      expect storm.accept(stale).text_at("code") == "books_changed"
    }

    // Another crew's correction doesn't count.
    (draft, bravo) = (storm.draft(), storm.with_new_crew("Bravo"))
    expect bravo.correct(bravo.draw(1, job: 2, hour: 7), 8).status() == 204
    settlement = storm.path("settlements/{added(storm.accept(draft))}")
    expect storm.correct(slip, 6).status() == 204
    expect hour_at(storm.keeper.get(settlement), "transfers.0.drawn_at") == 6
  })
}

test "a slip can move past its own job's pole, and only the next settlement reopens the crew" {
  with_server(() => {
    storm = new_storm_of_bolts()
    slips = [7, 10].map(hour => storm.draw(4, job: 1, hour: hour))
    _ = storm.put_up(4, job: 2, hour: 9)
    _ = storm.put_up(4, job: 1, hour: 11)
    _ = added(storm.settle())
    expect storm.correct(slips[1], 12).status() == 204 and storm.is_cleared()

    draft = storm.draft()
    open = `[{"part":"BOLT","charged":4,"unexplained":4,"proposed":0,"unplaced":0}]`
    expect draft.json_at("transfers") == "[]" and draft.json_at("placings") == "[]"
    expect draft.json_at("unaccounted") == open
    _ = added(storm.accept(draft))
    expect storm.statement().json_at("unaccounted") == open
  })
}

test "a void settlement shows a slip's new time, even if that's after the pole that it explained" {
  with_server(() => {
    storm = new_storm_of_bolts()
    slip = storm.draw(4, job: 1, hour: 7)
    _ = storm.put_up(4, job: 2, hour: 9)
    settlement = "settlements/{added(storm.settle())}"
    expect storm.void(storm.engineer, settlement).status() == 204
    expect storm.correct(slip, 10).status() == 204

    voided = storm.keeper.get(storm.path(settlement))
    expect hour_at(voided, "transfers.0.drawn_at") == 10
    expect hour_at(voided, "transfers.0.used_at") == 9
    expect storm.proposals().json_at("proposals") == "[]"
  })
}

test "only a storekeeper corrects, only that crew's issue slip, and only to another past time" {
  with_server(() => {
    storm = new_storm_of_bolts()
    slip = storm.draw(5, job: 1, hour: 7)
    (report, returned) = (storm.put_up(2, job: 1, hour: 9), storm.hand_back(3, job: 1, hour: 10))
    _ = storm.draw(1, job: 2, hour: 7)
    lost = added(storm.write_off("W-1", 2, 10, bolts(1)))
    bravo = storm.with_new_crew("Bravo")

    for client in [storm.crew.leader, storm.engineer, manager()] {
      for id in [slip, report, lost] {
        expect without_effect(() => Storm { ..storm, keeper: client }.correct(id, 6)).status()
          == 403
      }
    }

    expect without_effect(() => bravo.correct(slip, 6)).status() == 404
    expect without_effect(() => storm.correct(99, 6)).status() == 404
    for id in [report, returned, lost] {
      expect conflict(without_effect(() => storm.correct(id, 8))) == "not_an_issue"
    }

    for at in ["2027-03-02T07:00:00+08:00", scene.hour(7), "2027-02-27T23:00:00Z", "07:00"] {
      expect bad_field(without_effect(() => storm.correct_to(slip, at))) == "at"
    }

    for reason in ["", " ", "x".repeat(1_001)] {
      expect bad_field(without_effect(() => storm.correct(slip, 6, reason))) == "reason"
    }

    expect history(storm, slip) == (7, [])
  })
}

test "a void slip keeps its corrections, and takes no more" {
  with_server(() => {
    storm = new_storm_of_bolts()
    slip = storm.draw(5, job: 1, hour: 7)
    expect storm.correct(slip, 8).status() == 204
    expect storm.void(storm.keeper, "entries/{slip}").status() == 204
    expect read_entry(storm, slip).int_at("voided_by") == 3
    expect history(storm, slip) == (8, [(7, 8)])
    for hour in [8, 9] {
      expect conflict(without_effect(() => storm.correct(slip, hour))) == "already_void"
    }
  })
}

test "of corrections that are sent at once, each goes on from the last, and none is lost" {
  with_server(() => {
    storm = new_storm_of_bolts()
    slip = storm.draw(5, job: 1, hour: 7)
    statuses = simulate(only: [], () => {
      tasks.map_index(3, index => storm.correct(slip, 8 + index).status())
    })

    expect statuses == [204, 204, 204]
    (last, corrections) = history(storm, slip)
    expect corrections.map(one => one.1).sorted() == [8, 9, 10]
    expect corrections.map(one => one.0) + [last] == [7] + corrections.map(one => one.1)
  })
}

test "a slip can't be made later while something that needs it earlier is recorded" {
  rival = each("transfer", "settlement", "return")
  with_server(() => {
    storm = new_storm_of_bolts()
    (slip, report) = (storm.draw(4, job: 1, hour: 7), storm.put_up(2, job: 2, hour: 9))
    draft = storm.draft()
    statuses = simulate(only: [], () => tasks.map_index(2, index => {
      if index == 0 { return storm.correct(slip, 11).status() }
      if rival == "transfer" { return storm.transfer("BOLT", 2, slip, report).status() }
      if rival == "settlement" { return storm.accept(draft).status() }
      storm.give_back("R-1", 1, 10, bolts(2)).status()
    }))

    expect statuses is [204, 409] | [409, 201]
    expect history(storm, slip) == if statuses[0] == 204 { (11, [(7, 11)]) } else { (7, []) }
  })
}

test "two slips that each cover a return can't both leave it at once" {
  is_voided = each(false, true)
  with_server(() => {
    storm = new_storm_of_bolts()
    slips = [6, 7].map(hour => storm.draw(5, job: 1, hour: hour))
    _ = storm.hand_back(5, job: 1, hour: 10)
    statuses = simulate(only: [], () => tasks.map_index(2, index => {
      if index == 0 and is_voided {
        return storm.void(storm.keeper, "entries/{slips[0]}").status()
      }

      storm.correct(slips[index], 11).status()
    }))

    expect statuses.sorted() == [204, 409]
  })
}

test "a time changes only with its record, whatever fails, and a retry records it once" {
  with_server(() => {
    storm = new_storm_of_bolts()
    slip = storm.draw(5, job: 1, hour: 7)
    retrying = Storm { ..storm, keeper: storm.keeper.with_header("idempotency-key", "k") }
    reply = simulate(() => retrying.correct(slip, 8))
    seen = history(storm, slip)
    expect seen == (8, [(7, 8)]) or (seen == (7, []) and reply.end is not :status(204))

    expect retrying.correct(slip, 8).status() == 204
    expect history(storm, slip) == (8, [(7, 8)])
  })
}
