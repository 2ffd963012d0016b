import keys
import tasks
import server/scenarios
import ./scene { added, new_storm, report, with_server }

with scenarios
with keys.Keys, keys.KeyChecks = scene.server_keys()

test "a report uses up the parts of its assemblies, whenever their slip comes in" {
  with_server(() => {
    storm = new_storm()
    _ = added(storm.build(1, 10, `{"A1":1,"C1":1}`))
    expect storm.owes("BOLT") == (0, 6)
    expect storm.keeper.get("/jobs/1/poles").json_at("items.0.built") == `{"A1":1,"C1":1}`

    _ = added(storm.issue("I-1", 1, 8, `{"BOLT":10,"PIN":4}`))
    expect ["BOLT", "PIN", "ARM"].map(part => storm.owes(part)) == [(4, 0), (0, 0), (0, 1)]
    expect storm.give_back("R-1", 1, 11, `{"BOLT":5}`).text_at("code") == "more_than_charged"
  })
}

test "a substitute counts only while it's approved" {
  with_server(() => {
    storm = new_storm()
    with_post = `{"A1":1},"substitutions":[{"part":"PIN","substitute":"POST","quantity":1}]`
    expect storm.build(2, 10, with_post).text_at("code") == "not_approved"

    expect storm.engineer.put("/parts/PIN/substitutes/POST", "").status() == 204
    expect storm.build(2, 10, with_post.replace(`"quantity":1`, `"quantity":2`)).status() == 400
    entry = storm.keeper.get(storm.path("entries/{added(storm.build(2, 10, with_post))}"))
    expect entry.json_at("assemblies") == `{"A1":1}`
      and entry.text_at("substitutions.0.substitute") == "POST"

    expect storm.engineer.delete("/parts/PIN/substitutes/POST").status() == 204
    expect storm.build(2, 11, with_post).text_at("code") == "not_approved"
    expect storm.owes("POST") == (0, 1) and storm.owes("PIN") == (0, 0)
  })
}

test "a crew that reuses an old part is still charged with the new one" {
  with_server(() => {
    storm = new_storm()
    _ = added(storm.issue("I-1", 1, 8, `{"ARM":1,"BOLT":4}`))
    expect storm.build(1, 10, `{"C1":1},"reused":{"ARM":2}`).text_at("field") == "reused.ARM"
    _ = added(storm.build(1, 10, `{"C1":1},"reused":{"ARM":1,"BOLT":1}`))
    expect storm.owes("ARM") == (1, 0) and storm.owes("BOLT") == (1, 0)
  })
}

test "what's built stays within the pole's plan" {
  with_server(() => {
    storm = new_storm()
    expect storm.build(9, 10, `{"A1":1}`).text_at("field") == "pole_id"
    expect storm.build(2, 10, `{"C1":1}`).text_at("code") == "more_than_planned"
    _ = added(storm.build(2, 10, `{"A1":2}`))
    expect storm.build(2, 10, `{"A1":1}`).text_at("code") == "already_exists"
    expect storm.build(2, 11, `{"A1":2}`).text_at("code") == "more_than_planned"

    for (plan, status) in [(`{"A1":1}`, 409), (`{"C1":1}`, 409), (`{"A1":2,"C1":1}`, 204)] {
      expect storm.engineer.put("/poles/2/assemblies", `{"assemblies":` + plan + "}").status()
        == status
    }

    // An engineer can enter the report of a crew that has gone home.
    expect storm.keeper.post(storm.path("builds"), report(2, 11, `{"C1":1}`)).status() == 403
    expect storm.engineer.post(storm.path("builds"), report(2, 11, `{"C1":1}`)).status() == 201
  })
}

test "when two crews report the same work at once, only one is credited" {
  with_server(() => {
    storm = new_storm()
    storms = [storm, storm.with_new_crew("Bravo")]
    expect tasks.map_index(2, index => storms[index].build(1, 10, `{"C1":1}`).status()).sorted()
      == [201, 409]
    expect storms.sum(one => one.owes("ARM").1) == 1
  })
}

test "a report that loses its pole to another crew's, or to a change of plan, is told why" {
  is_replanned = each(false, true)
  with_server(() => {
    storm = new_storm()
    storms = [storm, storm.with_new_crew("Bravo")]
    replies = simulate(only: [], () => tasks.map_index(2, index => {
      if index == 1 and is_replanned {
        return storm.engineer.put("/poles/1/assemblies", `{"assemblies":{}}`)
      }

      storms[index].build(1, 10, `{"C1":1}`)
    }))

    expect replies.map(reply => reply.status()) is [201, 409] | [409, 201 | 204]
    for reply in replies[..if is_replanned { 1 } else { 2 }] {
      expect reply.status() == 201 or reply.text_at("code") == "more_than_planned"
    }
  })
}
