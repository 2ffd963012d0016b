import keys
import server/scenarios
import ./scene { added, bad_field, bolts, new_storm, with_server }

with scenarios
with keys.Keys, keys.KeyChecks = scene.server_keys()

test "a crew's entries come in pages of 100, or of a smaller limit" {
  with_server(() => {
    storm = new_storm()
    for number in 1..=101 { _ = added(storm.issue("I-{number}", 1, 7, bolts(1))) }

    first = storm.keeper.get(storm.path("entries"))
    expect first.int_at("items.size") == 100
    last = storm.keeper.get(storm.path("entries?after={first.text_at("next")}"))
    expect last.int_at("items.size") == 1 and last.text_at("items.0.slip") == "I-101"
    expect not last.body.contains("next")

    expect storm.keeper.get(storm.path("entries?limit=2")).int_at("items.size") == 2
    for limit in [0, 101] {
      expect bad_field(storm.keeper.get(storm.path("entries?limit={limit}"))) == "limit"
    }
  })
}
