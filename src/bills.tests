fn tally(pairs: [(Text, Int)]) -> Tally { Map.of_pairs(pairs) }

fn swapped(part: Code, other: Code, quantity: Quantity) -> Substitution {
  Substitution { part, substitute: other, quantity }
}

const approvals: List<Approval> = [
  Approval { part: "PIN", substitute: "POST" },
  Approval { part: "POST", substitute: "SPOOL" },
]

test "assemblies that share a part add up" {
  components = [
    Component { assembly: "A1", part: "BOLT", quantity: 2 },
    Component { assembly: "C1", part: "BOLT", quantity: 4 },
    Component { assembly: "C1", part: "ARM", quantity: 1 },
  ]

  expect expand(tally([("A1", 3), ("C1", 2)]), components) == tally([("BOLT", 14), ("ARM", 2)])
}

test "an approved substitute replaces some or all of a part" {
  standard = tally([("PIN", 3), ("POST", 1)])
  expect substitute(standard, [swapped("PIN", "POST", 2)], approvals)
    == tally([("PIN", 1), ("POST", 3)])
  expect substitute(standard, [swapped("PIN", "POST", 3)], approvals)
    == tally([("PIN", 0), ("POST", 4)])
  expect substitute(
    standard,
    [swapped("PIN", "POST", 2), swapped("PIN", "POST", 2)],
    approvals,
  ) fails :more_than_standard(1)
}

test "approvals go one way, and don't chain" {
  standard = tally([("PIN", 3)])
  expect substitute(
    tally([("POST", 1)]),
    [swapped("POST", "PIN", 1)],
    approvals,
  ) fails :not_approved(0)
  expect substitute(standard, [swapped("PIN", "SPOOL", 1)], approvals) fails :not_approved(0)
  expect substitute(
    standard,
    [swapped("PIN", "POST", 1), swapped("POST", "SPOOL", 1)],
    approvals,
  ) fails :more_than_standard(1)
}

test "a reused part takes no new stock" {
  put_up = tally([("ARM", 2), ("BOLT", 4)])
  expect new_stock(put_up, tally([("ARM", 2)])) == tally([("ARM", 0), ("BOLT", 4)])
  expect new_stock(put_up, tally([("ARM", 3)])) fails :more_than_put_up("ARM")
  expect new_stock(put_up, tally([("PIN", 1)])) fails :more_than_put_up("PIN")
}
