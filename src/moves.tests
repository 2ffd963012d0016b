import ./samples { moved }

fn may_lend(book: [Movement], issue: Movement, install: Movement) -> Bool {
  are_allowed(Moves { transfers: [Transfer { issue, install, quantity: 2 }], placings: [] }, book)
}

test "the check refuses a transfer that's too late, or that leaves either job worse off" {
  (issue, install) = (moved(:issued, 2, 1), moved(:installed, 2, 3, job: 2))
  expect may_lend([issue, install], issue, install)

  late = moved(:issued, 2, 4)
  expect not may_lend([late, install], late, install)
  expect not may_lend([issue, install, moved(:issued, 1, 2, job: 2)], issue, install)
  for kind in [Kind.installed, :returned] {
    expect not may_lend([issue, install, moved(kind, 1, 2), late], issue, install)
  }
}
