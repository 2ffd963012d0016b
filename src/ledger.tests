import ./samples { moved }

test "each issued part is in one place" {
  account = [
    moved(:issued, 100, 1, transferred: 7),
    moved(:installed, 40, 2, transferred: 5),
    moved(:returned, 20, 3),
    moved(:written_off, 3, 4),
    moved(:reused, 11, 2),
    moved(:salvaged, 13, 3),
  ]

  expect balance(account) == Balance {
    issued: 100,
    transferred_in: 5,
    installed: 40,
    returned: 20,
    transferred_out: 7,
    written_off: 3,
    charged: 35,
    unexplained: 0,
    reused: 11,
    salvaged: 13,
  }
}

test "what's put up beyond the issues is unexplained, until a slip turns up" {
  short = balance([moved(:issued, 3, 1), moved(:installed, 5, 2)])
  expect (short.installed, short.unexplained, short.charged) == (3, 2, 0)

  even = balance([moved(:issued, 3, 1), moved(:installed, 5, 2), moved(:issued, 2, 3)])
  expect (even.installed, even.unexplained, even.charged) == (5, 0, 0)
}

test "a return or a write-off can't be more than is charged" {
  kind = each(Kind.returned, Kind.written_off)
  account = [moved(:issued, 10, 1), moved(:installed, 6, 2), moved(:salvaged, 50, 2)]
  expect refusal(account, moved(kind, 4, 3)) is none
  expect refusal(account, moved(kind, 5, 3)) == :more_than_charged(4)
  expect refusal([], moved(kind, 1, 3)) == :more_than_charged(0)
}

test "nothing is returned before it was drawn" {
  account = [moved(:issued, 5, 2), moved(:returned, 4, 4), moved(:issued, 5, 6)]
  expect refusal(account, moved(:returned, 1, 1)) == :not_yet_drawn
  expect refusal(account, moved(:returned, 1, 2)) is none

  // This one fits at its own time, but leaves too little for the return that follows it.
  expect refusal(account, moved(:returned, 2, 3)) == :not_yet_drawn
}

test "a part that went to another job can't also have been returned" {
  account = [moved(:issued, 5, 1, transferred: 5), moved(:issued, 5, 6)]
  expect refusal(account, moved(:returned, 1, 2)) == :not_yet_drawn
  expect refusal(account, moved(:returned, 5, 7)) is none
}

test "issues, installs and old parts are never refused" {
  expect refusal([], moved(each(Kind.issued, Kind.installed, Kind.reused, Kind.salvaged), 9, 1))
    is none
}
