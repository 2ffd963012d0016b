import ./samples { moved }

// The movements, as entries 1, 2 and so on.
fn entered(movements: [Movement]) -> List<Movement> {
  List.filled_by(movements.size, index => Movement { ..movements[index], entry_id: index + 1 })
}

fn doubts(book: [Movement]) -> List<(Int, Int)> {
  doubtful_returns(book).map(doubtful => (doubtful.entry_id, doubtful.quantity))
}

test "at one moment, issues come first and returns last, in the order entered" {
  used = moved(each(Kind.installed, Kind.written_off), 2, 1)
  book = entered([moved(:returned, 2, 1), moved(:returned, 3, 1), used, moved(:issued, 5, 1)])
  expect doubts(book) == [(2, 2)] and doubts(book.reversed()) == [(2, 2)]
}

test "transfers and old parts don't change what's in hand" {
  book = [
    moved(:issued, 5, 1, transferred: 2),
    moved(:salvaged, 9, 2),
    moved(:reused, 7, 3),
    moved(:returned, 6, 4),
    moved(:installed, 2, 5, job: 2, transferred: 2),
  ]

  expect doubts(book) == [(4, 1)] and doubts([]).is_empty()
}

test "a return that's doubtful already bars only those that would make it more so" {
  book = [moved(:issued, 2, 1), moved(:returned, 3, 3), moved(:issued, 1, 4)]
  expect raises_doubt(book, moved(:returned, 1, 2))
  expect not raises_doubt(book, moved(:returned, 1, 5))
  expect raises_doubt(book, moved(:returned, 2, 5))
}
