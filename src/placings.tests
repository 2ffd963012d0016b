import ./in_hand { Doubtful }
import ./samples { moved }

fn placed(quantity: Amount, job_id: Int) -> Placing {
  Placing { return_id: 5, job_id, part: "BOLT", quantity }
}

test "a placing is a return on its job, and takes only its own return's new stock" {
  others = [moved(:salvaged, 9, 5, job: none), moved(:returned, 9, 6, job: none)]
  book = with_placings([moved(:returned, 7, 5, job: none)] + others, [placed(4, 1), placed(2, 2)])
  expect book[..3]
    == [moved(:returned, 4, 5), moved(:returned, 2, 5, job: 2), moved(:returned, 1, 5, job: none)]
  expect book[3..] == others
}

test "a doubtful return is listed once, however it's placed" {
  book = [moved(:issued, 1, 1), moved(:returned, 7, 5, job: none)]
  expect in_hand.doubtful_returns(with_placings(book, [placed(4, 1), placed(2, 2)]))
    == [Doubtful { entry_id: 5, part: "BOLT", quantity: 6 }]
}
