// What each crew hasn't accounted for.
import format
import json { Json }
import server/db { Tx }
import server/http
import server/verbs { Verbs }
import ./access { Books }
import ./borrowing
import ./in_hand { Doubtful, had_all_it_returned }
import ./ledger { Balance, Movement, by_job, effect, surplus }
import ./loading

pub fn add_routes(edit router: http.Router<Text>) {
  router.with(loading.more_cpu_time, group => {
    group.query("GET /crews/:crew_id/statement", show_statement)
  })
}

pub data Statement is Json {
  is_cleared: Bool,
  unaccounted: List<Unaccounted>,
  doubtful_returns: List<Doubtful>,
  accounts: List<Account>,
}

// One part, over all of the crew's jobs. A surplus doesn't offset a deficit until it's transferred,
// and `proposed` is how far both would fall if all of the proposals were accepted. What came back
// on truck returns is `unplaced`, and still charged, until a settlement says whose it was.
pub data Unaccounted { part: Text, charged: Int, unexplained: Int, proposed: Int, unplaced: Int }

data Account { job_id: Int?, part: Text, balance: format.Flat<Balance> }

fn show_statement(books: Books, edit tx: Tx) -> Statement {
  statement_of(loading.books_by_part(books, edit tx))
}

// No job has any of the part over, none is short of it, and none of it is returned on no job.
spec fn is_settled(book: [Movement]) -> Bool {
  every job_id: Int? { surplus(book, job_id) == 0 }
}

// One job's surplus doesn't offset another's deficit.
spec fn are_totals(charged: Int, unexplained: Int, unplaced: Int, book: [Movement]) -> Bool {
  accounts = by_job(book).values()
  charged == accounts.sum(account => max(account.sum(effect), 0))
    and unexplained + unplaced == accounts.sum(account => max(-account.sum(effect), 0))
    and unplaced == max(-surplus(book, none), 0)
}

pub fn statement_of(by_part: Map<Text, List<Movement>>) -> Statement {
  // No crew is cleared on a return of new stock that it didn't have.
  claim result.is_cleared
    == every _, book in by_part { is_settled(book) and had_all_it_returned(book) }
  claim every part, book in by_part {
    result.unaccounted.any(row => row.part == part) == not is_settled(book)
  }

  claim every row in result.unaccounted {
    by_part.get(row.part) is some(book)
      and are_totals(row.charged, row.unexplained, row.unplaced, book)
  }

  var unaccounted = List<Unaccounted>(), accounts = List<Account>()
  for part, book in by_part {
    invariant every other, lines in by_part {
      unaccounted.any(row => row.part == other) == (not _rest.has(other) and not is_settled(lines))
    }

    (charged, unexplained, unplaced) = add_accounts(edit accounts, part, book)
    if charged > 0 or unexplained > 0 or unplaced > 0 {
      proposed = borrowing.propose(book).sum(transfer => transfer.quantity)
      unaccounted.push(Unaccounted { part, charged, unexplained, proposed, unplaced })
    }
  }

  accounts.sort_by(account => account.job_id else Int.max_value())  // Those with no job go last.
  doubtful_returns = all_doubtful(by_part)
  is_cleared = unaccounted.is_empty() and doubtful_returns.is_empty()
  Statement { is_cleared, unaccounted, doubtful_returns, accounts }
}

fn all_doubtful(by_part: Map<Text, List<Movement>>) -> List<Doubtful> {
  claim result.is_empty() == every _, book in by_part { had_all_it_returned(book) }

  var all = List<Doubtful>()
  for _, book in by_part { all.append(in_hand.doubtful_returns(book)) }
  all.sort_by(doubtful => (doubtful.entry_id, doubtful.part[..]))
  all
}

// Adds the part's account on each job, and returns what's charged, unexplained and unplaced in all.
fn add_accounts(edit accounts: List<Account>, part: Str, book: [Movement]) -> (Int, Int, Int) {
  claim result.0 >= 0 and result.1 >= 0 and are_totals(result.0, result.1, result.2, book)
  claim (result == (0, 0, 0)) == is_settled(book)

  var charged = 0, unexplained = 0, unplaced = 0
  jobs = by_job(book)
  for job_id, account in jobs {
    invariant charged >= 0 and unexplained >= 0
    invariant unplaced == if _rest.has(none) { 0 } else { max(-surplus(book, none), 0) }
    invariant (charged == 0 and unexplained == 0 and unplaced == 0)
      == every other: Int? { _rest.has(other) or surplus(book, other) == 0 }

    balance = ledger.balance(account)
    prove account.sum(effect) == surplus(book, job_id)
    charged += balance.charged
    if job_id is none {
      // This account has returns but no issues, so its deficit is all that's unplaced.
      unplaced += balance.unexplained
      add_truck_salvage(edit accounts, part, account)
    } else {
      unexplained += balance.unexplained
      accounts.push(Account { job_id, part, balance: format.Flat(balance) })
    }
  }

  (charged, unexplained, unplaced)
}

// The account with no job shows only salvage.
fn add_truck_salvage(edit accounts: List<Account>, part: Str, truck_returns: [Movement]) {
  salvage = truck_returns.filter(movement => movement.kind is :salvaged)
  if salvage.is_empty() { return }
  accounts.push(Account { job_id: none, part, balance: format.Flat(ledger.balance(salvage)) })
}
