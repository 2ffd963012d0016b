// What each crew hasn't accounted for.
import format
import json { Json }
import server/db { Tx }
import server/http
import server/verbs { Verbs }
import ./access { Books }
import ./borrowing
import ./entries
import ./ledger { Balance }

pub fn add_routes(edit router: http.Router<Text>) {
  router.query("GET /crews/:crew_id/statement", show_statement)
}

data Statement is Json { is_cleared: Bool, unaccounted: List<Unaccounted>, accounts: List<Account> }

// One part, over all of the crew's jobs. A surplus doesn't offset a deficit until it's transferred,
// and `proposed` is how far both would fall if all of the proposals were accepted.
data Unaccounted { part: Text, charged: Int, unexplained: Int, proposed: Int }

data Account { job_id: Int, part: Text, balance: format.Flat<Balance> }

fn show_statement(books: Books, edit tx: Tx) -> Statement {
  var unaccounted = List<Unaccounted>(), accounts = List<Account>()
  for part, book in entries.books_by_part(books, edit tx) {
    var charged = 0, unexplained = 0
    for job_id, account in book.group_by(movement => movement.job_id) {
      balance = ledger.balance(account)
      charged += balance.charged
      unexplained += balance.unexplained
      accounts.push(Account { job_id, part, balance: format.Flat(balance) })
    }

    if charged > 0 or unexplained > 0 {
      proposed = borrowing.propose(book).sum(transfer => transfer.quantity)
      unaccounted.push(Unaccounted { part, charged, unexplained, proposed })
    }
  }

  accounts.sort_by(account => account.job_id)
  Statement { is_cleared: unaccounted.is_empty(), unaccounted, accounts }
}
