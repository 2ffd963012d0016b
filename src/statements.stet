// What each crew hasn't accounted for.
import format
import json { Json }
import server/db { Tx }
import server/http
import server/verbs { Verbs }
import ./access { Books }
import ./entries
import ./ledger { Balance, Movement }

pub fn add_routes(edit router: http.Router<Text>) {
  router.query("GET /crews/:crew_id/statement", show_statement)
}

data Statement is Json { is_cleared: Bool, unaccounted: List<Unaccounted>, accounts: List<Account> }

// One part, over all of the crew's jobs. A surplus doesn't offset a deficit until it's transferred.
data Unaccounted { part: Text, charged: Int, unexplained: Int }

data Account { job_id: Int, part: Text, balance: format.Flat<Balance> }

fn show_statement(books: Books, edit tx: Tx) -> Statement {
  movements = tx.all<Movement>("select * from {entries.movements(books)}")
  var accounts = movements
    .group_by(movement => (copy movement.part, movement.job_id))
    .map(((part, job_id), account) => Account {
      job_id,
      part,
      balance: format.Flat(ledger.balance(account)),
    })

  accounts.sort_by(account => (account.part[..], account.job_id))

  unaccounted = accounts
    .chunks_by(account => account.part[..])
    .map(of_part => Unaccounted {
      part: of_part[0].part,
      charged: of_part.sum(account => account.balance.value.charged),
      unexplained: of_part.sum(account => account.balance.value.unexplained),
    })
    .filter(total => total.charged > 0 or total.unexplained > 0)

  Statement { is_cleared: unaccounted.is_empty(), unaccounted, accounts }
}
